// The page's words for pictures and moves.
import ../rules/board { Destination }
import ../rules/edits { Side }
import ../rules/pictures { Picture }

// Such as "the Fox, Moon and Cat".
pub fn names(group: [Picture]) -> Text {
  titles = group.map(picture => Text(picture.title))
  match titles {
    [] => "nothing"
    [only] => "the {only}"
    else => "the {titles[..titles.size - 1].join(", ")} and {titles[titles.size - 1]}"
  }
}

table preposition(side: Side) -> Str {
  :left   => "left of"
  :right  => "right of"
  :top    => "above"
  :bottom => "below"
}

pub fn describe(destination: Destination) -> Text {
  match destination {
    :empty_frame => "Hang in the frame"
    :floor => "Put on the floor"
    :beside(side, target) => "Dock {preposition(side)} {names(target)}"
    :instead_of(picture) => "Swap with {names([picture])}"
  }
}

expect describe(:beside(:top, [:fox, :moon, :boat])) == "Dock above the Fox, Moon and Sailboat"

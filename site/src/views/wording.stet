// The page's words for pictures and moves.
import ../rules/board { Destination }
import ../rules/edits { Side }
import ../rules/hint { Step }
import ../rules/pictures { Picture }
import ../rules/ratio { Ratio }
import ../rules/verdict { Verdict }
import ../scene/scene { Scene }

// Such as "the Fox, Moon and Cat".
pub fn names(group: [Picture]) -> Text {
  titles = group.map(picture => Text(picture.title))
  match titles {
    [] => "nothing"
    [only] => "the {only}"
    else => "the {titles[..titles.size - 1].join(", ")} and {titles[titles.size - 1]}"
  }
}

// A screen reader may take "3:2" for a time of day.
fn spoken(shape: Ratio) -> Text { "{shape.width} by {shape.height}" }

pub fn describe_hung(shape: Ratio) -> Text { "{spoken(shape)}, in the frame" }

// What the stage shows of a picture, for someone who can't see it.
pub fn describe_picture(picture: Picture, scene: Scene) -> Text {
  placed = scene.on_floor(picture) else return describe_hung(picture.shape())
  shape = spoken(picture.shape())
  others = placed.block.pictures().filter(other => other != picture)
  if others.is_empty() { return "{shape}, alone on the floor" }
  "{shape}, on the floor with {names(others)}, in a group of {spoken(placed.shape)}"
}

table preposition(side: Side) -> Str {
  :left   => "left of"
  :right  => "right of"
  :top    => "above"
  :bottom => "below"
}

pub fn describe(destination: Destination) -> Text {
  match destination {
    :empty_frame => "Hang in the frame"
    :floor => "Put on the floor"
    :beside(side, target) => "Dock {preposition(side)} {names(target)}"
    :instead_of(picture) => "Swap with {names([picture])}"
  }
}

expect describe(:beside(:top, [:fox, :moon, :boat])) == "Dock above the Fox, Moon and Sailboat"

pub fn describe_verdict(verdict: Verdict) -> Text {
  match verdict {
    :on_the_way => "You're on the way."
    :swap(_, _) => "A dead end, but one swap would mend it."
    :take_down(pictures) => {
      "A dead end. {pictures.size.with_noun("picture has", "pictures have")} to come down."
    }
  }
}

// The words of the dot or the button that makes the step, with the piece put in.
pub fn describe_step(step: Step) -> Text {
  match step {
    :carry(group, :empty_frame) => "Hang {names(group)} in the frame."
    :carry(group, :floor) => "Put down {names(group)}."
    :carry(group, :beside(side, target)) => {
      "Dock {names(group)} {preposition(side)} {names(target)}."
    }
    :carry(group, :instead_of(other)) => "Swap {names(group)} with {names([other])}."
    :take_apart(group) => "Take apart {names(group)}."
  }
}

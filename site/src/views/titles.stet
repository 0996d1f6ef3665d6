// What each wall is called, and what it teaches.
import locale
import ../rules/museum { exhibits }
import ../rules/wall_id { WallId }

pub fn title(id: WallId) -> Text {
  match id {
    :numbered(number) => exhibits[number - 1].title
    :daily(_) => "The Daily Wall"
    :surprise(_, _) => "A Surprise"
  }
}

pub fn subtitle(id: WallId) -> Text {
  match id {
    :numbered(number) => "{exhibits[number - 1].room.title} · {number} of {exhibits.size}"
    :daily(date) => locale.date(date)
    :surprise(scale, seed) => "{scale.picture_count} pictures · No. {seed}"
  }
}

// All daily walls have one title, and so do all surprises. This tells them apart.
pub fn own_name(id: WallId) -> Text {
  match id {
    :numbered(_) => title(id)
    :daily(date) => locale.date(date)
    :surprise(scale, seed) => "A {scale.name} surprise, No. {seed}"
  }
}

// Chooses the color of the paint.
pub fn room_name(id: WallId) -> Str {
  if id is :numbered(number) { exhibits[number - 1].room.name } else { "annex" }
}

pub table lesson(id: WallId) -> Str? {
  :numbered(1)  => "Drag a picture into the frame, or click it and then a dot. Dock the other beside it, and both resize to close the seam."
  :numbered(2)  => "Pictures stack too. The striped gap shows the shape that's missing."
  :numbered(3)  => "You can dock against one picture or a whole group. The gold outline shows which."
  :numbered(4)  => "Dock pictures on the floor to make a group. In the frame, a brass clip carries one."
  :numbered(5)  => "Drop a picture on the middle of one that's hung, and they swap places."
  :numbered(13) => "From here on, filling the frame isn't enough. The picture with the crown has to have the most area, with no tie."
  :numbered(19) => "The two pictures with linked rings have to share some edge. A corner doesn't count."
  else          => none
}

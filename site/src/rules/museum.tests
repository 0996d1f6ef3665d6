import random
import ./layout { lay_out }
import ./pictures { Picture }
import ./surprise { Scale, dock_at_random }

test "each wall has the frame that it was designed for" {
  frames = exhibits.map(it => it.wall.puzzle.frame.text()).chunks(6).map(room => room.join(" "))
  expect frames == [
    "5:3 6:5 3:2 3:4 1:1 7:4",
    "4:3 3:2 6:5 3:2 5:3 4:3",
    "6:5 7:5 3:4 1:1 7:4 3:2",
    "5:3 5:4 6:5 3:2 7:4 2:1",
  ]
}

test "no demand is met just by filling the frame" {
  for it in exhibits {
    for demand in it.wall.puzzle.demands { expect can_be_missed(demand, it.wall) }
  }
}

fn can_be_missed(demand: Demand, wall: Wall) -> Bool {
  var rng = random.new(1), pictures = wall.answer.pictures()
  for _ in 0..200_000 {
    rng.shuffle(edit pictures)
    layout = lay_out(dock_at_random(pictures, edit rng))
    if layout.shape() == wall.puzzle.frame and not puzzle.is_met(demand, layout) { return true }
  }

  false
}

test "a wall can't be built on an answer that breaks the rules" {
  expect Wall.around(block_of("fox | fox"), []) is none
  expect Wall.around(block_of("fox | boat"), [:largest(:fox)]) is none
}

// By the claim on `lay_out`, no length then passes 7^10. The rules multiply two lengths at most,
// and that by a number under 100, which still fits an Int.
test "no wall is large enough to overflow" {
  expect Picture.all.all(picture => picture.width + picture.height <= 7)
  expect exhibits.all(it => it.wall.puzzle.pictures.size <= 10)
  expect Scale.all.all(scale => scale.picture_count <= 10)
}

import ./answers { answers }
import ./museum { exhibits }
import ./notation { block_of }
import ./surprise { Scale }

fn Cell.width(self) -> Int { @right - @left }
fn Cell.height(self) -> Int { @bottom - @top }

fn places(written: Str) -> List<Text> {
  cells_for(block_of(written)).map(cell => {
    "{cell.picture.name} {cell.width()}x{cell.height()} at {cell.left},{cell.top}"
  })
}

test "a wall of 3:2 fills the card" {
  expect places("fox | (moon / lemons)")
    == ["fox 1200x1200 at 0,0", "moon 600x600 at 1200,0", "lemons 600x600 at 1200,600"]
  expect places("heron | (whale / (teapot | cat))") == [
    "heron 600x1200 at 0,0",
    "whale 1200x600 at 600,0",
    "teapot 800x600 at 600,600",
    "cat 400x600 at 1400,600",
  ]
  expect places("(fox | train) / (fish | (balloon / moon) | lighthouse)")
    .has("fish 1125x750 at 0,450")
}

test "a wider or a taller wall is in the middle, and isn't turned" {
  expect places("fox | cat") == ["fox 1080x1080 at 0,60", "cat 720x1080 at 1080,60"]
  expect places("(boat | peaks) / fox")
    == ["boat 450x300 at 450,0", "peaks 450x300 at 900,0", "fox 900x900 at 450,300"]
}

// The wall is 1028.57 pixels high, and the seam is 771.43 from the left.
test "an edge that falls inside a pixel goes to the nearest whole one" {
  expect places("owl | fox") == ["owl 771x1028 at 0,86", "fox 1029x1028 at 771,86"]
}

fn expect_pictures_keep_their_shapes(block: Block) {
  for cell in cells_for(block) {
    (across, down) = (cell.picture.width, cell.picture.height)
    expect (cell.width() * down - cell.height() * across).abs() < across + down
    expect cell.width() > 0 and cell.height() > 0
  }
}

test "in any answer to a wall, rounding loses no picture and keeps its shape to a pixel" {
  set_time_limit(2m)
  for answer in answers(exhibits[each(0..exhibits.size)].wall.puzzle) {
    expect_pictures_keep_their_shapes(answer)
  }
}

test "so it does on a surprise" (scale: Scale, seed: u32) {
  expect_pictures_keep_their_shapes(surprise.wall(scale, seed).answer)
}

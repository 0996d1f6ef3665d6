import ./notation { block_of }
import ./samples { sample_block }

fn shape_of(text: Str) -> Text { lay_out(block_of(text)).shape().text() }

test "widths add in a row, and heights add in a column" {
  expect shape_of("boat") == "3:2"
  expect shape_of("boat | fox") == "5:2"
  expect shape_of("boat / fox") == "3:5"
  expect shape_of("fox | (moon / lemons)") == "3:2"
  expect shape_of("(cat | teapot) / whale") == "1:1"
}

test "two stacked squares are half the size of the square beside them" {
  layout = lay_out(block_of("fox | (moon / lemons)"))
  expect layout.tiles == [
    Tile { picture: :fox, left: 0, top: 0, scale: 2 },
    Tile { picture: :moon, left: 2, top: 0, scale: 1 },
    Tile { picture: :lemons, left: 2, top: 1, scale: 1 },
  ]
}

// A plain model, in floats: the width of a block whose height is one.
fn rough_width(block: Block) -> F64 {
  match block {
    :single(picture) => F64(picture.width) / F64(picture.height)
    :pair(:row, left, right) => rough_width(left) + rough_width(right)
    :pair(:column, upper, lower) => 1.0 / (1.0 / rough_width(upper) + 1.0 / rough_width(lower))
  }
}

test "a block's shape agrees with a model in floats" (seed: u32) {
  block = sample_block(seed)
  expect (lay_out(block).shape().to_float() - rough_width(block)).abs() < 1e-9
}

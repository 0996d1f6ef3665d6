import ./notation { block_of, write }

fn written(block: Block?) -> Text { block.map(found => write(found)) else "nothing" }

fn dock_cat(text: Str, side: Side, target: [Picture]) -> Text {
  written(dock(block_of(text), :single(:cat), side, target))
}

test "a picture docks on each side of another" {
  expect dock_cat("fox", :left, [:fox]) == "cat | fox"
  expect dock_cat("fox", :right, [:fox]) == "fox | cat"
  expect dock_cat("fox", :top, [:fox]) == "cat / fox"
  expect dock_cat("fox", :bottom, [:fox]) == "fox / cat"
  expect dock_cat("fox", :left, [:moon]) == "nothing"
}

test "a picture docks over any neighbors in a row, whichever were joined first" {
  row = each("(fox | moon) | boat", "fox | (moon | boat)")
  expect dock_cat(row, :top, [:moon]) == "fox | (cat / moon) | boat"
  expect dock_cat(row, :top, [:fox, :moon]) == "(cat / (fox | moon)) | boat"
  expect dock_cat(row, :top, [:moon, :boat]) == "fox | (cat / (moon | boat))"
  expect dock_cat(row, :top, [:fox, :moon, :boat]) == "cat / (fox | moon | boat)"
}

test "a group comes out in one piece, and the rest closes up" {
  block = block_of("fox | (moon / boat / owl) | pear")
  expect written(only(block, [:boat, :owl])) == "boat / owl"
  expect written(without(block, [:boat, :owl])) == "fox | moon | pear"
  expect written(without(block, block.pictures())) == "nothing"
}

test "two pictures change places" {
  expect write(swapped(block_of("fox | (moon / boat)"), :fox, :boat)) == "boat | (moon / fox)"
}

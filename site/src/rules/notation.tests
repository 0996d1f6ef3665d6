import ./samples { sample_block }

test "a bar makes a row, and a slash makes a column" {
  column = Block.pair(:column, :single(:moon), :single(:boat))
  expect read("fox | (moon / boat)") == Block.pair(:row, :single(:fox), column)
}

test "a row is written alike however it was put together" {
  expect write(block_of("(fox | moon) | boat")) == "fox | moon | boat"
  expect write(block_of("fox | (moon | boat)")) == "fox | moon | boat"
}

test "what's written reads back" (seed: u32) {
  block = sample_block(seed)
  read_back = block_of(write(block))
  expect write(read_back) == write(block)
  expect read_back.pictures() == block.pictures()
}

test "text that isn't a block is refused" {
  expect read(each("", "wolf", "fox |", "(fox | moon", "fox moon", "fox)", "()")) is none
  expect read("(".repeat(10_000)) is none
  expect read("fox | ".repeat(10_000) + "fox") is none
}

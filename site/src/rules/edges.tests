import ./notation { block_of, write }
import ./samples { sample_block }

fn arrangements(block: Block, picture: Picture) -> List<Text> {
  all_edges(block)
    .filter_map(edge => edits.dock(block, :single(picture), edge.side, edge.group))
    .map(docked => write(docked))
}

test "a third picture can join a pair in nine ways" {
  expect arrangements(block_of("fox | moon"), :cat).sorted() == [
    "(cat / fox) | moon",
    "(fox / cat) | moon",
    "(fox | moon) / cat",
    "cat / (fox | moon)",
    "cat | fox | moon",
    "fox | (cat / moon)",
    "fox | (moon / cat)",
    "fox | cat | moon",
    "fox | moon | cat",
  ]
}

// So any arrangement can be built, with its pictures taken in any order.
test "exactly one edge puts a picture back where it was" (seed: u32) {
  block = sample_block(seed)
  for picture in block.pictures() {
    rest = edits.without(block, [picture]) else continue
    expect arrangements(rest, picture).count(text => text == write(block)) == 1
  }
}

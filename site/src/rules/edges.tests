import ./notation { block_of, write }
import ./samples { sample_block }

fn arrangements(block: Block, piece: Block) -> List<Text> {
  all_edges(block)
    .filter_map(edge => edits.dock(block, piece, edge.side, edge.group))
    .map(docked => write(docked))
}

test "a third picture can join a pair in nine ways" {
  expect arrangements(block_of("fox | moon"), :single(:cat)).sorted() == [
    "(cat / fox) | moon",
    "(fox / cat) | moon",
    "(fox | moon) / cat",
    "cat / (fox | moon)",
    "cat | fox | moon",
    "fox | (cat / moon)",
    "fox | (moon / cat)",
    "fox | cat | moon",
    "fox | moon | cat",
  ]
}

// So any arrangement can be built, with its pictures taken in any order.
test "exactly one edge puts a picture back where it was" (seed: u32) {
  block = sample_block(seed)
  for picture in block.pictures() {
    rest = edits.without(block, [picture]) else continue
    expect arrangements(rest, :single(picture)).count(text => text == write(block)) == 1
  }
}

test "exactly one edge puts a clip's group back where it was" (seed: u32) {
  block = sample_block(seed)
  for seam in seams(block) {
    piece = edits.only(block, seam.pictures()) else panic("the seam is in this block")
    rest = edits.without(block, seam.pictures()) else continue
    expect arrangements(rest, piece).count(text => text == write(block)) == 1
  }
}

test "no two edges give the same arrangement" (seed: u32) {
  block = sample_block(seed)
  spare = Picture.all.filter(picture => not block.pictures().has(picture))
  (one, other) = (Block.single(spare[0]), Block.single(spare[1]))
  piece = each(one, Block.pair(:row, one, other), Block.pair(:column, one, other))
  expect Set.of(arrangements(block, piece)).size == all_edges(block).size
}

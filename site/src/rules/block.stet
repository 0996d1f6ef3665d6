// A block is a picture, or two blocks that are docked together. It says what is next to what, and
// layout.stet works out the sizes that follow.
import ./pictures { Picture }

// In a row the first part is on the left, and in a column it's on top.
pub type Axis = row | column

pub type Block = single(Picture) | pair(Axis, Block, Block)

// How many times a picture appears in a block.
pub spec fn copies(block: Block, picture: Picture) -> Int {
  claim result >= 0

  match block {
    :single(own) => if own == picture { 1 } else { 0 }
    :pair(_, first, second) => copies(first, picture) + copies(second, picture)
  }
}

pub spec fn picture_count(block: Block) -> Int {
  claim result > 0

  match block {
    :single(_) => 1
    :pair(_, first, second) => picture_count(first) + picture_count(second)
  }
}

pub fn Block.pictures(self) -> List<Picture> {
  claim result.size > 0
  claim every picture: Picture { result.count_of(picture) == copies(self, picture) }

  match self {
    :single(picture) => [picture]
    :pair(_, first, second) => first.pictures() + second.pictures()
  }
}

// The parts of a row or a column, in order. A row of three has three, whichever two were docked
// first, since the player can't see any difference.
pub fn Block.parts(self, axis: Axis) -> List<Block> {
  match self {
    :pair(own_axis, first, second) if own_axis == axis => first.parts(axis) + second.parts(axis)
    else => [self]
  }
}

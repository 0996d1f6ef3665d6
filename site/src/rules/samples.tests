// Blocks for the tests that try many of them.
import random
import ./block { Block }
import ./board { Board }
import ./edges
import ./pictures { Picture, Selection }
import ./surprise { dock_at_random }

// From one to eight different pictures, docked at random.
pub fn sample_block(seed: u32) -> Block {
  var rng = random.new(seed)
  count = rng.between(1, 8)
  pictures = rng.sample(Picture.all, count)
  dock_at_random(pictures, edit rng)
}

// The pictures shared out at random between the frame and blocks on the floor. Half of the time
// they're all in the frame, which is when they're smallest.
pub fn sample_board(pictures: Selection, seed: u32) -> Board {
  var rng = random.new(seed), order = List<Picture>(), floor = List<Block>()
  order.extend(pictures)
  rng.shuffle(edit order)
  var used = if rng.chance(0.5) { order.size } else { rng.below(order.size) }
  hung: Block? = if used > 0 { dock_at_random(order[..used], edit rng) } else { none }
  while used < order.size {
    count = rng.between(1, order.size - used)
    floor.push(dock_at_random(order[used..used + count], edit rng))
    used += count
  }

  Board.of(pictures, hung, floor) else panic("each picture is used once")
}

// All that a player can pick up: a hung picture, the two parts that a clip joins, or a block on the
// floor.
pub fn liftable(board: Board) -> List<List<Picture>> {
  var groups = board.floor.map(block => block.pictures())
  if board.hung is some(hung) {
    for picture in hung.pictures() { groups.push([picture]) }
    for seam in edges.seams(hung) { groups.push(seam.pictures()) }
  }

  groups
}

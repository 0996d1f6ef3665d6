// What each move means to a player: which pictures are in the frame afterward, and which side of
// each other they're on. None of this is ever run. board.stet proves that its moves do just this.
import ./block { Block, copies }
import ./board { Board, copies_in }
import ./edits { Side, copies_if_any, partner }
import ./pictures { Picture }
import ./sides { first_of, has, side_if_any, side_of }

pub spec fn is_hung(board: Board, picture: Picture) -> Bool {
  copies_if_any(board.hung, picture) > 0
}

// `a` and `b` are in one block, and `a` is on that side of `b`.
pub spec fn lies(board: Board, a: Picture, side: Side, b: Picture) -> Bool {
  claim if is_hung(board, a) or is_hung(board, b) {
    result == (side_if_any(board.hung, a, b) == side)
  }

  claim every block in board.floor {
    if has(block, a) or has(block, b) { result == (side_of(block, a, b) == side) }
  }

  side_if_any(board.hung, a, b) == side or blocks_with(board.floor, a, side, b) > 0
}

// In how many of the blocks `a` is on that side of `b`. The prover follows a count through edits.
pub spec fn blocks_with(blocks: [Block], a: Picture, side: Side, b: Picture) -> Int {
  claim result == blocks.count(block => side_of(block, a, b) == side)
  claim result <= copies_in(blocks, a) and result <= copies_in(blocks, b)
  claim every block in blocks {
    spec others = result - if side_of(block, a, b) == side { 1 } else { 0 }
    0 <= others
      and others <= copies_in(blocks, a) - copies(block, a)
      and others <= copies_in(blocks, b) - copies(block, b)
  }

  first = blocks.first() else return 0
  blocks_with(blocks[1..], a, side, b) + if side_of(first, a, b) == side { 1 } else { 0 }
}

pub spec fn is_just(block: Block, group: [Picture]) -> Bool {
  every picture: Picture { has(block, picture) == group.has(picture) }
}

// The group is all of one block on the floor.
pub spec fn is_on_floor(board: Board, group: [Picture]) -> Bool {
  group.size > 0
    and (every picture in group { board.pictures.has(picture) and not is_hung(board, picture) })
    and every block in board.floor { first_of(block, group) is none or is_just(block, group) }
}

// A player picks up some of the frame's pictures, or a block on the floor.
pub spec fn can_lift(board: Board, group: [Picture]) -> Bool {
  is_on_floor(board, group)
    or (group.size > 0 and every picture in group { is_hung(board, picture) })
}

// The target is in one block, and is a rectangle there once the group has been lifted out.
pub spec fn can_dock(board: Board, group: [Picture], target: [Picture]) -> Bool {
  target.size > 0 and every one in target, another in target {
    board.pictures.has(one)
      and not group.has(one)
      and (one == another or any side: Side { lies(board, one, side, another) })
      and every other: Picture, side: Side {
        group.has(other)
          or target.has(other)
          or (lies(board, one, side, other) == lies(board, another, side, other)
            and lies(board, other, side, one) == lies(board, other, side, another))
      }
  }
}

// The group is a block by itself. It's arranged as it was, and so is everything else.
pub spec fn is_set_apart(before: Board, after: Board, group: [Picture]) -> Bool {
  every a: Picture, side: Side, b: Picture {
    lies(after, a, side, b) == (group.has(a) == group.has(b) and lies(before, a, side, b))
  }
}

pub spec fn is_put_down(before: Board, after: Board, group: [Picture]) -> Bool {
  is_set_apart(before, after, group) and every picture: Picture {
    is_hung(after, picture) == (is_hung(before, picture) and not group.has(picture))
  }
}

pub spec fn is_hung_alone(before: Board, after: Board, group: [Picture]) -> Bool {
  is_set_apart(before, after, group)
    and every picture: Picture { is_hung(after, picture) == group.has(picture) }
}

// The group is on that side of the target, with nothing between them: to every other picture it's
// where the target is. The group is arranged as it was, and so is everything else.
pub spec fn is_docked(
  before: Board,
  after: Board,
  group: [Picture],
  side: Side,
  target: [Picture],
) -> Bool {
  (every a: Picture, way: Side, b: Picture {
    group.has(a) != group.has(b) or lies(after, a, way, b) == lies(before, a, way, b)
  })
    and (every picture: Picture {
      group.has(picture) or is_hung(after, picture) == is_hung(before, picture)
    })
    and every carried in group, neighbor in target {
      lies(after, carried, side, neighbor)
        and is_hung(after, carried) == is_hung(before, neighbor)
        and every other: Picture, way: Side {
          group.has(other)
            or target.has(other)
            or lies(after, carried, way, other) == lies(before, neighbor, way, other)
        }
    }
}

pub spec fn is_swapped(before: Board, after: Board, one: Picture, other: Picture) -> Bool {
  every a: Picture, side: Side, b: Picture {
    is_hung(after, a) == is_hung(before, partner(a, one, other))
      and lies(after, a, side, b)
        == lies(before, partner(a, one, other), side, partner(b, one, other))
  }
}

pub spec fn is_taken_apart(before: Board, after: Board, group: [Picture]) -> Bool {
  every a: Picture, side: Side, b: Picture {
    is_hung(after, a) == (is_hung(before, a) and not group.has(a))
      and lies(after, a, side, b)
        == (not (group.has(a) or group.has(b)) and lies(before, a, side, b))
  }
}

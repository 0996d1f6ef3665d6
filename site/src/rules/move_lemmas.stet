// Steps that take board.stet from what an edit does to one block, to what a move does to the board.
import ./block { Block }
import ./board { Board }
import ./edits { Side }
import ./moves {
  blocks_with, can_dock, can_lift, is_docked, is_hung, is_just, is_on_floor, is_put_down, lies,
}
import ./pictures { Picture }
import ./sides { any_of, first_of, has, is_joined, is_run, share_none, side_if_any, side_of }

// The block is one of the board's, in the frame or on the floor.
pub spec fn is_block_of(board: Board, block: Block, in_frame: Bool) -> Bool {
  (every picture: Picture {
    not has(block, picture) or is_hung(board, picture) == in_frame
  })
    and every a: Picture, side: Side, b: Picture {
      not (has(block, a) or has(block, b))
        or lies(board, a, side, b) == (side_of(block, a, b) == side)
    }
}

// The group's hung pictures have left the frame, and are on the floor as `piece`.
pub proof fn taking_down(before: Board, after: Board, piece: Block, group: [Picture]) {
  require after.pictures == before.pictures and after.floor == before.floor + [piece]
  require every picture: Picture {
    has(piece, picture) == (is_hung(before, picture) and group.has(picture))
      and is_hung(after, picture) == (is_hung(before, picture) and not group.has(picture))
  }

  require every a: Picture, b: Picture {
    (if group.has(a) and group.has(b) { side_of(piece, a, b) == side_if_any(before.hung, a, b) })
      and (group.has(a)
        or group.has(b)
        or side_if_any(after.hung, a, b) == side_if_any(before.hung, a, b))
  }

  claim if can_lift(before, group) {
    is_put_down(before, after, group) and is_on_floor(after, group)
  }

  if can_lift(before, group) {
    prove has(piece, any_of(piece))
    prove is_just(piece, group)
    prove every block in before.floor { first_of(block, group) is none }
    prove every a: Picture, side: Side, b: Picture {
      blocks_with(after.floor, a, side, b)
        == blocks_with(before.floor, a, side, b) + if side_of(piece, a, b) == side { 1 } else { 0 }
    }

    prove every a: Picture, side: Side, b: Picture {
      not (group.has(a) or group.has(b)) or blocks_with(before.floor, a, side, b) == 0
    }
  }
}

// A piece from the floor and another block have become one, and all else is as it was.
pub spec data Merge { piece: Block, block: Block, joined: Block, in_frame: Bool }

spec fn Merge.leads(self, before: Board, after: Board) -> Bool {
  is_block_of(before, @piece, false)
    and is_block_of(before, @block, @in_frame)
    and is_block_of(after, @joined, @in_frame)
    and (every picture: Picture {
      has(@joined, picture) == (has(@piece, picture) or has(@block, picture))
        and (has(@joined, picture) or is_hung(after, picture) == is_hung(before, picture))
    })
    and every a: Picture, side: Side, b: Picture {
      has(@joined, a) or has(@joined, b) or lies(after, a, side, b) == lies(before, a, side, b)
    }
}

pub proof fn merge_docks(
  before: Board,
  after: Board,
  merge: Merge,
  group: [Picture],
  side: Side,
  target: [Picture],
) {
  require merge.leads(before, after) and share_none(merge.block, merge.piece)
  require first_of(merge.block, target) is not none
  require not is_run(merge.block, target)
    or is_joined(merge.joined, merge.block, merge.piece, side, target)
  claim if is_just(merge.piece, group) and can_dock(before, group, target) {
    is_docked(before, after, group, side, target)
  }

  if is_just(merge.piece, group) and can_dock(before, group, target) {
    target_is_a_run(before, merge.block, merge.in_frame, group, target)
    prove every carried in group, neighbor in target {
      has(merge.joined, carried) and side_of(merge.joined, carried, neighbor) == side
    }

    prove every a: Picture, b: Picture {
      not (has(merge.block, a) or has(merge.block, b))
        or group.has(a)
        or group.has(b)
        or side_of(merge.joined, a, b) == side_of(merge.block, a, b)
    }

    prove every a in group, b in group { side_of(merge.joined, a, b) == side_of(merge.piece, a, b) }
    prove every a: Picture, way: Side, b: Picture {
      group.has(a) != group.has(b) or lies(after, a, way, b) == lies(before, a, way, b)
    }

    prove every carried in group, neighbor in target, other: Picture {
      group.has(other)
        or target.has(other)
        or side_of(merge.joined, carried, other) == side_of(merge.block, neighbor, other)
    }

    prove every carried in group, neighbor in target {
      lies(after, carried, side, neighbor) and is_hung(after, carried) == is_hung(before, neighbor)
    }

    prove every carried in group, way: Side, other: Picture {
      lies(after, carried, way, other) == (side_of(merge.joined, carried, other) == way)
    }

    prove every neighbor in target, way: Side, other: Picture {
      lies(before, neighbor, way, other) == (side_of(merge.block, neighbor, other) == way)
    }
  }
}

proof fn target_is_a_run(
  board: Board,
  block: Block,
  in_frame: Bool,
  group: [Picture],
  target: [Picture],
) {
  require can_dock(board, group, target) and is_block_of(board, block, in_frame)
  require first_of(block, target) is not none and first_of(block, group) is none
  claim every picture in target { has(block, picture) }
  claim is_run(block, target)
}

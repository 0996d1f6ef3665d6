// Which side of one picture another is on. This is the language of the claims about moves, and is
// never run. It doesn't depend on which two parts of a row were docked first, as the player can't
// see that either.
import ./block { Block, copies }
import ./edits { Side }
import ./pictures { Picture }

pub spec fn has(block: Block, picture: Picture) -> Bool { copies(block, picture) > 0 }

// The side of `b` that `a` is on, across the seam that parts them.
pub spec fn side_of(block: Block, a: Picture, b: Picture) -> Side? {
  claim (result is not none) == (a != b and has(block, a) and has(block, b))

  :pair(axis, first, second) = block else return none
  match (has(first, a), has(first, b)) {
    (true, true) => side_of(first, a, b)
    (false, false) => side_of(second, a, b)
    (true, false) if has(second, b) => if axis == :row { Side.left } else { Side.top }
    (false, true) if has(second, a) => if axis == :row { Side.right } else { Side.bottom }
    else => none
  }
}

pub spec fn side_if_any(block: Block?, a: Picture, b: Picture) -> Side? {
  if block is some(found) { side_of(found, a, b) } else { none }
}

pub spec fn opposite(side: Side) -> Side {
  match side {
    :left => :right
    :right => :left
    :top => :bottom
    :bottom => :top
  }
}

// The first of the group's pictures, reading the block from its top left.
pub spec fn first_of(block: Block, group: [Picture]) -> Picture? {
  claim if result is some(picture) {
    group.has(picture) and has(block, picture)
  } else {
    every picture in group { not has(block, picture) }
  }

  match block {
    :single(picture) => if group.has(picture) { some(picture) } else { none }
    :pair(_, first, second) => if first_of(first, group) is some(found) {
      some(found)
    } else {
      first_of(second, group)
    }
  }
}

// Every other picture is on the same side of all of these, so they make up a rectangle.
pub spec fn is_run(block: Block, group: [Picture]) -> Bool {
  every one in group, another in group, other: Picture {
    group.has(other)
      or (side_of(block, one, other) == side_of(block, another, other)
        and side_of(block, other, one) == side_of(block, other, another))
  }
}

// `joined` is the block with the piece on that side of the target, and nothing between them: to
// every other picture, the piece is where the target is. Neither has been rearranged.
pub spec fn is_joined(
  joined: Block,
  block: Block,
  piece: Block,
  side: Side,
  target: [Picture],
) -> Bool {
  every a: Picture, b: Picture {
    (if has(piece, a) and has(piece, b) { side_of(joined, a, b) == side_of(piece, a, b) })
      and (if has(block, a) and has(block, b) { side_of(joined, a, b) == side_of(block, a, b) })
      and (if has(piece, a) and has(block, b) {
        if target.has(b) {
          side_of(joined, a, b) == side
        } else {
          every neighbor in target { side_of(joined, a, b) == side_of(block, neighbor, b) }
        }
      })
  }
}

pub spec fn share_none(one: Block, other: Block) -> Bool {
  every picture: Picture { not (has(one, picture) and has(other, picture)) }
}

// No block is empty.
pub spec fn any_of(block: Block) -> Picture {
  claim has(block, result)

  match block {
    :single(picture) => picture
    :pair(_, first, _) => any_of(first)
  }
}

// So a claim about where `a` is from `b` also says where `b` is from `a`.
pub proof fn sides_are_opposite(block: Block, a: Picture, b: Picture) {
  claim if side_of(block, a, b) is some(side) { side_of(block, b, a) == opposite(side) }

  if block is :pair(_, first, second) {
    sides_are_opposite(first, a, b)
    sides_are_opposite(second, a, b)
  }
}

// Ways to change a block. Each claims what becomes of every picture, so that board.stet can prove
// that none is lost or doubled.
import ./block { Axis, Block, copies }
import ./pictures { Picture }
import ./sides { first_of, has, is_joined, is_run, share_none, side_if_any, side_of }

pub type Side = left | right | top | bottom

pub spec fn copies_if_any(block: Block?, picture: Picture) -> Int {
  if block is some(found) { copies(found, picture) } else { 0 }
}

// The group's own pictures, arranged as they are in the block.
pub fn only(block: Block, group: [Picture]) -> Block? {
  claim (result is none) == (first_of(block, group) is none)
  claim every picture: Picture {
    copies_if_any(result, picture) == if group.has(picture) { copies(block, picture) } else { 0 }
  }

  claim every a: Picture, b: Picture {
    if group.has(a) and group.has(b) { side_if_any(result, a, b) == side_of(block, a, b) }
  }

  match block {
    :single(picture) => if group.has(picture) { block } else { none }
    :pair(axis, first, second) => close_up(axis, only(first, group), only(second, group))
  }
}

// What's left when the group has been taken out.
pub fn without(block: Block, group: [Picture]) -> Block? {
  claim if (every picture: Picture { group.has(picture) or not has(block, picture) }) {
    result is none
  }

  claim every picture: Picture {
    copies_if_any(result, picture) == if group.has(picture) { 0 } else { copies(block, picture) }
  }

  claim every a: Picture, b: Picture {
    if not (group.has(a) or group.has(b)) { side_if_any(result, a, b) == side_of(block, a, b) }
  }

  match block {
    :single(picture) => if group.has(picture) { none } else { block }
    :pair(axis, first, second) => close_up(axis, without(first, group), without(second, group))
  }
}

fn close_up(axis: Axis, first: Block?, second: Block?) -> Block? {
  match (first, second) {
    (some(a), some(b)) => Block.pair(axis, a, b)
    (some(_), none) => first
    (none, _) => second
  }
}

// Docks `piece` along one side of the `target` pictures, or gives none if the block has none of
// them.
pub fn dock(block: Block, piece: Block, side: Side, target: [Picture]) -> Block? {
  claim if result is some(docked) {
    every picture: Picture {
      copies(docked, picture) == copies(block, picture) + copies(piece, picture)
    }
  }

  claim (result is none) == (first_of(block, target) is none)
  claim if result is some(docked) and is_run(block, target) and share_none(block, piece) {
    is_joined(docked, block, piece, side, target)
  }

  neighbor = try only(block, target)
  joined: Block = match side {
    :left => :pair(:row, piece, neighbor)
    :right => :pair(:row, neighbor, piece)
    :top => :pair(:column, piece, neighbor)
    :bottom => :pair(:column, neighbor, piece)
  }

  substitute(block, target, joined)
}

// Puts `replacement` where the group's first picture was, and takes out the rest of the group.
fn substitute(block: Block, group: [Picture], replacement: Block) -> Block? {
  claim every picture: Picture {
    spec kept = if group.has(picture) { 0 } else { copies(block, picture) }
    if result is some(changed) {
      copies(changed, picture) == kept + copies(replacement, picture)
    } else {
      kept == copies(block, picture)
    }
  }

  claim (result is none) == (first_of(block, group) is none)
  claim if result is some(changed)
      and first_of(block, group) is some(place)
      and (every p: Picture { not (has(block, p) and has(replacement, p)) or group.has(p) }) {
    every a: Picture, b: Picture {
      if has(changed, a) and has(changed, b) {
        side_of(changed, a, b) == match (has(replacement, a), has(replacement, b)) {
          (true, true) => side_of(replacement, a, b)
          (true, false) => side_of(block, place, b)
          (false, true) => side_of(block, a, place)
          (false, false) => side_of(block, a, b)
        }
      }
    }
  }

  match block {
    :single(picture) => if group.has(picture) { copy replacement } else { none }
    :pair(axis, first, second) => {
      if substitute(first, group, replacement) is some(changed) {
        return close_up(axis, changed, without(second, group))
      }

      Block.pair(axis, first, try substitute(second, group, replacement))
    }
  }
}

pub fn partner(picture: Picture, a: Picture, b: Picture) -> Picture {
  // The claims on swapping call this too, so they'd all hold if it exchanged nothing.
  claim if picture == a { result == b }
  claim if picture == b { result == a }
  claim if picture != a and picture != b { result == picture }

  if picture == a { b } else if picture == b { a } else { picture }
}

// The block with `a` where `b` was, and `b` where `a` was.
pub fn swapped(block: Block, a: Picture, b: Picture) -> Block {
  claim every picture: Picture {
    copies(result, picture) == copies(block, partner(picture, a, b))
  }

  claim every x: Picture, y: Picture {
    side_of(result, x, y) == side_of(block, partner(x, a, b), partner(y, a, b))
  }

  match block {
    :single(picture) => :single(partner(picture, a, b))
    :pair(axis, first, second) => :pair(axis, swapped(first, a, b), swapped(second, a, b))
  }
}

// Finds every answer to a wall. Seven pictures can be docked in some 40 million ways, so it tries
// only the smaller side of each seam in every way, and looks for what fills the gap that's left.
import ./block { Axis, Block }
import ./layout { lay_out }
import ./pictures { Picture }
import ./puzzle { Puzzle, gap }
import ./ratio { Ratio }
import ./search_lemmas { fills_gap, fits, is_made_of, parts_into }
import ./splits { cuts }
import ./truth { is_answer }

// A row of three is here twice, once for each two parts that could be docked first.
pub fn answers(puzzle: Puzzle) -> List<Block> {
  claim every block: Block { result.has(block) == is_answer(puzzle, block) }

  fitting(puzzle.pictures, puzzle.frame).filter(block => puzzle.is_solved_by(block))
}

// Every block of these pictures that has this shape.
fn fitting(pictures: [Picture], shape: Ratio) -> List<Block> {
  claim every block: Block {
    if is_made_of(block, pictures) and fits(block, shape) { result.has(block) }
  }

  prove every block: Block {
    if is_made_of(block, pictures) {
      if pictures.size == 1 { block == :single(pictures[0]) } else { block is :pair(_, _, _) }
    }
  } by {
    search_lemmas.one_picture_is_single(block, pictures)
  }

  if pictures is [only] {
    return if only.width * shape.height == only.height * shape.width { [:single(only)] } else { [] }
  }

  var found = List<Block>()
  seams = cuts(pictures)
  for at, cut in seams {
    invariant every done in seams[..at], block: Block {
      if parts_into(block, done.chosen, done.rest) and fits(block, shape) { found.has(block) }
    }

    if cut.chosen.size <= cut.rest.size {
      found.append(fitting_across(cut.chosen, cut.rest, shape))
    } else {
      found.append(fitting_across(cut.rest, cut.chosen, shape))
    }
  }

  found
}

// Those that have `few` on one side of their outermost seam, and `many` on the other.
fn fitting_across(few: [Picture], many: [Picture], shape: Ratio) -> List<Block> {
  claim every block: Block {
    if parts_into(block, few, many) and fits(block, shape) { result.has(block) }
  }

  var found = List<Block>()
  parts = all_blocks(few)
  for at, part in parts {
    invariant every done in parts[..at], block: Block {
      if joins(block, done, many) and fits(block, shape) { found.has(block) }
    }

    found.append(fitting_with(part, many, shape))
  }

  found
}

spec fn joins(block: Block, part: Block, others: [Picture]) -> Bool {
  block is :pair(_, first, second)
    and ((first == part and is_made_of(second, others))
      or (second == part and is_made_of(first, others)))
}

// The part leaves a gap in the shape, beside it or above it, which the others have to fill.
fn fitting_with(part: Block, others: [Picture], shape: Ratio) -> List<Block> {
  claim every block: Block {
    if joins(block, part, others) and fits(block, shape) { result.has(block) }
  }

  own = lay_out(part).shape()
  left_bare = gap(own, shape)
  prove every axis: Axis, other: Block {
    if fits(:pair(axis, part, other), shape) or fits(:pair(axis, other, part), shape) {
      fills_gap(other, axis, left_bare)
    }
  } by {
    search_lemmas.other_part_fills_gap(part, own, axis, other, shape, left_bare)
  }

  (axis, bare) = match left_bare {
    none => return []
    some(:beside(bare)) => (Axis.row, bare)
    some(:above(bare)) => (Axis.column, bare)
  }

  found = docked_to_each(part, axis, fitting(others, bare))
  prove every block: Block {
    if block is :pair(way, first, second) and fits(block, shape) {
      (first != part or fills_gap(second, way, left_bare))
        and (second != part or fills_gap(first, way, left_bare))
    }
  }

  found
}

fn all_blocks(pictures: [Picture]) -> List<Block> {
  claim every block: Block {
    if is_made_of(block, pictures) { result.has(block) }
  }

  prove every block: Block {
    if is_made_of(block, pictures) {
      if pictures.size == 1 { block == :single(pictures[0]) } else { block is :pair(_, _, _) }
    }
  } by {
    search_lemmas.one_picture_is_single(block, pictures)
  }

  if pictures is [only] { return [:single(only)] }
  var found = List<Block>()
  seams = cuts(pictures)
  for at, cut in seams {
    invariant every done in seams[..at], block: Block {
      if parts_into(block, done.chosen, done.rest) { found.has(block) }
    }

    found.append(all_across(cut.chosen, cut.rest))
  }

  found
}

fn all_across(these: [Picture], those: [Picture]) -> List<Block> {
  claim every block: Block {
    if parts_into(block, these, those) { result.has(block) }
  }

  (parts, others) = (all_blocks(these), all_blocks(those))
  var found = List<Block>()
  for at, part in parts {
    invariant every done in parts[..at], block: Block {
      if joins(block, done, those) { found.has(block) }
    }

    found.append(docked_to_each(part, :row, others))
    found.append(docked_to_each(part, :column, others))
  }

  found
}

// The part before each of the others, and after it.
fn docked_to_each(part: Block, axis: Axis, others: [Block]) -> List<Block> {
  claim every block: Block {
    if block is :pair(own, first, second)
        and own == axis
        and ((first == part and others.has(second)) or (second == part and others.has(first))) {
      result.has(block)
    }
  }

  var found = List<Block>()
  for other in others {
    found.push(:pair(axis, part, other))
    found.push(:pair(axis, other, part))
  }

  found
}

// Finds every answer to a wall. Seven pictures can be docked in some 40 million ways, so it tries
// only the smaller side of each seam in every way, and looks for what fills the gap that's left.
import ./block { Axis, Block }
import ./layout { lay_out }
import ./pictures { Picture }
import ./puzzle { Puzzle, gap }
import ./ratio { Ratio }

// A row of three is here twice, once for each two parts that could be docked first.
pub fn answers(puzzle: Puzzle) -> List<Block> {
  fitting(puzzle.pictures, puzzle.frame).filter(block => puzzle.is_solved_by(block))
}

// Every block of these pictures that has this shape.
fn fitting(pictures: [Picture], shape: Ratio) -> List<Block> {
  if pictures is [only] {
    return if only.shape() == shape { [:single(only)] } else { [] }
  }

  var found = List<Block>()
  for cut in cuts(pictures) {
    if cut.chosen.size <= cut.rest.size {
      found.append(fitting_across(cut.chosen, cut.rest, shape))
    } else {
      found.append(fitting_across(cut.rest, cut.chosen, shape))
    }
  }

  found
}

// Those that have `few` on one side of their outermost seam, and `many` on the other.
fn fitting_across(few: [Picture], many: [Picture], shape: Ratio) -> List<Block> {
  var found = List<Block>()
  for part in all_blocks(few) {
    (axis, bare) = match gap(lay_out(part).shape(), shape) else continue {
      :beside(bare) => (Axis.row, bare)
      :above(bare) => (Axis.column, bare)
    }

    for other in fitting(many, bare) { found.append(both_ways(axis, part, other)) }
  }

  found
}

fn all_blocks(pictures: [Picture]) -> List<Block> {
  if pictures is [only] { return [:single(only)] }
  var found = List<Block>()
  for cut in cuts(pictures) {
    for one in all_blocks(cut.chosen) {
      for other in all_blocks(cut.rest) {
        found.append(both_ways(:row, one, other) + both_ways(:column, one, other))
      }
    }
  }

  found
}

fn both_ways(axis: Axis, one: Block, other: Block) -> List<Block> {
  [:pair(axis, one, other), :pair(axis, other, one)]
}

pub data Split { chosen: List<Picture>, rest: List<Picture> }

// Every way to choose some of the pictures, from none of them to all.
pub fn splits(pictures: [Picture]) -> List<Split> {
  first = pictures.first() else return [Split { chosen: [], rest: [] }]
  var found = List<Split>()
  for split in splits(pictures[1..]) {
    found.push(Split { chosen: [first] + split.chosen, rest: split.rest })
    found.push(Split { chosen: split.chosen, rest: [first] + split.rest })
  }

  found
}

// Every way for a seam to part the pictures. The first is never chosen, so no way is here twice.
fn cuts(pictures: [Picture]) -> List<Split> {
  first = pictures.first() else return []
  var found = List<Split>()
  for split in splits(pictures[1..]) {
    if split.chosen.is_empty() { continue }
    found.push(Split { chosen: split.chosen, rest: [first] + split.rest })
  }

  found
}

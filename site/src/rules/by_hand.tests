// The slow, plain way to find answers: try every dot with every picture, as a player could. The
// search and the hints are tested against it, so it must share none of their code.
import ./block { Block }
import ./edges { all_edges }
import ./edits
import ./pictures { Picture }
import ./puzzle { Puzzle }

// The answers that come of docking the other pictures into the frame, one by one.
pub fn reachable(puzzle: Puzzle, hung: Block?) -> List<Block> {
  block = hung else return reachable(puzzle, Block.single(puzzle.pictures[0]))
  used = block.pictures()
  next = puzzle.pictures.first_where(picture => not used.has(picture)) else {
    return if puzzle.is_solved_by(block) { [block] } else { [] }
  }

  dockings(block, :single(next)).flat_map(docked => reachable(puzzle, docked))
}

// What each of the frame's dots would make of a piece.
pub fn dockings(hung: Block?, piece: Block) -> List<Block> {
  block = hung else return [piece]
  all_edges(block).filter_map(edge => edits.dock(block, piece, edge.side, edge.group))
}

pub fn can_be_finished(puzzle: Puzzle, hung: Block?) -> Bool {
  block = hung else return true
  used = block.pictures()
  next = puzzle.pictures.first_where(it => not used.has(it)) else return puzzle.is_solved_by(block)
  dockings(block, :single(next)).any(docked => can_be_finished(puzzle, docked))
}

pub fn has_mending_swap(puzzle: Puzzle, hung: Block) -> Bool {
  pictures = hung.pictures()
  pictures.any(a => pictures.any(b => {
    Int(a) < Int(b) and can_be_finished(puzzle, edits.swapped(hung, a, b))
  }))
}

// Whether putting down `count` of these pictures, one by one, can leave the frame on the way.
pub fn can_mend_by(count: Int, pictures: [Picture], puzzle: Puzzle, hung: Block?) -> Bool {
  if count == 0 { return can_be_finished(puzzle, hung) }
  (some(picture), some(block)) = (pictures.first(), hung) else return false
  can_mend_by(count - 1, pictures[1..], puzzle, edits.without(block, [picture]))
    or can_mend_by(count, pictures[1..], puzzle, block)
}

// The slow, plain way to find answers: try every dot with every picture, as a player could. The
// search and the hints are tested against it, so it must share none of their code.
import ./block { Block }
import ./edges { all_edges }
import ./edits
import ./pictures { Picture }
import ./puzzle { Puzzle }

// The answers that come of docking the other pictures into the frame, one by one.
pub fn reachable(puzzle: Puzzle, hung: Block?) -> List<Block> {
  block = hung else return reachable(puzzle, Block.single(puzzle.pictures[0]))
  used = block.pictures()
  next = puzzle.pictures.first_where(picture => not used.has(picture)) else {
    return if puzzle.is_solved_by(block) { [block] } else { [] }
  }

  dockings(block, :single(next)).flat_map(docked => reachable(puzzle, docked))
}

// What each of the frame's dots would make of a piece.
pub fn dockings(hung: Block?, piece: Block) -> List<Block> {
  block = hung else return [piece]
  all_edges(block).filter_map(edge => edits.dock(block, piece, edge.side, edge.group))
}

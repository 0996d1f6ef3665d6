// A verdict on the player's own board, and one step from there toward an answer.
import ./block { Block }
import ./board { Board, Destination }
import ./edges { all_edges }
import ./pictures { Picture }
import ./puzzle { Puzzle }
import ./truth { is_on_the_way, is_true }
import ./verdict { Verdict, Ways }

pub type Step = carry(group: List<Picture>, destination: Destination) | take_apart(List<Picture>)

pub type Hint { pub readonly board: Board, pub readonly verdict: Verdict, pub readonly step: Step }

// A solved wall has no hint.
pub fn Hint.of(puzzle: Puzzle, board: Board) -> Hint? {
  claim (result is none) == (board.hung is some(block) and puzzle.is_solved_by(block))
  claim if result is some(hint) {
    hint.board == board and is_true(hint.verdict, puzzle, board.hung)
  }

  // No hint docks a piece into a dead end.
  claim if result is some(hint) and hint.step is :carry(_, :beside(_, _) | :empty_frame) {
    stays_on_the_way(puzzle, board, hint.step)
  }

  if board.solves(puzzle) { return none }
  ways = Ways(puzzle)
  verdict = ways.verdict(board.hung)
  step: Step = match verdict {
    :on_the_way => step_onward(ways, board)
    :swap(a, b) => :carry([a], :instead_of(b))
    :take_down(pictures) => :carry([pictures[0]], :floor)
  }

  Hint { board, verdict, step }
}

spec fn stays_on_the_way(puzzle: Puzzle, board: Board, step: Step) -> Bool {
  opaque

  is_on_the_way(puzzle, step.made_on(board).hung)
}

fn step_onward(ways: Ways, board: Board) -> Step {
  claim result is :take_apart(_) or stays_on_the_way(ways.puzzle, board, result)

  // The floor's own order depends on how the player came to this board.
  pieces = board.floor.map(block => block.pictures()).sorted_by(piece => Int(piece[0]))
  groups = pieces.filter(piece => piece.size > 1)
  if groups.is_empty() {
    return first_docking(ways, board, pieces) else panic("it's on the way, and isn't solved")
  }

  first_docking(ways, board, groups) else :take_apart(groups[0])
}

// The first of these pieces that can go into the frame and leave it on the way, and where.
fn first_docking(ways: Ways, board: Board, pieces: [List<Picture>]) -> Step? {
  claim if result is some(step) { stays_on_the_way(ways.puzzle, board, step) }

  for piece in pieces {
    for destination in places_in(board.hung) {
      step = Step.carry(piece, destination)
      if ways.lead_on_from(step.made_on(board).hung) { return step }
    }
  }

  none
}

fn places_in(hung: Block?) -> List<Destination> {
  block = hung else return [:empty_frame]
  all_edges(block).map(edge => Destination.beside(edge.side, edge.group))
}

fn Step.made_on(self, board: Board) -> Board {
  var changed = copy board
  match self {
    :carry(group, destination) => changed.carry(group, destination)
    :take_apart(group) => changed.separate(group)
  }

  changed
}

// Makes the step, unless the hint was given for another board.
pub fn Hint.follow(self, edit board: Board) {
  claim if old board != @board { identical(board, old board) }
  claim if old board == @board { board == @step.made_on(@board) }

  if board == @board { board = @step.made_on(board) }
}

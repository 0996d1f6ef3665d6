// What's kept of a wall between visits. Blocks are saved in their notation, and are checked
// against the wall when they're read, so saved text can't bend a rule.
import json { Json }
import ../rules/block { Block }
import ../rules/board { Board }
import ../rules/notation
import ../rules/puzzle { Puzzle }

pub data SavedWall {
  hung: Text = "",
  floor: List<Text> = [],
  hints: Int = 0,
  // The latest arrangement that solved it, which outlasts starting over.
  solution: Text = "",
}

SavedWall is Json

pub fn SavedWall.board(self, puzzle: Puzzle) -> Board {
  floor = @floor.filter_map(text => notation.read(text))
  Board.of(puzzle.pictures, notation.read(@hung), floor) else Board(puzzle.pictures)
}

pub fn SavedWall.keep(edit self, board: Board, puzzle: Puzzle) {
  @hung = board.hung.map(block => notation.write(block)) else ""
  @floor = board.floor.map(block => notation.write(block))
  if board.hung is some(block) and puzzle.is_solved_by(block) {
    @solution = @hung

    // The next try starts without a spoiler.
    @hints = 0
  }
}

pub fn SavedWall.solved_with(self, puzzle: Puzzle) -> Block? {
  claim if result is some(block) { puzzle.is_solved_by(block) }

  block = try notation.read(@solution)
  if puzzle.is_solved_by(block) { block } else { none }
}

// A wall is a puzzle that's known to have an answer.
import ./block { Block }
import ./layout { lay_out }
import ./pictures { Selection }
import ./puzzle { Demand, Puzzle }

// `answer` is one way to hang the wall. Neither the judge nor a hint ever sees it.
pub type Wall { pub readonly puzzle: Puzzle, pub readonly answer: Block }
  claim @puzzle.is_solved_by(@answer)

// Builds the frame round an answer. Gives none if that repeats a picture or misses a demand.
pub fn Wall.around(answer: Block, demands: List<Demand>) -> Wall? {
  claim if result is some(wall) { wall.answer == answer and wall.puzzle.demands == demands }

  // They're put in the collection's order, since the answer's order would give it away.
  pictures = try Selection.of(answer.pictures().sorted_by(picture => Int(picture)))
  puzzle = Puzzle { pictures, frame: lay_out(answer).shape(), demands }
  if not puzzle.is_solved_by(answer) { return none }
  Wall { puzzle, answer }
}

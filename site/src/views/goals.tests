import ../rules/edits
import ../rules/museum { exhibits }
import ../rules/notation
import ../rules/ratio { Ratio }
import ../rules/samples { sample_board }

const squares = Puzzle {
  pictures: [:fox, :moon, :lemons],
  frame: Ratio(3, 2),
  demands: [:largest(:fox), :touching(:moon, :lemons)],
}

// Each goal's detail, after a + if it's met.
fn details(hung: Str) -> List<Text> {
  goals(squares, notation.read(hung))
    .map(goal => "{if goal.is_met { "+" } else { "" }}{goal.detail}")
}

test "the goals say what's still wrong" {
  unhung = "Not in the frame yet"
  expect details("") == ["0 of 3 in the frame", "It's empty", unhung, unhung]
  expect details("fox / moon")
    == ["2 of 3 in the frame", "Yours is 1:2, too narrow", "It only ties with the Moon", unhung]
  expect details("moon | fox | lemons")[1..]
    == ["Yours is 3:1, too wide", "It only ties with the Moon and Lemons", "They share no edge"]
  expect details("moon | (fox / lemons)")[2] == "It's smaller than the Moon"
}

test "an answer meets every goal" {
  expect details("fox | (moon / lemons)") == [
    "+3 of 3 in the frame",
    "+Yours is 3:2, an exact fit",
    "+It has the most area",
    "+They share an edge",
  ]
}

// An answer with two pictures swapped is often a near miss, and sometimes another answer.
test "every goal is ticked exactly when the judge accepts the wall" (seed: u32) {
  for exhibit in exhibits {
    puzzle = exhibit.wall.puzzle
    count = puzzle.pictures.size
    (a, b) = (puzzle.pictures[seed % count], puzzle.pictures[seed / count % count])
    near: Block? = edits.swapped(exhibit.wall.answer, a, b)
    for hung in [near, sample_board(puzzle.pictures, seed).hung] {
      is_solved = hung is some(block) and puzzle.is_solved_by(block)
      expect goals(puzzle, hung).all(goal => goal.is_met) == is_solved
    }
  }
}

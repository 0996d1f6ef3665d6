import ../rules/notation
import ../rules/ratio { Ratio }

const squares = Puzzle {
  pictures: [:fox, :moon, :lemons],
  frame: Ratio(3, 2),
  demands: [:largest(:fox), :touching(:moon, :lemons)],
}

// Each goal's detail, after a + if it's met.
fn details(hung: Str) -> List<Text> {
  goals(squares, notation.read(hung))
    .map(goal => "{if goal.is_met { "+" } else { "" }}{goal.detail}")
}

test "the goals say what's still wrong" {
  unhung = "Not in the frame yet"
  expect details("") == ["0 of 3 in the frame", "It's empty", unhung, unhung]
  expect details("fox / moon")
    == ["2 of 3 in the frame", "Yours is 1:2, too narrow", "It only ties with the Moon", unhung]
  expect details("moon | fox | lemons")[1..]
    == ["Yours is 3:1, too wide", "It only ties with the Moon and Lemons", "They share no edge"]
  expect details("moon | (fox / lemons)")[2] == "It's smaller than the Moon"
}

test "an answer meets every goal" {
  expect details("fox | (moon / lemons)") == [
    "+3 of 3 in the frame",
    "+Yours is 3:2, an exact fit",
    "+It has the most area",
    "+They share an edge",
  ]
}

import ./notation { block_of }

fn holds(demand: Demand, text: Str) -> Bool { is_met(demand, lay_out(block_of(text))) }

const squares = Puzzle { pictures: [:fox, :moon, :lemons], frame: Ratio(3, 2), demands: [] }

test "every arrangement with the frame's shape is accepted" {
  answer = each("fox | (moon / lemons)", "(lemons / fox) | moon", "lemons | (fox / moon)")
  expect squares.is_solved_by(block_of(answer))
}

test "the wrong shape is refused, and so is the right shape from the wrong pictures" {
  answer = each("fox / (moon | lemons)", "fox | (moon / moon)", "boat")
  expect not squares.is_solved_by(block_of(answer))
}

test "a block with the frame's shape isn't enough while a picture is left over" {
  puzzle = Puzzle { ..squares, pictures: [:fox, :moon, :lemons, :cat] }
  expect not puzzle.is_solved_by(block_of("fox | (moon / lemons)"))
}

test "a miss that's too small for a float is still a miss" {
  puzzle = Puzzle { ..squares, frame: Ratio(300_000_000_000_000_001, 200_000_000_000_000_000) }
  expect puzzle.frame.to_float() == 1.5
  expect not puzzle.is_solved_by(block_of("fox | (moon / lemons)"))
}

test "a fit has to meet every demand too" {
  puzzle = Puzzle { ..squares, demands: [:largest(:moon), :touching(:fox, :lemons)] }
  expect puzzle.is_solved_by(block_of("moon | (fox / lemons)"))
  expect not puzzle.is_solved_by(block_of("fox | (moon / lemons)"))
}

test "the largest picture has the most area, and shares that with no other" {
  expect holds(:largest(:boat), "boat | fox")
  expect holds(:largest(:fox), "boat / fox")
  expect not holds(:largest(:fox), "fox | moon")
  expect not holds(:largest(:cat), "fox | moon")
}

test "pictures touch along any length of edge, but not at a corner" {
  grid = "(fox | moon) / (boat | peaks)"
  expect holds(:touching(:fox, :moon), grid) and holds(:touching(:boat, :fox), grid)
  expect not holds(:touching(:fox, :peaks), grid)
  expect holds(:touching(:fox, :peaks), "(fox | moon) / (teapot | peaks)")
  expect not holds(:touching(:fox, :boat), "fox | moon | boat")
  expect not holds(:touching(:fox, :cat), grid)
}

test "the gap has a shape of its own" {
  expect gap(Ratio(1, 1), Ratio(5, 3)) == Gap.beside(Ratio(2, 3))
  expect gap(Ratio(3, 1), Ratio(6, 5)) == Gap.above(Ratio(2, 1))
  expect gap(Ratio(6, 4), Ratio(3, 2)) is none
}

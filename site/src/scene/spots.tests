import ../rules/board { Board }
import ../rules/museum { exhibits }
import ../rules/notation { block_of }
import ../rules/ratio { Ratio }
import ./scene { narrow_stage, wide_stage }

// The fox covers 60 to 460 across, and the moon 460 to 860. Both run from 74 down to 474.
fn aim(x: F64, y: F64, is_dragging: Bool = true) -> Destination? {
  board =
    Board.of([:fox, :moon, :cat, :owl], block_of("fox | moon"), [:single(:cat), :single(:owl)])
  scene = Scene(wide_stage, Ratio(2, 1), board else panic("the test's board is wrong"))
  aimed_at(spots_for(scene, [:cat]), scene, Point { x, y }, is_dragging)?.destination
}

test "a piece docks against the picture or the group whose edge it's nearest" {
  expect aim(250.0, 100.0) == Destination.beside(:top, [:fox])
  expect aim(460.0, 70.0) == Destination.beside(:top, [:fox, :moon])
  expect aim(470.0, 260.0) == Destination.beside(:right, [:fox])
  expect aim(880.0, 260.0) == Destination.beside(:right, [:fox, :moon])
  expect aim(650.0, 280.0) == Destination.instead_of(:moon)
  expect aim(100.0, 600.0) is none
}

test "a drag docks anywhere on a block on the floor, but not on itself, and a click doesn't" {
  expect aim(520.0, 600.0) == Destination.beside(:top, [:owl])
  expect aim(520.0, 600.0, is_dragging: false) is none
  expect aim(400.0, 600.0) is none
}

test "the far corner of the gap still means the gap" {
  board = Board.of([:fox, :cat], block_of("fox"), [:single(:cat)]) else panic("the board is wrong")
  scene = Scene(wide_stage, Ratio(5, 4), board)
  aim = aimed_at(spots_for(scene, [:cat]), scene, Point { x: 612.0, y: 75.0 }, true)
  expect aim?.destination == Destination.beside(:right, [:fox])
}

test "every dot in the frame can be hit, even on a phone" {
  stage = each(wide_stage, narrow_stage)
  for exhibit in exhibits {
    puzzle = exhibit.wall.puzzle
    for picture in puzzle.pictures {
      var board = Board.of(puzzle.pictures, exhibit.wall.answer, []) else panic("it's the answer")
      board.carry([picture], :floor)
      scene = Scene(stage, puzzle.frame, board)
      spots = spots_for(scene, [picture])
      for spot in spots {
        expect aimed_at(spots, scene, spot.at.moved(3.0, 3.0), true) == spot
      }
    }
  }
}

import sim
import ../rules/block { Block }
import ../rules/board { Board }
import ../rules/edits
import ../rules/moves { can_dock, can_lift }
import ../rules/museum { exhibits }
import ../rules/notation { block_of, write }
import ../rules/pictures { Selection }
import ../rules/ratio { Ratio }
import ../rules/samples { liftable, sample_board }
import ./scene { Stage, narrow_stage, wide_stage }

// The fox covers 60 to 460 across, and the moon 460 to 860. Both run from 74 down to 474.
fn aim(x: F64, y: F64, is_dragging: Bool = true) -> Destination? {
  board =
    Board.of([:fox, :moon, :cat, :owl], block_of("fox | moon"), [:single(:cat), :single(:owl)])
  scene = Scene(wide_stage, Ratio(2, 1), board else panic("the test's board is wrong"))
  aimed_at(spots_for(scene, [:cat]), scene, Point { x, y }, is_dragging)?.destination
}

test "a piece docks against the picture or the group whose edge it's nearest" {
  expect aim(250.0, 100.0) == Destination.beside(:top, [:fox])
  expect aim(460.0, 70.0) == Destination.beside(:top, [:fox, :moon])
  expect aim(470.0, 260.0) == Destination.beside(:right, [:fox])
  expect aim(880.0, 260.0) == Destination.beside(:right, [:fox, :moon])
  expect aim(650.0, 280.0) == Destination.instead_of(:moon)
  expect aim(100.0, 600.0) is none
}

test "a drag docks anywhere on a block on the floor, but not on itself, and a click doesn't" {
  expect aim(520.0, 600.0) == Destination.beside(:top, [:owl])
  expect aim(520.0, 600.0, is_dragging: false) is none
  expect aim(400.0, 600.0) is none
}

test "the far corner of the gap still means the gap" {
  board = Board.of([:fox, :cat], block_of("fox"), [:single(:cat)]) else panic("the board is wrong")
  scene = Scene(wide_stage, Ratio(5, 4), board)
  aim = aimed_at(spots_for(scene, [:cat]), scene, Point { x: 612.0, y: 75.0 }, true)
  expect aim?.destination == Destination.beside(:right, [:fox])
}

test "every dot in the frame can be hit, even on a phone" {
  stage = each(wide_stage, narrow_stage)
  for exhibit in exhibits {
    puzzle = exhibit.wall.puzzle
    for picture in puzzle.pictures {
      var board = Board.of(puzzle.pictures, exhibit.wall.answer, []) else panic("it's the answer")
      board.carry([picture], :floor)
      scene = Scene(stage, puzzle.frame, board)
      spots = spots_for(scene, [picture])
      for spot in spots {
        expect aimed_at(spots, scene, spot.at.moved(3.0, 3.0), true) == spot
      }
    }
  }
}

fn expect_dots_in_reach(stage: Stage, frame: Ratio, board: Board, held: [Picture]) {
  var lifted = copy board
  lifted.carry(held, :floor)
  scene = Scene(stage, frame, lifted)
  spots = spots_for(scene, held)
  whole = Area { x: 0.0, y: 0.0, width: stage.width, height: stage.height }
  for spot in spots {
    expect whole.contains(spot.at)
    for (dx, dy) in [(0.0, 0.0), (3.0, 3.0), (-3.0, -3.0), (3.0, -3.0), (-3.0, 3.0)] {
      point = spot.at.moved(dx, dy)
      expect aimed_at(spots, scene, point, true) == spot
      expect aimed_at(spots, scene, point, false) == spot

      // The browser gives a click to the last dot that's drawn there.
      expect spots.last_where(other => other.at.distance(point) <= other.reach) == spot
    }
  }
}

type WallIndex = Int where 0 <= it < 24

test "every dot can be hit, on any board and with anything in hand" (index: WallIndex, seed: u32) {
  stage = each(wide_stage, narrow_stage)
  puzzle = exhibits[index].wall.puzzle
  board = sample_board(puzzle.pictures, seed)
  for held in liftable(board) { expect_dots_in_reach(stage, puzzle.frame, board, held) }
}

test "dots that are crowded off their edge, or onto each other, stay in reach" {
  (wall, stage, hung) = each(
    (12, wide_stage, "whale | ((train | boat | moon) / lighthouse / peaks)"),
    (24, narrow_stage, "((lemons / peaks / cat / fox) | whale) / (lighthouse | dunes)"),
  )
  puzzle = exhibits[wall - 1].wall.puzzle
  board = Board.of(puzzle.pictures, block_of(hung), []) else panic("the test's board is wrong")
  for held in liftable(board) { expect_dots_in_reach(stage, puzzle.frame, board, held) }
}

// Five blocks take two rows of a phone's floor, where a group can be thinner than a dot's reach.
test "every dot of a thin group on a crowded floor can be hit" {
  stage = each(wide_stage, narrow_stage)
  group = block_of(each("lighthouse / heron / cat", "train | whale | dunes", "heron / (cat | owl)"))
  floor = [group] + [Picture.fox, :moon, :boat, :pear].map(picture => Block.single(picture))
  pictures = Selection.of(floor.flat_map(block => block.pictures())) else panic("one is repeated")
  board = Board.of(pictures, none, floor) else panic("the test's board is wrong")
  for held in liftable(board) { expect_dots_in_reach(stage, Ratio(2, 1), board, held) }
}

fn side_of(area: Area, side: Side) -> (Point, Point) {
  (near, far) = (Point { x: area.x, y: area.y }, Point { x: area.right(), y: area.bottom() })
  match side {
    :left => (near, Point { ..far, x: near.x })
    :right => (Point { ..near, x: far.x }, far)
    :top => (near, Point { ..far, y: near.y })
    :bottom => (Point { ..near, y: far.y }, far)
  }
}

table opposite(side: Side) -> Side {
  :left   => :right
  :right  => :left
  :top    => :bottom
  :bottom => :top
}

fn is_rectangle(placed: Placed, group: [Picture]) -> Bool {
  inside = placed.area_of(group).grown(-1e-6)
  placed.sprites.all(
    sprite => group.has(sprite.picture) or not inside.contains(sprite.area.center())
  )
}

fn written(block: Block?) -> Text { block.map(found => write(found)) else "" }

test "each dot puts a picture or a group along the whole of the side that it marks" (
  index: WallIndex,
  seed: u32,
) {
  puzzle = exhibits[index].wall.puzzle
  board = sample_board(puzzle.pictures, seed)
  for held in liftable(board) {
    var lifted = copy board
    lifted.carry(held, :floor)
    for spot in spots_for(Scene(wide_stage, puzzle.frame, lifted), held) {
      :beside(side, target) = spot.destination else continue
      var moved = copy board
      moved.carry(held, spot.destination)
      scene = Scene(wide_stage, puzzle.frame, moved)
      placed = (if spot.is_on_floor { scene.on_floor(held[0]) } else { scene.hung })
        else panic("it's lost")
      expect is_rectangle(placed, held) and is_rectangle(placed, target)
      marked = side_of(placed.area_of(target), side)
      docked = side_of(placed.area_of(held), opposite(side))
      expect marked.0.distance(docked.0) < 1e-6 and marked.1.distance(docked.1) < 1e-6

      // Neither the piece nor the block that it joined has been rearranged.
      expect written(edits.only(placed.block, held)) == written(lifted.block_with(held))
      expect written(edits.without(placed.block, held)) == written(lifted.block_with(target))
    }
  }
}

// The claims on a move are for a group that can be lifted and a target that's a rectangle.
fn offered(board: Board, held: [Picture], destination: Destination) {
  tested claim can_lift(board, held)
  tested claim if destination is :beside(_, target) { can_dock(board, held, target) }
}

test "the moves that the dots offer are ones that the proofs cover" (index: WallIndex, seed: u32) {
  puzzle = exhibits[index].wall.puzzle
  board = sample_board(puzzle.pictures, seed)
  groups = liftable(board)
  held = groups[Sim.below(groups.size)]
  var lifted = copy board
  lifted.carry(held, :floor)
  spots = spots_for(Scene(wide_stage, puzzle.frame, lifted), held)
  offered(board, held, spots[Sim.below(spots.size)].destination)
}

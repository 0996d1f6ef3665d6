import random
import ../rules/block { Block }
import ../rules/board { Board }
import ../rules/museum { exhibits }
import ../rules/notation { block_of }
import ../rules/ratio { Ratio }
import ../rules/samples { sample_board }
import ./scene { Stage, narrow_stage, wide_stage }

test "a clip with room sits on the middle of its seam" {
  board = Board.of([:fox, :moon, :lemons], block_of("fox | (moon / lemons)"), [])
  scene = Scene(wide_stage, Ratio(2, 1), board else panic("the test's board is wrong"))
  expect handles_for(scene).map(clip => clip.at)
    == [Point { x: 560.0, y: 274.0 }, Point { x: 460.0, y: 274.0 }]
}

// A picture's middle, and the points 10 units round it that are still on the picture.
fn likely_taps(picture: Area) -> List<Point> {
  (dx, dy) = (min(picture.width / 2.0, 10.0), min(picture.height / 2.0, 10.0))
  [-dx, 0.0, dx].flat_map(x => [-dy, 0.0, dy].map(y => picture.center().moved(x, y)))
}

fn expect_all_in_reach(stage: Stage, frame: Ratio, board: Board) {
  scene = Scene(stage, frame, board)
  handles = handles_for(scene)
  whole = Area { x: 0.0, y: 0.0, width: stage.width, height: stage.height }
  taps = scene.sprites().flat_map(sprite => likely_taps(sprite.area))
  for index, handle in handles {
    expect whole.grown(-handle_reach).contains(handle.at)
    expect taps.all(tap => tap.distance(handle.at) > handle_reach)
    expect handles[..index].all(other => other.at.distance(handle.at) > 2.0 * handle_reach)
  }

  // Any part of a block on the floor picks up all of it.
  expect scene.floor.all(placed => placed.area.shorter_side() >= 10.0)
  hung = scene.hung else return
  expect handles.count(handle => handle.kind is :clip(_)) == hung.sprites.size - 1
  for sprite in hung.sprites {
    has_tag = handles.any(handle => handle.group == [sprite.picture])
    expect has_tag == (sprite.area.shorter_side() < 12.0)
  }
}

test "however a wall is hung, every picture and every handle can be hit" (seed: u32) {
  stage = each(wide_stage, narrow_stage)
  for exhibit in exhibits {
    puzzle = exhibit.wall.puzzle
    expect_all_in_reach(stage, puzzle.frame, sample_board(puzzle.pictures, seed))
  }
}

// Docking on the outside, across and down by turns, crowds the first pictures into one place.
test "a spiral's pictures and handles can be hit too" (seed: u32) {
  var rng = random.new(seed)
  for exhibit in exhibits {
    puzzle = exhibit.wall.puzzle
    pictures = rng.sample(puzzle.pictures, puzzle.pictures.size)
    var block = Block.single(pictures[0])
    for index, picture in pictures[1..] {
      axis: Axis = if (index + seed) % 2 == 0 { :row } else { :column }
      piece = Block.single(picture)
      block = if rng.chance(0.5) { :pair(axis, block, piece) } else { :pair(axis, piece, block) }
    }

    board = Board.of(puzzle.pictures, block, []) else panic("it has all the pictures")
    expect_all_in_reach(narrow_stage, puzzle.frame, board)
  }
}

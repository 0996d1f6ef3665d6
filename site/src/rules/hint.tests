import random
import ./by_hand { dockings, can_be_finished }
import ./museum { exhibits }
import ./notation { block_of, write }
import ./samples { sample_board }
import ./surprise { Scale }

fn hint_on(number: Int, hung: Str, floor: [Str]) -> Hint? {
  puzzle = exhibits[number - 1].wall.puzzle
  board = Board.of(puzzle.pictures, notation.read(hung), floor.map(text => block_of(text)))
  Hint.of(puzzle, board else panic("the test's board is wrong"))
}

test "a solved wall has no hint" {
  expect hint_on(1, "cat | fox", []) is none and hint_on(1, "cat / fox", []) is not none
}

test "a group is docked whole if it can be, and is otherwise taken apart" {
  expect hint_on(19, "balloon | peaks", ["dunes | moon"])?.step
    == Step.carry([:dunes, :moon], :beside(:top, [:peaks]))
  expect hint_on(19, "balloon | peaks", ["moon | dunes"])?.step == Step.take_apart([:moon, :dunes])
}

test "a group that can be hung comes before one that can't, and before a single picture" {
  expect hint_on(19, "", ["moon | peaks", "balloon | dunes"])?.step
    == Step.carry([:balloon, :dunes], :empty_frame)
  expect hint_on(19, "", ["moon", "peaks", "balloon | dunes"])?.step
    == Step.carry([:balloon, :dunes], :empty_frame)
}

test "a hint moves nothing on any board but its own" {
  hint = hint_on(1, "fox", ["cat"]) else panic("it isn't solved")
  var board = Board(hint.board.pictures)
  hint.follow(edit board)
  expect board == Board(hint.board.pictures)
}

fn followed(hint: Hint) -> Board {
  var board = copy hint.board
  hint.follow(edit board)
  board
}

fn hung_count(board: Board) -> Int { board.hung?.pictures().size else 0 }

// Judges a step on the way by the board that it leaves, and by trying every dot.
fn expect_right_step(puzzle: Puzzle, hint: Hint) {
  (before, after) = (hint.board, followed(hint))
  groups = before.floor.filter(block => block is :pair(_, _, _))
  fitting = groups.filter(
    group => dockings(before.hung, group).any(docked => can_be_finished(puzzle, docked))
  )
  [moved] = before.floor.filter(block => not after.floor.has(block)) else panic("one block moves")
  if fitting.is_empty() and not groups.is_empty() {
    expect groups.has(moved) and after.hung == before.hung
    expect moved.pictures().all(picture => after.floor.has(:single(picture)))
  } else {
    expect groups.is_empty() or fitting.has(moved)
    expect dockings(before.hung, moved).any(docked => after.hung == docked)
    expect can_be_finished(puzzle, after.hung)
  }
}

// Follows the hints until there's none, and checks each step on the way if that's asked for.
fn expect_solved_by_hints(puzzle: Puzzle, start: Board, checks_steps: Bool) {
  var board = copy start, steps = 0
  while Hint.of(puzzle, board) is some(hint) {
    steps += 1
    expect steps <= 2 * puzzle.pictures.size
    if checks_steps and hint.verdict == :on_the_way { expect_right_step(puzzle, hint) }
    board = followed(hint)
  }

  expect board.hung is some(block) and puzzle.is_solved_by(block)
}

test "on every numbered wall, the steps solve it, in two for each picture at most" {
  set_time_limit(3m)
  puzzle = exhibits[each(0..exhibits.size)].wall.puzzle
  count = puzzle.pictures.size
  for seed in 0..if count < 7 { 30 } else { 4 } {
    expect_solved_by_hints(puzzle, sample_board(puzzle.pictures, u32(seed)), count < 7)
  }
}

test "they solve any surprise too" (wall_seed: u32, board_seed: u32) {
  set_time_limit(3m)
  scale = each(Scale.small, Scale.medium, Scale.large)
  puzzle = surprise.wall(scale, wall_seed).puzzle
  expect_solved_by_hints(puzzle, sample_board(puzzle.pictures, board_seed), scale != :large)
}

test "they solve every board of a wall of four pictures that has them all in the frame" {
  set_time_limit(3m)
  puzzle = exhibits[each(5, 12, 18)].wall.puzzle
  var blocks: List<Block> = [:single(puzzle.pictures[0])]
  for picture in puzzle.pictures[1..] {
    blocks = blocks.flat_map(block => dockings(block, :single(picture)))
  }

  expect blocks.size == 528
  for block in blocks {
    board = Board.of(puzzle.pictures, block, []) else panic("it has all the pictures")
    expect_solved_by_hints(puzzle, board, true)
  }
}

test "a board gets the same hint after a reload, and with its floor in any order" (seed: u32) {
  puzzle = surprise.wall(:medium, seed).puzzle
  board = sample_board(puzzle.pictures, seed)
  var rng = random.new(seed), floor = board.floor.map(block => block_of(write(block)))
  rng.shuffle(edit floor)
  alike = Board.of(puzzle.pictures, board.hung.map(block => block_of(write(block))), floor)
  (one, other) = (Hint.of(puzzle, board), Hint.of(puzzle, alike else panic("it's the same board")))
  expect one?.verdict == other?.verdict and one?.step == other?.step
}

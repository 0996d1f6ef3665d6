import ./by_hand { can_mend_by, has_mending_swap, can_be_finished }
import ./museum { exhibits }
import ./notation
import ./samples { sample_board }
import ./surprise { Scale }

fn verdict_on(number: Int, hung: Str) -> Verdict {
  Ways(exhibits[number - 1].wall.puzzle).verdict(notation.read(hung))
}

test "an empty frame is on the way, and so is any one picture" {
  expect verdict_on(24, each("", "fox", "cat")) == :on_the_way
}

test "a frame can be on the way to an answer that the wall wasn't built round" {
  expect verdict_on(23, "(cat / peaks) | (whale / (dunes | teapot))") == :on_the_way
}

test "a frame that's full but misses a demand is a dead end" {
  expect verdict_on(19, "balloon | (peaks / (moon | dunes))") == :swap(:moon, :dunes)
  expect verdict_on(13, "(cat | teapot) / (fox | whale)") == :take_down([:fox])
}

test "the fewest pictures come down" {
  expect verdict_on(23, "((((dunes | heron) / teapot) | peaks) / whale) | cat")
    == :take_down([:dunes, :heron])
  expect verdict_on(5, "balloon / dunes / lighthouse") == :take_down([:lighthouse])
}

test "it makes no difference which two parts of a row were docked first" {
  expect verdict_on(13, each("whale / ((cat | fox) | teapot)", "whale / (cat | (fox | teapot))"))
    == :on_the_way
}

fn expect_true_verdict(puzzle: Puzzle, seed: u32) {
  hung = sample_board(puzzle.pictures, seed).hung else return
  match Ways(puzzle).verdict(hung) {
    :on_the_way => expect can_be_finished(puzzle, hung)
    :swap(a, b) => {
      expect not can_be_finished(puzzle, hung) and hung.pictures().has(a) and hung.pictures().has(b)
      expect can_be_finished(puzzle, edits.swapped(hung, a, b))
    }
    :take_down(pictures) => {
      expect not can_be_finished(puzzle, hung) and not has_mending_swap(puzzle, hung)
      expect can_be_finished(puzzle, edits.without(hung, pictures))
      expect not can_mend_by(pictures.size - 1, hung.pictures(), puzzle, hung)
    }
  }
}

test "on every numbered wall, a verdict agrees with trying every dot" {
  set_time_limit(3m)
  puzzle = exhibits[each(0..exhibits.size)].wall.puzzle
  for seed in 0..if puzzle.pictures.size < 6 { 40 } else { 8 } {
    expect_true_verdict(puzzle, u32(seed))
  }
}

test "it does on small and medium surprises too" (wall_seed: u32, board_seed: u32) {
  expect_true_verdict(surprise.wall(each(Scale.small, Scale.medium), wall_seed).puzzle, board_seed)
}

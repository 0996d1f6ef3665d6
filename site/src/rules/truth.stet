// What it takes for a verdict to be true, from the rules' own words. None of this is ever run.
import ./block { Block, copies }
import ./edits { swapped, without }
import ./pictures { Picture }
import ./puzzle { Puzzle }
import ./sides { has, side_of }
import ./verdict { Verdict }

pub spec fn has_no_double(block: Block) -> Bool {
  every picture: Picture { copies(block, picture) <= 1 }
}

// Every two of the part's pictures are on the same side of each other in the whole. Docking keeps
// that true, and only taking out or swapping can change it.
pub spec fn is_kept_in(part: Block, whole: Block) -> Bool {
  every a: Picture, b: Picture {
    if has(part, a) and has(part, b) { side_of(whole, a, b) == side_of(part, a, b) }
  }
}

// Any block at all that the judge accepts.
pub spec fn is_answer(puzzle: Puzzle, block: Block) -> Bool {
  puzzle.is_solved_by(block) returns _ and puzzle.is_solved_by(block)
}

pub spec fn is_on_the_way(puzzle: Puzzle, hung: Block?) -> Bool {
  block = hung else return true
  any answer: Block { is_answer(puzzle, answer) and is_kept_in(block, answer) }
}

pub spec fn is_mended_by_swap(puzzle: Puzzle, hung: Block, a: Picture, b: Picture) -> Bool {
  a != b and has(hung, a) and has(hung, b) and is_on_the_way(puzzle, swapped(hung, a, b))
}

pub spec fn has_mending_swap(puzzle: Puzzle, hung: Block) -> Bool {
  opaque

  any a: Picture, b: Picture { is_mended_by_swap(puzzle, hung, a, b) }
}

// No part of the frame that's on the way has fewer than `count` of its pictures missing.
pub spec fn needs_to_lose(count: Int, puzzle: Puzzle, hung: Block) -> Bool {
  pictures = hung.pictures()
  every part: Block {
    if is_kept_in(part, hung) and is_on_the_way(puzzle, part) {
      count <= pictures.count(picture => not has(part, picture))
    }
  }
}

pub spec fn is_true(verdict: Verdict, puzzle: Puzzle, hung: Block?) -> Bool {
  if is_on_the_way(puzzle, hung) { return verdict == :on_the_way }
  block = hung else return false
  match verdict {
    :on_the_way => false
    :swap(a, b) => is_mended_by_swap(puzzle, block, a, b)
    :take_down(pictures) => {
      not has_mending_swap(puzzle, block)
        and is_on_the_way(puzzle, without(block, pictures))
        and needs_to_lose(pictures.size, puzzle, block)
    }
  }
}

// Whether what's in the frame can still become an answer, and if not, the least that would mend it.
import ./answers { answers }
import ./splits { splits }
import ./block { Axis, Block }
import ./edits
import ./pictures { Picture }
import ./puzzle { Puzzle }

// In a row `first` is somewhere left of `second`, and in a column it's somewhere above.
data Order { first: Picture, axis: Axis, second: Picture }

// Docking never changes the order of two pictures that are in the frame already.
fn orders(block: Block) -> List<Order> {
  :pair(axis, before, after) = block else return []
  var found = orders(before) + orders(after)
  for first in before.pictures() {
    for second in after.pictures() { found.push(Order { first, axis, second }) }
  }

  found
}

// All of a wall's answers, each as the order of every two of its pictures.
pub type Ways { answers: List<List<Order>> }

pub fn Ways.new(puzzle: Puzzle) -> Ways {
  Ways { answers: answers(puzzle).map(answer => orders(answer)) }
}

// The frame is on the way if some answer has its pictures in the same order.
pub fn Ways.lead_on_from(self, hung: Block?) -> Bool {
  wanted = hung.map(block => orders(block)) else []
  @answers.any(answer => wanted.all(order => answer.has(order)))
}

pub type Verdict = on_the_way | swap(Picture, Picture) | take_down(List<Picture>)

pub fn Ways.verdict(self, hung: Block?) -> Verdict {
  block = hung else return :on_the_way
  if @lead_on_from(hung) { return :on_the_way }
  if @mending_swap(block) is some((a, b)) { return :swap(a, b) }
  :take_down(@fewest_to_take_down(block))
}

fn Ways.mending_swap(self, hung: Block) -> (Picture, Picture)? {
  pictures = hung.pictures()
  for at, a in pictures {
    for b in pictures[at + 1..] {
      if @lead_on_from(edits.swapped(hung, a, b)) { return (a, b) }
    }
  }

  none
}

fn Ways.fewest_to_take_down(self, hung: Block) -> List<Picture> {
  var fewest = hung.pictures()
  for split in splits(hung.pictures()) {
    if split.chosen.size < fewest.size and @lead_on_from(edits.without(hung, split.chosen)) {
      fewest = split.chosen
    }
  }

  fewest
}

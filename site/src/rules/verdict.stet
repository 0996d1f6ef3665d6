// Whether what's in the frame can still become an answer, and if not, the least that would mend it.
import ./answers { answers }
import ./block { Axis, Block }
import ./edits { Side }
import ./pictures { Picture }
import ./puzzle { Puzzle }
import ./sides { has, side_of }
import ./splits { splits }
import ./truth {
  has_no_double, is_answer, is_kept_in, is_mended_by_swap, is_on_the_way, needs_to_lose,
}

// In a row `first` is somewhere left of `second`, and in a column it's somewhere above.
data Order { first: Picture, axis: Axis, second: Picture }

spec fn are_orders_of(block: Block, found: [Order]) -> Bool {
  every order: Order {
    found.has(order)
      == (side_of(block, order.first, order.second)
        == if order.axis == :row { Side.left } else { Side.top })
  }
}

fn orders(block: Block) -> List<Order> {
  claim if has_no_double(block) { are_orders_of(block, result) }

  :pair(axis, before, after) = block else return []
  orders(before) + orders(after) + orders_across(before.pictures(), axis, after.pictures())
}

fn orders_across(before: [Picture], axis: Axis, after: [Picture]) -> List<Order> {
  claim every order: Order {
    result.has(order)
      == (before.has(order.first) and order.axis == axis and after.has(order.second))
  }

  var found = List<Order>()
  for first in before {
    for second in after { found.push(Order { first, axis, second }) }
  }

  found
}

// An answer, with the order of every two of its pictures.
type Way { answer: Block, orders: List<Order> }
  claim if has_no_double(@answer) { are_orders_of(@answer, @orders) }

fn Way.new(take answer: Block) -> Way {
  claim result.answer == answer

  Way { orders: orders(answer), answer }
}

// All of a wall's answers.
pub type Ways { pub readonly puzzle: Puzzle, ways: List<Way> }
  claim every way in @ways { has_no_double(way.answer) and is_answer(@puzzle, way.answer) }
  claim every block: Block {
    if is_answer(@puzzle, block) {
      any way in @ways { way.answer == block }
    }
  }

pub fn Ways.new(puzzle: Puzzle) -> Ways {
  claim result.puzzle == puzzle

  Ways { puzzle, ways: answers(puzzle).map(answer => Way(answer)) }
}

// The frame is on the way if some answer has its pictures in the same order.
pub fn Ways.lead_on_from(self, hung: Block?) -> Bool {
  claim if hung is none or (hung is some(block) and has_no_double(block)) {
    result == is_on_the_way(@puzzle, hung)
  }

  block = hung else return true
  wanted = orders(block)
  prove every way in @ways {
    if has_no_double(block) {
      wanted.all(order => way.orders.has(order)) == is_kept_in(block, way.answer)
    }
  } by {
    orders_tell(block, wanted, way.answer, way.orders)
  }

  @ways.any(way => wanted.all(order => way.orders.has(order)))
}

proof fn orders_tell(part: Block, wanted: [Order], whole: Block, found: [Order]) {
  require are_orders_of(part, wanted) and are_orders_of(whole, found)
  claim wanted.all(order => found.has(order)) == is_kept_in(part, whole)

  prove every a: Picture, b: Picture {
    if wanted.all(order => found.has(order)) and has(part, a) and has(part, b) {
      side_of(whole, a, b) == side_of(part, a, b)
    }
  } by {
    sides.sides_are_opposite(part, a, b)
    prove every axis: Axis {
      (not wanted.has(Order { first: a, axis, second: b })
          or found.has(Order { first: a, axis, second: b }))
        and (not wanted.has(Order { first: b, axis, second: a })
          or found.has(Order { first: b, axis, second: a }))
    }
  }
}

pub type Verdict = on_the_way | swap(Picture, Picture) | take_down(List<Picture>)

pub fn Ways.verdict(self, hung: Block?) -> Verdict {
  proved require hung is none or (hung is some(block) and has_no_double(block))
  claim truth.is_true(result, @puzzle, hung)

  block = hung else return :on_the_way
  if @lead_on_from(hung) { return :on_the_way }
  if @mending_swap(block) is some((a, b)) { return :swap(a, b) }
  :take_down(@fewest_to_take_down(block))
}

fn Ways.mending_swap(self, hung: Block) -> (Picture, Picture)? {
  proved require has_no_double(hung)
  claim if result is some((a, b)) {
    is_mended_by_swap(@puzzle, hung, a, b)
  } else {
    not truth.has_mending_swap(@puzzle, hung)
  }

  pictures = hung.pictures()
  for at, a in pictures {
    invariant every done in pictures[..at], b in pictures {
      not is_mended_by_swap(@puzzle, hung, done, b)
    }

    for place, b in pictures {
      invariant every done in pictures[..place] { not is_mended_by_swap(@puzzle, hung, a, done) }

      if a != b and @lead_on_from(edits.swapped(hung, a, b)) { return (a, b) }
    }
  }

  prove every picture: Picture { pictures.has(picture) == has(hung, picture) }
  prove every a: Picture, b: Picture { not is_mended_by_swap(@puzzle, hung, a, b) }
  none
}

fn Ways.fewest_to_take_down(self, hung: Block) -> List<Picture> {
  proved require has_no_double(hung)
  claim is_on_the_way(@puzzle, edits.without(hung, result))
  claim needs_to_lose(result.size, @puzzle, hung)

  pictures = hung.pictures()
  var fewest = pictures
  choices = splits(pictures)
  for at, split in choices {
    invariant every done in choices[..at], part: Block {
      if is_kept_in(part, hung) and is_on_the_way(@puzzle, part) and done.chooses(part, pictures) {
        fewest.size <= done.rest.size
      }
    }

    if split.rest.size < fewest.size and @lead_on_without(hung, split.rest) { fewest = split.rest }
  }

  prove every part: Block {
    if is_kept_in(part, hung) and is_on_the_way(@puzzle, part) {
      fewest.size <= pictures.count(picture => not has(part, picture))
    }
  }

  fewest
}

fn Ways.lead_on_without(self, hung: Block, down: [Picture]) -> Bool {
  proved require has_no_double(hung)
  claim result == is_on_the_way(@puzzle, edits.without(hung, down))

  // If a frame is on the way, so is any part of it.
  claim every part: Block {
    spec has_the_rest = every picture: Picture {
      not has(hung, picture) or down.has(picture) or has(part, picture)
    }

    if is_kept_in(part, hung) and is_on_the_way(@puzzle, part) and has_the_rest { result }
  }

  left = edits.without(hung, down)
  prove every part: Block {
    if left is some(block)
        and is_kept_in(part, hung)
        and (every picture: Picture { not has(block, picture) or has(part, picture) }) {
      is_kept_in(block, part)
    }
  }

  @lead_on_from(left)
}

// Walls that are made from a seed. Pictures are docked at random until they make a handsome block,
// and the frame and the demands are taken from that.
import random { Rng }
import ./block { Block }
import ./layout { Layout, lay_out }
import ./pictures { Picture }
import ./puzzle { Demand, is_met }
import ./wall { Wall }

pub table Scale | picture_count: Int | has_largest: Bool | has_touching: Bool {
  small         | 4                  | false             | false
  medium        | 5                  | false             | true
  large         | 6                  | true              | true
}

// A frame such as 31:24 would be arithmetic, and no fun.
const max_frame_term = 12

// How many reorderings of the answer a touching pair is tried against.
const reorderings = 12

pub fn wall(scale: Scale, seed: Int) -> Wall {
  var rng = random.new(seed)
  loop {
    if try_wall(scale, edit rng) is some(found) { return found }
  }
}

fn try_wall(scale: Scale, edit rng: Rng) -> Wall? {
  pictures = rng.sample(Picture.all, scale.picture_count)
  answer = dock_at_random(pictures, edit rng)
  layout = lay_out(answer)
  if not is_handsome(layout) { return none }

  var demands = List<Demand>(), others = answer.pictures()
  if scale.has_largest {
    largest = try pictures.first_where(picture => is_met(:largest(picture), layout))
    demands.push(:largest(largest))
    others.retain(picture => picture != largest)
  }

  if scale.has_touching { demands.push(try unlikely_touch(answer, others, edit rng)) }
  Wall.around(answer, demands)
}

pub fn dock_at_random(pictures: [Picture], edit rng: Rng) -> Block {
  if pictures is [only] { return :single(only) }
  cut = rng.between(1, pictures.size - 1)
  first = dock_at_random(pictures[..cut], edit rng)
  second = dock_at_random(pictures[cut..], edit rng)
  :pair(if rng.chance(0.5) { :row } else { :column }, first, second)
}

// The frame is simple, and from 3:4 to 2:1. No picture has under a quarter of an equal share of it.
fn is_handsome(layout: Layout) -> Bool {
  frame = layout.shape()
  max(frame.width, frame.height) <= max_frame_term
    and 3 * frame.height <= 4 * frame.width <= 8 * frame.height
    and layout.tiles.all(
      tile => 4 * layout.tiles.size * tile.area() >= layout.width * layout.height
    )
}

// Two pictures that touch in the answer, but seldom do when its parts are put in another order.
fn unlikely_touch(answer: Block, pictures: [Picture], edit rng: Rng) -> Demand? {
  layout = lay_out(answer)
  others = List.filled_by(reorderings, _ => lay_out(reordered(answer, edit rng)))
  var best: Demand? = none, fewest = reorderings / 2 + 1
  for at, a in pictures {
    for b in pictures[at + 1..] {
      // The two are named in the collection's order, which says nothing about the answer.
      demand: Demand = if Int(a) < Int(b) { :touching(a, b) } else { :touching(b, a) }
      times = others.count(other => is_met(demand, other))
      if is_met(demand, layout) and times < fewest { (best, fewest) = (demand, times) }
    }
  }

  best
}

fn reordered(block: Block, edit rng: Rng) -> Block {
  :pair(axis, first, second) = block else return block
  a = reordered(first, edit rng)
  b = reordered(second, edit rng)
  if rng.chance(0.5) { :pair(axis, a, b) } else { :pair(axis, b, a) }
}

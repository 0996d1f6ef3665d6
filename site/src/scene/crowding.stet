// Finds room for a dot or a handle whose own place is taken.
import ./geometry { Point }

const most_steps = 60

// What marks an edge is easiest to understand while it's on that edge. So it slides along it by
// steps, and a step across counts as `across_cost` of those.
pub data Sliding { is_upright: Bool, step: F64, across_cost: Int }

// Gives `from` if there's no room anywhere near, since it's better to be in the way than missing.
pub fn nearest_free(from: Point, sliding: Sliding, is_free: fn(Point) -> Bool) -> Point {
  for cost in 0..=most_steps {
    for steps_across in 0..=cost / sliding.across_cost {
      along = F64(cost - steps_across * sliding.across_cost) * sliding.step
      across = F64(steps_across) * sliding.step
      (dx, dy) = if sliding.is_upright { (across, along) } else { (along, across) }
      for (x, y) in [(dx, dy), (-dx, -dy), (dx, -dy), (-dx, dy)] {
        if is_free(from.moved(x, y)) { return from.moved(x, y) }
      }
    }
  }

  from
}

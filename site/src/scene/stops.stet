// Finds where a rectangle comes to rest as it slides about among obstacles. One that's clear
// anywhere can slide until it meets an edge or an obstacle, so only these stops need be tried.
import ./geometry { Area, Point }

// What rests against an obstacle leaves this much, or rounding could make the two overlap.
pub const sliver = 0.01

pub type Heading = left_and_down | any_way

// A rectangle of this size, whose middle can be anywhere between two opposite corners.
pub data Slider { width: F64, height: F64, corner: Point, opposite: Point, heading: Heading }

// They come a row at a time, beginning with `corner`. With no obstacles they're the four corners.
pub fn Slider.stops(self, obstacles: [Area]) -> List<Point> {
  var xs: List<F64> = [@corner.x, @opposite.x], ys: List<F64> = [@corner.y, @opposite.y]
  for obstacle in obstacles {
    (left, right) = either_side(obstacle.x, obstacle.right(), @width)
    (above, below) = either_side(obstacle.y, obstacle.bottom(), @height)
    if @heading == :any_way { xs.push(left) }
    xs.push(right)
    ys.push(above)
    if @heading == :any_way { ys.push(below) }
  }

  xs.retain(x => is_between(x, @corner.x, @opposite.x))
  ys.retain(y => is_between(y, @corner.y, @opposite.y))
  ys.flat_map(y => xs.map(x => Point { x, y }))
}

// The middles of something of this size, when it's just before `start` and just after `end`.
fn either_side(start: F64, end: F64, size: F64) -> (F64, F64) {
  (start - size / 2.0 - sliver, end + size / 2.0 + sliver)
}

fn is_between(value: F64, a: F64, b: F64) -> Bool { min(a, b) <= value <= max(a, b) }

// The stops of `moving` as it slides any way in `room`, the nearest first.
pub fn nearest_stops(moving: Area, room: Area, obstacles: [Area]) -> List<Point> {
  (width, height) = (moving.width, moving.height)
  corner = Point { x: room.x + width / 2.0, y: room.y + height / 2.0 }
  opposite = Point { x: room.right() - width / 2.0, y: room.bottom() - height / 2.0 }
  if corner.x > opposite.x or corner.y > opposite.y { return [] }
  slider = Slider { width, height, corner, opposite, heading: :any_way }
  slider.stops(obstacles).sorted_by(place => place.distance(moving.center()))
}

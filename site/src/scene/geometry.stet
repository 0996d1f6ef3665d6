// Points and rectangles for drawing. These are floats, so no rule may depend on them.
import ../rules/ratio { Ratio }

pub data Point { x: F64, y: F64 }

pub const origin = Point { x: 0.0, y: 0.0 }

pub fn Point.distance(self, other: Point) -> F64 { (@x - other.x).hypot(@y - other.y) }

pub fn Point.moved(self, dx: F64, dy: F64) -> Point { Point { x: @x + dx, y: @y + dy } }

pub data Area { x: F64, y: F64, width: F64, height: F64 }

pub fn Area.right(self) -> F64 { @x + @width }
pub fn Area.bottom(self) -> F64 { @y + @height }
pub fn Area.shorter_side(self) -> F64 { min(@width, @height) }
pub fn Area.center(self) -> Point { Point { x: @x + @width / 2.0, y: @y + @height / 2.0 } }

pub fn Area.contains(self, point: Point) -> Bool {
  @x <= point.x <= @right() and @y <= point.y <= @bottom()
}

// It's zero for a point inside.
pub fn Area.distance(self, point: Point) -> F64 {
  point.distance(Point { x: point.x.clamp(@x, @right()), y: point.y.clamp(@y, @bottom()) })
}

// How much of the two overlaps.
pub fn Area.shared_with(self, other: Area) -> F64 {
  across = min(@right(), other.right()) - max(@x, other.x)
  down = min(@bottom(), other.bottom()) - max(@y, other.y)
  max(across, 0.0) * max(down, 0.0)
}

pub fn Area.grown(self, margin: F64) -> Area {
  Area {
    x: @x - margin,
    y: @y - margin,
    width: @width + 2.0 * margin,
    height: @height + 2.0 * margin,
  }
}

pub fn Area.union(self, other: Area) -> Area {
  (x, y) = (min(@x, other.x), min(@y, other.y))
  Area { x, y, width: max(@right(), other.right()) - x, height: max(@bottom(), other.bottom()) - y }
}

// The largest rectangle of this shape that fits, in the middle.
pub fn Area.fitted(self, shape: Ratio) -> Area {
  height = min(@height, @width / shape.to_float())
  around(@center(), height * shape.to_float(), height)
}

pub fn around(center: Point, width: F64, height: F64) -> Area {
  Area { x: center.x - width / 2.0, y: center.y - height / 2.0, width, height }
}

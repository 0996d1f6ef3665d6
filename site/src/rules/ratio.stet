// Proportions as exact fractions. No rule of the puzzle is ever decided by a float.

pub type Length = Int where it > 0

// The proportions of a rectangle, in lowest terms.
pub type Ratio { pub readonly width: Length, pub readonly height: Length }

pub fn Ratio.new(width: Length, height: Length) -> Ratio {
  claim result.width * height == result.height * width

  divisor = width.gcd(height)
  Ratio { width: width / divisor, height: height / divisor }
}

pub fn Ratio.text(self) -> Text { "{@width}:{@height}" }

// The width for a height of one. It's rounded, so it's only for drawing.
pub fn Ratio.to_float(self) -> F64 { F64(@width) / F64(@height) }

expect Ratio(6, 4).text() == "3:2"
expect Ratio(7, 7) == Ratio(1, 1)
expect Ratio(1_000_000_001, 1_000_000_000) != Ratio(1, 1)

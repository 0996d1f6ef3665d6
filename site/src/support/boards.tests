// Frames that are hard to draw and to hit.
import ../state/saved { SavedWall }

// On wall 20. On a phone the Sailboat is too small to hit, and has a seam on two sides.
pub const long_row = SavedWall { hung: "(heron / boat) | fish | train | whale" }

// On wall 24. The pictures shrink as it winds inward, and on a phone four of them have tags.
pub const spiral = SavedWall {
  hung: "dunes | (lighthouse / (whale | (cat / (peaks | (fox / lemons)))))",
}

// The test runs once with each, and is given its wall's key too.
pub fn each_crowded_wall() -> (Text, SavedWall) { each(("20", long_row), ("24", spiral)) }

// The walls that were left half done, and that the catalog has no other entry for.
import ../rules/puzzle { Puzzle }
import ../rules/wall_id { WallId }
import ./saved { SavedWall }

pub fn unfinished(walls: Map<Text, SavedWall>, today: WallId) -> List<WallId> {
  claim every id: WallId {
    result.count_of(id) == if belongs(id, walls, today) { 1 } else { 0 }
  }

  claim every at in 1..result.size { is_in_order(result[at - 1], result[at]) }

  // Nobody is sent back to a wall that they've solved.
  claim every id in result {
    walls.get(id.key()) is some(saved) and saved.solved_with(id.wall().puzzle) is none
  }

  var found = List<WallId>()
  for key, saved in walls {
    invariant every id: WallId {
      found.count_of(id)
        == if belongs(id, walls, today) and not _rest.has(id.key()) { 1 } else { 0 }
    }

    id = WallId.parse(key) else continue

    // "small-07" reads as a wall, but that wall would open with what's under "small-7".
    if id.key() != key or id is :numbered(_) or id == today { continue }
    if is_unfinished(saved, id.wall().puzzle) { found.push(id) }
  }

  found.sorted_by(id => rank(id))
}

// A wall that would open as solved is finished, even if the record of its solution was damaged.
fn is_unfinished(saved: SavedWall, puzzle: Puzzle) -> Bool {
  board = saved.board(puzzle)
  board.is_begun() and not board.solves(puzzle) and saved.solved_with(puzzle) is none
}

table rank(id: WallId) -> (Int, Int) {
  :numbered(number)      => (0, number)
  :daily(date)           => (1, -date.day_number())
  :surprise(scale, seed) => (2 + Int(scale), seed)
}

spec fn belongs(id: WallId, walls: Map<Text, SavedWall>, today: WallId) -> Bool {
  id is not :numbered(_)
    and id != today
    and WallId.parse(id.key()) == id
    and walls.get(id.key()) is some(saved)
    and is_unfinished(saved, id.wall().puzzle)
}

spec fn is_in_order(first: WallId, next: WallId) -> Bool {
  match (first, next) {
    (:daily(later), :daily(earlier)) => later.day_number() >= earlier.day_number()
    (:daily(_), :surprise(_, _)) => true
    (:surprise(scale, seed), :surprise(next_scale, next_seed)) => {
      scale.picture_count < next_scale.picture_count or (scale == next_scale and seed <= next_seed)
    }
    else => false
  }
}

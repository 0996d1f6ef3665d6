// The player's progress on every wall, as one tab knows it. That includes what the tab hasn't been
// able to save, so another tab's save is merged with it and never just replaces it.
import ../rules/board { Board }
import ../rules/puzzle { Puzzle }
import ../rules/wall_id { WallId }
import ./saved { SavedWall }

pub type Progress {
  pub readonly walls: Map<Text, SavedWall>,
  // What the storage held when this tab last read or wrote it.
  stored: Map<Text, SavedWall>,
}

pub fn Progress.new(stored: Map<Text, SavedWall>) -> Progress { Progress { walls: stored, stored } }

pub fn Progress.keep(edit self, key: Str, board: Board, puzzle: Puzzle) {
  @walls.get_or_insert(key, SavedWall {}).keep(board, puzzle)
}

pub fn Progress.mark_saved(edit self) { @stored = @walls }

// Takes in what the storage now holds.
pub fn Progress.merge(edit self, found: Map<Text, SavedWall>) {
  // A wall that was solved in either tab stays solved.
  claim every key: Text {
    if is_solved(old @walls, key) or is_solved(found, key) { is_solved(@walls, key) }
  }

  // Neither tab's board is wiped out on a wall that the other hasn't touched.
  claim every key, theirs in found {
    if (old @walls).get(key) == (old @stored).get(key) { has_board(@walls, key, theirs) }
  }

  claim every key, ours in old @walls {
    if WallId.parse(key) is not none and found.get(key) == (old @stored).get(key) {
      has_board(@walls, key, ours)
    }
  }

  var walls = found
  for key, ours in @walls {
    walls[key] = merged(key, @stored.get(key) else SavedWall {}, ours, found.get(key) else ours)
  }

  @walls = walls
  @stored = found
}

// The save has been erased, which no tab does, so the player wants it gone.
pub fn Progress.forget_saved(edit self) {
  stored = replace(edit @stored, Map())
  @walls.retain((key, wall) => stored.get(key) != wall)
}

// The board is theirs if they've moved its pictures, and the solution if they've found another.
fn merged(key: Str, before: SavedWall, ours: SavedWall, theirs: SavedWall) -> SavedWall {
  if theirs == ours { return ours }
  id = WallId.parse(key) else return theirs
  puzzle = id.wall().puzzle
  has_moved = not theirs.board(puzzle).looks_like(before.board(puzzle))
  keeps_board = not is_same_board(ours, before) and not has_moved
  has_solved = theirs.solution != before.solution and theirs.solved_with(puzzle) is not none
  keeps_solution = ours.solved_with(puzzle) is not none and not has_solved
  SavedWall {
    ..if keeps_board { ours } else { theirs },
    solution: if keeps_solution { ours.solution } else { theirs.solution },
  }
}

fn is_same_board(a: SavedWall, b: SavedWall) -> Bool { a.hung == b.hung and a.floor == b.floor }

spec fn is_solved(walls: Map<Text, SavedWall>, key: Text) -> Bool {
  WallId.parse(key) is some(id)
    and walls.get(key) is some(saved)
    and saved.solved_with(id.wall().puzzle) is not none
}

spec fn has_board(walls: Map<Text, SavedWall>, key: Text, other: SavedWall) -> Bool {
  walls.get(key) is some(saved) and saved.hung == other.hung and saved.floor == other.floor
}

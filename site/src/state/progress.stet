// The player's progress on every wall, as one tab knows it. That includes what the tab hasn't been
// able to save, so another tab's save is merged with it and never just replaces it.
import ../rules/board { Board }
import ../rules/puzzle { Puzzle }
import ../rules/wall_id { WallId }
import ./saved { SavedWall, read_walls }

// What the storage held when this tab last read or wrote it. If that text couldn't be read, the
// walls are the last that could.
data Stored { text: Text?, walls: Map<Text, SavedWall> }

pub type Progress { pub readonly walls: Map<Text, SavedWall>, stored: Stored }

pub fn Progress.new(text: Text?, walls: Map<Text, SavedWall>) -> Progress {
  Progress { walls, stored: Stored { text, walls } }
}

pub fn Progress.keep(edit self, key: Str, board: Board, puzzle: Puzzle) {
  @walls.get_or_insert(key, SavedWall {}).keep(board, puzzle)
}

// All of the walls have been saved, as this text.
pub fn Progress.mark_saved(edit self, text: Text?) { @stored = Stored { text, walls: @walls } }

// Takes in the text that the storage now holds, and gives whether it's new. A long save is slow to
// read, so it's only read then.
pub fn Progress.take_in(edit self, text: Text?) -> Bool {
  if text == @stored.text { return false }
  if text is none {
    @forget_saved()
    @stored = Stored { text, walls: Map() }
  } else if text is some(json) and read_walls(json) is some(found) {
    @merge(found)
    @stored = Stored { text, walls: found }
  } else {
    @stored.text = text
  }

  true
}

fn Progress.merge(edit self, found: Map<Text, SavedWall>) {
  // A wall that was solved in either tab stays solved.
  claim every key: Text {
    if is_solved(old @walls, key) or is_solved(found, key) { is_solved(@walls, key) }
  }

  // Neither tab's board is wiped out on a wall that the other hasn't touched.
  claim every key, theirs in found {
    if (old @walls).get(key) == (old @stored.walls).get(key) { has_board(@walls, key, theirs) }
  }

  claim every key, ours in old @walls {
    if WallId.parse(key) is not none and found.get(key) == (old @stored.walls).get(key) {
      has_board(@walls, key, ours)
    }
  }

  var walls = found
  for key, ours in @walls {
    before = @stored.walls.get(key) else SavedWall {}
    walls[key] = merged(key, before, ours, found.get(key) else ours)
  }

  @walls = walls
}

// The save has been erased, which no tab does, so the player wants it gone.
fn Progress.forget_saved(edit self) { @walls.retain((key, wall) => @stored.walls.get(key) != wall) }

// Joins what this tab has of a wall with what another has saved. Both began from `before`.
fn merged(key: Str, before: SavedWall, ours: SavedWall, theirs: SavedWall) -> SavedWall {
  if theirs == ours { return ours }
  id = WallId.parse(key) else return theirs
  puzzle = id.wall().puzzle
  SavedWall {
    ..with_winning_board(before, ours, theirs, puzzle),
    solution: winning_solution(before, ours, theirs, puzzle),
  }
}

fn with_winning_board(
  before: SavedWall,
  ours: SavedWall,
  theirs: SavedWall,
  puzzle: Puzzle,
) -> SavedWall {
  // If this tab has written nothing here, it has nothing to lose, and takes their text as it is.
  if ours.hung == before.hung and ours.floor == before.floor { return theirs }

  // Otherwise it gives way only to a real move. Their text can't tell that, since putting a piece
  // back where it was saves too, and may spell the same board in another way.
  if theirs.board(puzzle).looks_like(before.board(puzzle)) { ours } else { theirs }
}

// A solution that they've found since is the latest. Otherwise ours stays, if it counts.
fn winning_solution(before: SavedWall, ours: SavedWall, theirs: SavedWall, puzzle: Puzzle) -> Text {
  if theirs.solution != before.solution and theirs.solved_with(puzzle) is not none {
    return theirs.solution
  }

  if ours.solved_with(puzzle) is not none { ours.solution } else { theirs.solution }
}

spec fn is_solved(walls: Map<Text, SavedWall>, key: Text) -> Bool {
  WallId.parse(key) is some(id)
    and walls.get(key) is some(saved)
    and saved.solved_with(id.wall().puzzle) is not none
}

spec fn has_board(walls: Map<Text, SavedWall>, key: Text, other: SavedWall) -> Bool {
  walls.get(key) is some(saved) and saved.hung == other.hung and saved.floor == other.floor
}

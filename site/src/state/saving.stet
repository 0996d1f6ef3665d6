// The player's progress on every wall, and the browser's storage that keeps it. Other tabs save
// there too.
import storage
import ../rules/block { Block }
import ../rules/board { Board }
import ../rules/museum { exhibits }
import ../rules/puzzle { Puzzle }
import ../rules/wall_id { WallId }
import ./progress { Progress }
import ./saved { SavedWall, read_walls }
import ./sound
import ./unfinished { unfinished }

const storage_key = "walls"

// Once a save has failed, a slot stops reading the storage, and its `change` can fail for good. So
// this one is only written to, with `set`, and `progress` takes in what other tabs have saved.
live slot = storage.slot(storage_key, Map<Text, SavedWall>(), from_text: read_walls)
var progress = Progress(stored_text(), @slot.value)

fn stored_text() -> Text? { Storage.get(:local, storage_key) }

// Tells its owner when another tab may have saved.
pub helper watch(on.save) {
  live other_tabs = storage.watch(storage_key, on.outside_change: on.save())
}

// Takes in what other tabs have saved, and gives whether there was anything new.
pub fn read_again() -> ignorable Bool { @progress.take_in(stored_text()) }

// Saves a wall's board, and all that couldn't be saved before.
pub fn keep(id: WallId, board: Board, puzzle: Puzzle) {
  // The slot replaces all that's stored, which mustn't cost another tab its work.
  read_again()
  @progress.keep(id.key(), board, puzzle)
  @slot.set(@progress.walls)
  sound.retry_saving()
  if not @slot.has_failed { @progress.mark_saved(stored_text()) }
}

fn saved_wall(id: WallId) -> SavedWall { @progress.walls.get(id.key()) else SavedWall {} }

// A wall's board as it was left.
pub fn board_of(id: WallId, puzzle: Puzzle) -> Board { saved_wall(id).board(puzzle) }

// How the player last solved a wall, if they have.
pub fn solution(id: WallId) -> Block? { saved_wall(id).solved_with(id.wall().puzzle) }

pub fn first_unsolved() -> WallId? {
  for number in 1..=exhibits.size {
    if solution(:numbered(number)) is none { return WallId.numbered(number) }
  }

  none
}

pub fn unfinished_walls(today: WallId) -> List<WallId> { unfinished(@progress.walls, today) }

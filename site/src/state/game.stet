// The wall that's being played, and the player's progress on every wall.
import router
import storage
import extra/undo
import ../rules/block { Block }
import ../rules/board { Board, Destination }
import ../rules/hint { Hint }
import ../rules/museum { exhibits }
import ../rules/pictures { Picture }
import ../rules/wall_id { WallId }
import ./progress { Progress }
import ./saved { SavedWall, read_walls }
import ./sound
import ./unfinished { unfinished }

const storage_key = "walls"

// Once a save has failed, a slot stops reading the storage, and its `change` can fail for good. So
// this one is only written to, with `set`, and `progress` takes in what other tabs have saved.
live slot = storage.slot(storage_key, Map<Text, SavedWall>(), from_text: read_walls)
live other_tabs = storage.watch(storage_key, on.outside_change: read_again())
var progress = Progress(@slot.value)

// A long save is slow to read, so it's only read when its text has changed.
var stored_text = Storage.get(:local, storage_key)

live wanted = WallId.parse(router.query("wall") else "")

pub var id = @wanted else first_unsolved() else WallId.numbered(1)
pub var wall = @id.wall()
pub var board = saved_wall(@id).board(@wall.puzzle)
var history = undo.History<Board>.new()

pub live is_solved = @board.solves(@wall.puzzle)
pub live is_untouched = not @board.is_begun()
pub live can_undo = @history.can_undo()
pub live can_redo = @history.can_redo()

// The address always names the wall, so that a reload, a link and Back all come to the same one.
task follow_address {
  restart on @wanted

  match @wanted {
    none => router.replace("?wall={@id.key()}")
    some(chosen) => if chosen != @id { open(chosen) }
  }
}

fn open(chosen: WallId) {
  @id = chosen
  @wall = chosen.wall()
  @board = saved_wall(chosen).board(@wall.puzzle)
  @history.clear()
}

// Catches up with other tabs. A tab can miss their saves, so this isn't only for when it hears one.
pub fn read_again() {
  text = Storage.get(:local, storage_key)
  if text == @stored_text { return }
  @stored_text = text
  match text {
    none => @progress.forget_saved()
    some(json) => if read_walls(json) is some(found) { @progress.merge(found) }
  }

  // If one has moved this wall's pictures, Undo mustn't erase that.
  if not saved_wall(@id).board(@wall.puzzle).looks_like(@board) { open(@id) }
}

// Ask this before changing anything. It gives false if catching up has moved the pictures, since
// the player chose their step by what they saw.
pub fn was_up_to_date() -> Bool {
  shown = @board
  read_again()
  @board == shown
}

fn saved_wall(wall_id: WallId) -> SavedWall { @progress.walls.get(wall_id.key()) else SavedWall {} }

// How the player last solved a wall, if they have.
pub fn solution(wall_id: WallId) -> Block? {
  saved_wall(wall_id).solved_with(wall_id.wall().puzzle)
}

pub fn first_unsolved() -> WallId? {
  for number in 1..=exhibits.size {
    if solution(:numbered(number)) is none { return WallId.numbered(number) }
  }

  none
}

pub fn unfinished_walls(today: WallId) -> List<WallId> { unfinished(@progress.walls, today) }

pub fn carry(group: [Picture], destination: Destination) {
  change(it => it.carry(group, destination))
}

pub fn separate(group: [Picture]) { change(it => it.separate(group)) }

pub fn follow(hint: Hint) { change(it => hint.follow(edit it)) }

pub fn start_over() { change(it => it = Board(it.pictures)) }

fn change(make_change: fn(edit Board)) {
  if not was_up_to_date() { return }
  var changed = @board
  make_change(edit changed)
  if not changed.looks_like(@board) { @history.record(replace(edit @board, changed)) }
  save()
}

pub fn undo_move() {
  if was_up_to_date() and @history.undo(edit @board) { save() }
}

pub fn redo_move() {
  if was_up_to_date() and @history.redo(edit @board) { save() }
}

// This replaces all that's stored, so it has to follow `was_up_to_date`.
fn save() {
  @progress.keep(@id.key(), @board, @wall.puzzle)
  @slot.set(@progress.walls)
  sound.retry_saving()
  if @slot.has_failed { return }
  @progress.mark_saved()
  @stored_text = Storage.get(:local, storage_key)
}

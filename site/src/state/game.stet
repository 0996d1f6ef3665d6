// The wall that's being played, and the player's progress on every wall.
import router
import storage
import extra/undo
import ../rules/block { Block }
import ../rules/board { Board, Destination }
import ../rules/hint { Hint }
import ../rules/museum { exhibits }
import ../rules/pictures { Picture }
import ../rules/wall_id { WallId }
import ./saved { SavedWall, read_walls }
import ./unfinished { unfinished }

live progress = storage.slot(
  "walls",
  Map<Text, SavedWall>(),
  from_text: read_walls,
  on.outside_change: catch_up(),
)

live wanted = WallId.parse(router.query("wall") else "")

pub var id = @wanted else first_unsolved() else WallId.numbered(1)
pub var wall = @id.wall()
pub var board = saved_wall(@id).board(@wall.puzzle)
var history = undo.History<Board>.new()

pub live is_solved = @board.hung is some(block) and @wall.puzzle.is_solved_by(block)
pub live is_untouched = not @board.is_begun()
pub live can_undo = @history.can_undo()
pub live can_redo = @history.can_redo()

// The address always names the wall, so that a reload, a link and Back all come to the same one.
task follow_address {
  restart on @wanted

  match @wanted {
    none => router.replace("?wall={@id.key()}")
    some(chosen) => if chosen != @id { open(chosen) }
  }
}

fn open(chosen: WallId) {
  @id = chosen
  @wall = chosen.wall()
  @board = saved_wall(chosen).board(@wall.puzzle)
  @history.clear()
}

// Another tab has saved something. If it moved this wall's pictures, Undo mustn't erase that.
fn catch_up() {
  var here = saved_wall(@id)
  here.keep(@board, @wall.puzzle)
  if here != saved_wall(@id) { open(@id) }
}

// A tab can miss another's save, and this catches up with it.
pub fn read_again() { @progress.read_again() }

// Ask this before changing anything. It gives false if catching up has moved the pictures, since
// the player chose their step by what they saw.
pub fn was_up_to_date() -> Bool {
  shown = @board
  read_again()
  @board == shown
}

fn saved_wall(wall_id: WallId) -> SavedWall { @progress.value.get(wall_id.key()) else SavedWall {} }

// How the player last solved a wall, if they have.
pub fn solution(wall_id: WallId) -> Block? {
  saved_wall(wall_id).solved_with(wall_id.wall().puzzle)
}

pub fn first_unsolved() -> WallId? {
  for number in 1..=exhibits.size {
    if solution(:numbered(number)) is none { return WallId.numbered(number) }
  }

  none
}

pub fn unfinished_walls(today: WallId) -> List<WallId> { unfinished(@progress.value, today) }

pub fn carry(group: [Picture], destination: Destination) {
  change(it => it.carry(group, destination))
}

pub fn separate(group: [Picture]) { change(it => it.separate(group)) }

pub fn follow(hint: Hint) { change(it => hint.follow(edit it)) }

pub fn start_over() { change(it => it = Board(it.pictures)) }

fn change(make_change: fn(edit Board)) {
  if not was_up_to_date() { return }
  var changed = @board
  make_change(edit changed)
  if not changed.looks_like(@board) { @history.record(replace(edit @board, changed)) }
  save()
}

pub fn undo_move() {
  if was_up_to_date() and @history.undo(edit @board) { save() }
}

pub fn redo_move() {
  if was_up_to_date() and @history.redo(edit @board) { save() }
}

fn save() {
  (key, current, puzzle) = (@id.key(), @board, @wall.puzzle)
  @progress.change(walls => walls.get_or_insert(key, SavedWall {}).keep(current, puzzle))
}

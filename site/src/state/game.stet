// The wall that's being played: its board, the moves on it, and Undo and Redo.
import router
import extra/undo
import ../rules/board { Board, Destination }
import ../rules/hint { Hint }
import ../rules/pictures { Picture }
import ../rules/wall_id { WallId }
import ./saving

live wanted = WallId.parse(router.query("wall") else "")

pub var id = @wanted else saving.first_unsolved() else WallId.numbered(1)
pub var wall = @id.wall()
pub var board = saving.board_of(@id, @wall.puzzle)
var history = undo.History<Board>.new()

live other_tabs = saving.watch(on.save: catch_up())

pub live is_solved = @board.solves(@wall.puzzle)
pub live is_untouched = not @board.is_begun()
pub live can_undo = @history.can_undo()
pub live can_redo = @history.can_redo()

// The address always names the wall, so that a reload, a link and Back all come to the same one.
task follow_address {
  restart on @wanted

  match @wanted {
    none => router.replace("?wall={@id.key()}")
    some(chosen) => if chosen != @id { open(chosen) }
  }
}

fn open(chosen: WallId) {
  @id = chosen
  @wall = chosen.wall()
  @board = saving.board_of(chosen, @wall.puzzle)
  @history.clear()
}

pub type CaughtUp = board_kept | board_replaced

// Takes in other tabs' saves. A tab can miss one, so this isn't only for when it hears of it.
pub fn catch_up() -> ignorable CaughtUp {
  if not saving.read_again() or saving.board_of(@id, @wall.puzzle).looks_like(@board) {
    return :board_kept
  }

  // The wall is opened afresh, or Undo would erase the other tab's move.
  open(@id)
  :board_replaced
}

// Makes a move, an Undo or a Redo, where `step` gives whether there's anything to save. The player
// chose it by what they saw, so it's dropped if another tab has moved the pictures.
fn take_step(step: fn() -> Bool) {
  if catch_up() == :board_replaced { return }
  if step() { saving.keep(@id, @board, @wall.puzzle) }
}

// A move that changes nothing leaves nothing to undo, but it still saves what's waiting.
fn make_move(change: fn(edit Board)) {
  take_step(() => {
    var changed = @board
    change(edit changed)
    if not changed.looks_like(@board) { @history.record(replace(edit @board, changed)) }
    true
  })
}

pub fn carry(group: [Picture], destination: Destination) {
  make_move(it => it.carry(group, destination))
}

pub fn separate(group: [Picture]) { make_move(it => it.separate(group)) }

pub fn follow(hint: Hint) { make_move(it => hint.follow(edit it)) }

pub fn start_over() { make_move(it => it = Board(it.pictures)) }

pub fn undo_move() { take_step(() => @history.undo(edit @board)) }

pub fn redo_move() { take_step(() => @history.redo(edit @board)) }

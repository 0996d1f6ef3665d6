// The keyboard's shortcuts.
import widgets/shortcuts { Command }
import ../rules/edits { Side }
import ./drag
import ./game
import ./hand
import ./hints

pub type Action = aim(Side) | cancel | put_down | take_apart | undo | redo | hint

const while_holding: List<Command<Action>> = [
  Command { id: :aim(:left), label: "Aim left", keys: "left" },
  Command { id: :aim(:right), label: "Aim right", keys: "right" },
  Command { id: :aim(:top), label: "Aim up", keys: "up" },
  Command { id: :aim(:bottom), label: "Aim down", keys: "down" },
  Command { id: :cancel, label: "Put it back", keys: "escape" },
  Command { id: :put_down, label: "Put it on the floor", keys: "d" },
  Command { id: :take_apart, label: "Take a group apart", keys: "a" },
]

const at_any_time: List<Command<Action>> = [
  Command { id: :undo, label: "Undo", keys: "mod+z" },
  Command { id: :redo, label: "Redo", keys: "mod+shift+z" },
  Command { id: :hint, label: "Take a hint", keys: "h" },
]

pub const all = while_holding + at_any_time

var listener = shortcuts.Listener()

pub fn press(key: KeyEvent) {
  commands = if hand.is_holding { all } else { at_any_time }
  chosen = @listener.press(key, commands) else return
  match chosen {
    :aim(side) => hand.aim_toward(side)
    :cancel => drag.cancel()
    :put_down => hand.put_down()
    :take_apart => hand.take_apart()
    :undo => game.undo_move()
    :redo => game.redo_move()
    :hint => if not key.repeat { hints.ask() }
  }
}

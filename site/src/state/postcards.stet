// Saving a finished wall as a postcard. This only reads the game.
import ../rules/postcard { cells_for }
import ./game
import ./painter { Painter }

pub var has_failed = false

// The player may move on while it's being painted, so the game is read before the wait.
pub action save() {
  overlap if running

  claim never uses Storage
  claim Files.download.calls.size <= 1
  claim before Files.download(_) { Painter.paint returned :png(_) }

  block = game.board.hung else return
  name = "wall-{game.id.key()}.png"
  @has_failed = false
  match await Painter.paint(cells_for(block)) {
    :png(bytes) => Files.download(Files.from_bytes(name, "image/png", bytes))
    else => @has_failed = true
  }
}

task forget_failure_when_the_board_changes {
  restart on game.id, game.board

  @has_failed = false
}

// The hint that's showing. Nothing here is saved.
import ../rules/hint { Hint }
import ../scene/marks { destination_for }
import ./game
import ./hand

var given: Hint? = none
var shows_step = false

pub live verdict = @given?.verdict
pub live step = if @shows_step { @given?.step } else { none }

// Where the step takes what's in hand, if that's its piece.
pub live destination = if @step is some(step) { destination_for(hand.held, step) } else { none }

// The first press gives the verdict, and the second adds the step.
pub fn ask() {
  if game.catch_up() == :board_replaced { return }
  if @given is none { @given = Hint.of(game.wall.puzzle, game.board) } else { @shows_step = true }
}

pub fn do_step() {
  hint = @given else return
  game.follow(hint)
  if hint.step is :take_apart(_) { hand.let_go() } else { hand.land() }
}

// What's in hand is no part of the game's board, so picking up and putting back keep the hint.
task forget_when_the_board_changes {
  restart on game.id, game.board

  @given = none
  @shows_step = false
}

// Hints, which fill in a sketch of one answer, a picture at a time.
import icons { Icon }
import ../state/game
import ./miniature { Miniature }
import ./wording { names }

pub view Sketch() {
  shown = game.wall.hinted(game.hints)

  <figure id="sketch">
    <figcaption>"The curator's sketch of one way to hang it"</figcaption>
    <Miniature
      class="sketch"
      role="img"
      aria-label="A sketch with {names(shown)} in place"
      shape={game.wall.puzzle.frame}
      block={game.wall.answer}
      shown={shown}
    />
  </figure>
}

// On a phone the sketch may be below the fold.
fn take_hint() {
  game.take_hint()
  await next_draw()
  Window.scroll_into_view("sketch")
}

pub view HintButton() {
  <button class="ghost" disabled={not game.can_hint} on.click={await take_hint()}>
    <Icon name={icons.lightbulb}/>
    "Hint"
  </button>
}

// The Hint button, and what it has said.
import icons { Icon }
import ../state/game
import ../state/hints
import ./wording { describe_step, describe_verdict }

// The status is there even when it's empty, or a screen reader might miss what first appears in it.
pub view HintPanel() {
  // In a low window the hint may be below the fold.
  task come_into_sight {
    run while hints.verdict is not none
    restart on hints.step

    await next_draw()
    Window.scroll_into_view("hint")
  }

  <div id="hint" class.is-given={hints.verdict is not none}>
    <div role="status">
      if hints.verdict is some(verdict) { <p class="verdict">{describe_verdict(verdict)}</p> }
      if hints.step is some(step) { <p class="step">{describe_step(step)}</p> }
    </div>
    if hints.step is not none {
      <button class="primary" on.click={do_step()}>"Do it"</button>
    }
  </div>
}

// The button is about to go, so the focus moves to what's likely to be wanted next.
fn do_step() {
  hints.do_step()
  Window.focus(if game.is_solved { "next-wall" } else { "ask-hint" })
}

pub view HintButton() {
  <button id="ask-hint" class="ghost" disabled={game.is_solved} on.click={hints.ask()}>
    <Icon name={icons.lightbulb}/>
    "Hint"
  </button>
}

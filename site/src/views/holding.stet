// The part of the placard that's about what's in hand.
import ../rules/layout { lay_out }
import ../state/game
import ../state/hand
import ../state/hints
import ./miniature { Miniature }
import ./wording { describe, names }

pub view Holding() {
  <div class="holding">
    if hand.aim is some(aim) and hand.outcome is some(block) {
      <p>"{describe(aim.destination)}, to make " <b>{lay_out(block).shape().text()}</b></p>
      if not aim.is_on_floor {
        <Miniature class="preview" aria-hidden="true" shape={game.wall.puzzle.frame} block={block}/>
      }
    } else {
      <p>"You're holding {names(hand.held)}. Choose a dot."</p>
    }
  </div>
}

pub view HoldingButtons() {
  <button class.hinted={hints.destination == :floor} on.click={hand.put_down()}>"Put down"</button>
  if hand.held.size > 1 {
    <button class.hinted={hints.step == :take_apart(hand.held)} on.click={hand.take_apart()}>
      "Take apart"
    </button>
  }
}

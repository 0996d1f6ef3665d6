// The card beside the frame, which says what the wall asks for.
import icons { Icon }
import ../state/game
import ../state/hand
import ../state/postcards
import ../state/travel
import ./goals { Goal, goals }
import ./hint { HintButton, HintPanel }
import ./holding { Holding, HoldingButtons }
import ./titles

pub view Placard() {
  <aside class="light" aria-label="About this wall">
    <hgroup>
      <p>{titles.subtitle(game.id)}</p>
      <h2>{titles.title(game.id)}</h2>
    </hgroup>
    <ul>
      for goal in goals(game.wall.puzzle, hand.shown.hung) { <GoalRow goal={goal}/> }
    </ul>
    <div class="news" role="status">
      if hand.is_holding {
        <Holding/>
      } else if hand.shows_solved {
        <h3>"Not a gap in sight."</h3>
        <div class="offers">
          <button id="next-wall" class="primary" on.click={travel.to_next()}>
            "Next wall" <Icon name={icons.arrow_right}/>
          </button>
          <button on.click={postcards.save()}>
            <Icon name={icons.download}/> "Save a postcard"
          </button>
        </div>
      } else if titles.lesson(game.id) is some(lesson) {
        <p class="lesson">{lesson}</p>
      }
    </div>
    if postcards.has_failed { <PostcardFailure/> }
    <footer>
      <div class="buttons">
        <div class="changing">
          if hand.is_holding { <HoldingButtons/> } else { <UndoButtons/> }
        </div>
        <div class="lasting"><StartOverButton/><HintButton/></div>
      </div>
      <HintPanel/>
    </footer>
  </aside>
}

view PostcardFailure() {
  // In a low window it may be below the fold.
  task come_into_sight {
    await next_draw()
    Window.scroll_into_view("postcard-failure")
  }

  <p id="postcard-failure" class="failure" role="alert">"The postcard couldn't be made."</p>
}

view UndoButtons() {
  <button
    class="ghost icon"
    aria-label="Undo"
    data-tip="Undo"
    disabled={not game.can_undo}
    on.click={game.undo_move()}
  >
    <Icon name={icons.undo_2}/>
  </button>
  <button
    class="ghost icon"
    aria-label="Redo"
    data-tip="Redo"
    disabled={not game.can_redo}
    on.click={game.redo_move()}
  >
    <Icon name={icons.redo_2}/>
  </button>
}

view StartOverButton() {
  <button
    class="ghost start-over"
    disabled={game.is_untouched or hand.is_holding}
    on.click={game.start_over()}
  >
    "Start over"
  </button>
}

view GoalRow(goal: Goal) {
  <li class="goal" class.met={goal.is_met}>
    <span class="tick" role="img" aria-label={if goal.is_met { "Done" } else { "To do" }}>
      if goal.is_met { <Icon name={icons.check}/> }
    </span>
    <div><b>{goal.text}</b><small>{goal.detail}</small></div>
    for picture in goal.pictures key picture {
      <img src={picture.address()} alt=""/>
    }
  </li>
}

import icons { Icon }
import ../rules/museum { exhibits }
import ../state/game
import ../state/sound
import ../state/travel
import ./catalog { Catalog }
import ./help { Help }

pub view TopBar() {
  var shows_catalog = false
  var shows_help = false

  fn open_catalog() {
    game.catch_up()
    @shows_catalog = true
  }

  <header>
    <h1>"A Wall Without Gaps"</h1>
    <div class="buttons">
      <button class="ghost" aria-label="All walls" on.click={open_catalog()}>
        <Icon name={icons.layout_dashboard}/>
        <span class="wide-only">"All walls"</span>
        <span class="tally">"{travel.solved_count}/{exhibits.size}"</span>
      </button>
      <button class="ghost" aria-label="How to play" on.click={@shows_help = true}>
        <Icon name={icons.circle_help}/>
        <span class="wide-only">"How to play"</span>
      </button>
      <button
        class="ghost"
        aria-label="Sound"
        aria-pressed={sound.is_on}
        data-tip="Sound"
        on.click={sound.toggle()}
      >
        <Icon name={if sound.is_on { icons.volume_2 } else { icons.volume_x }}/>
      </button>
    </div>
  </header>
  if @shows_help { <Help on.close={@shows_help = false}/> }
  if @shows_catalog { <Catalog on.close={@shows_catalog = false}/> }
}

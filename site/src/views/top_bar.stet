import icons { Icon }
import ../rules/museum { exhibits }
import ../state/travel
import ./catalog { Catalog }

pub view TopBar() {
  var shows_catalog = false

  <header>
    <h1>"A Wall Without Gaps"</h1>
    <button class="ghost" aria-label="All walls" on.click={@shows_catalog = true}>
      <Icon name={icons.layout_dashboard}/>
      <span class="wide-only">"All walls"</span>
      <span class="tally">"{travel.solved_count}/{exhibits.size}"</span>
    </button>
  </header>
  if @shows_catalog { <Catalog on.close={@shows_catalog = false}/> }
}

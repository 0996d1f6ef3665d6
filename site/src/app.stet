import site
import widgets/tooltips
import ./state/commands
import ./state/game
import ./state/painter { CanvasPainter, Painter }
import ./views/placard { Placard }
import ./views/stage { StageView }
import ./views/titles
import ./views/top_bar { TopBar }

const config = site.Config { base: "./" }

with Painter = CanvasPainter {}

view Page() {
  <div class="museum" data-room={titles.room_name(game.id)} on.keydown={commands.press(event)}>
    <title>"{titles.title(game.id)} · A Wall Without Gaps"</title>
    <TopBar/>
    <main>
      <StageView/>
      <div class="beside"><Placard/></div>
    </main>
    <tooltips.Tooltips/>
  </div>
}

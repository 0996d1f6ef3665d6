import site
import widgets/tooltips
import ./state/commands
import ./state/game
import ./views/placard { Placard }
import ./views/stage { StageView }
import ./views/titles

const config = site.Config { base: "./" }

view Page() {
  <div class="museum" data-room={titles.room_name(game.id)} on.keydown={commands.press(event)}>
    <header><h1>"A Wall Without Gaps"</h1></header>
    <main>
      <div id="room"><StageView/></div>
      <div class="beside"><Placard/></div>
    </main>
    <tooltips.Tooltips/>
  </div>
}

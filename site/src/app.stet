import site
import ./state/drag
import ./views/stage { StageView }

const config = site.Config { base: "./" }

view Page() {
  <div class="museum" on.keydown.escape={drag.cancel()}>
    <header><h1>"A Wall Without Gaps"</h1></header>
    <main><div id="room"><StageView/></div></main>
  </div>
}

import site
import ./views/stage { StageView }

const config = site.Config { base: "./" }

view Page() {
  <div class="museum">
    <header><h1>"A Wall Without Gaps"</h1></header>
    <main><StageView/></main>
  </div>
}

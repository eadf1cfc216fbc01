import site
import ./game
import ./views/desk { Desk }
import ./views/docket { Docket }
import ./views/file { CaseFile }
import ./views/remark { Remark }

const config = site.Config { base: "./" }

view Page() {
  <div class="office light">
    <header class="masthead">
      <h1>"In Triplicate"</h1>
    </header>
    if game.is_reading_file {
      <main><CaseFile/></main>
    } else {
      <main class="counter">
        <div class="workspace"><Desk/><Remark/></div>
        <Docket></Docket>
      </main>
    }
  </div>
}

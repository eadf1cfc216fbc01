import site
import ./views/desk { Desk }
import ./views/docket { Docket }
import ./views/remark { Remark }

const config = site.Config { base: "./" }

view Page() {
  <div class="office light">
    <header class="masthead">
      <h1>"In Triplicate"</h1>
    </header>
    <main class="counter">
      <div class="workspace"><Desk/><Remark/></div>
      <Docket></Docket>
    </main>
  </div>
}

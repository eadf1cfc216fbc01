import site
import ./views/desk { Desk }

const config = site.Config { base: "./" }

view Page() {
  <div class="office light">
    <header class="masthead">
      <h1>"In Triplicate"</h1>
    </header>
    <main class="counter">
      <Desk/>
    </main>
  </div>
}

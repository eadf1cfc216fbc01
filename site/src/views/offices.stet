// The choice of strictness, with what the clerk makes of this desk at each.
import ../cases/remarks
import ../game
import ../rules/office { Strictness }
import ./overlay { OverlayDialog }

pub view Offices() {
  <OverlayDialog aria-label="Strictness of the office">
    <h2>"How strict an office?"</h2>
    <p>
      "Every permit lasts that much less. A change starts you over, and keeps your pencil presses."
    </p>
    <ul class="drawers">
      for strictness in 0..=3 { <Choice strictness={strictness}/> }
    </ul>
    <button on.click={game.show(none)}>"Close"</button>
  </OverlayDialog>
}

view Choice(strictness: Strictness) {
  live office = game.office.at(strictness)
  live is_in_force = strictness == game.office.strictness

  <li>
    <button
      class="plain drawer"
      aria-current={if @is_in_force { "true" }}
      autofocus={@is_in_force}
      disabled={@office is none}
      on.click={game.ask_for(strictness)}
    >
      <b>
        if strictness == 0 { "The usual office" } else { {remarks.stricter(strictness)} }
      </b>
      <small>
        if @office is some(office) {
          "The clerk does it in {office.deal.plan.size}."
        } else {
          "The clerk can’t find a way."
        }
      </small>
    </button>
  </li>
}

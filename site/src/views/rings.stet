// The rings that count down to a press, whether it's in the clerk's chalk or in pencil.
import ../game
import ../rules/office_time { hour }
import ../rules/room { leeway }
import ../rules/sheet { Press, stamp_radius }

const ring_radius = stamp_radius + 14

// A ring, and an outer one that closes on it over the last three hours. Both are drawn over a wider
// edge in another color, so that they show on any paper. The caller's style sheet gives the colors.
pub view Rings(press: Press) {
  live closing_radius = ring_radius + min(wait_for(press), 3 * hour) * 70 / hour

  <g class="edge"><Pair closing_radius={@closing_radius}/></g>
  <g><Pair closing_radius={@closing_radius}/></g>
}

view Pair(closing_radius: Int) {
  <circle r={ring_radius}/>
  <circle class="closing" r={closing_radius}/>
}

fn wait_for(press: Press) -> Int { max(press.time - game.now, 0) }

pub fn is_due(press: Press) -> Bool {
  wait_for(press) <= leeway and game.application.can_press(game.now)
}

pub fn countdown(press: Press) -> Text {
  if is_due(press) { "now" } else { "{wait_for(press).ceil_div(hour)}" }
}

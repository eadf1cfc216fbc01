import ../game
import ../rules/chances { Room, leeway }
import ../rules/office_time { hour }
import ../rules/sheet { Press, stamp_radius }

// Where the clerk would press. The spot is as much as it has checked, and the ring only helps to
// find it. An outer ring closes on that over the last three hours.
pub view ChalkRing(press: Press, room: Room) {
  <g class="chalk" class.due={is_due(press)} transform="translate({press.point.x} {press.point.y})">
    for stroke in 0..2 {
      <g class.edge={stroke == 0}>
        <circle r={stamp_radius + 14}/>
        <circle class="closing" r={closing_radius(press)}/>
      </g>
    }
    <circle class="spot" r={room.units}/>
    <text y={-stamp_radius - 38}>{countdown(press)}</text>
  </g>
}

fn wait_for(press: Press) -> Int { max(press.time - game.now, 0) }

pub fn is_due(press: Press) -> Bool {
  wait_for(press) <= leeway and game.application.can_press(game.now)
}

pub fn closing_radius(press: Press) -> Int {
  stamp_radius + 14 + min(wait_for(press), 3 * hour) * 70 / hour
}

pub fn countdown(press: Press) -> Text {
  if is_due(press) { "now" } else { "{wait_for(press).ceil_div(hour)}" }
}

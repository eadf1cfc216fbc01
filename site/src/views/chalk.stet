import ../game
import ../rules/chances { Room, leeway }
import ../rules/office_time { hour }
import ../rules/sheet { Press, stamp_radius }

// Where the clerk would press. The spot is as much as it has checked, and the ring only helps to
// find it. An outer ring closes on that over the last three hours.
pub view ChalkRing(press: Press, room: Room) {
  live wait = max(press.time - game.now, 0)
  live is_due = @wait <= leeway and game.application.can_press(game.now)

  <g class="chalk" class.due={@is_due} transform="translate({press.point.x} {press.point.y})">
    for stroke in 0..2 {
      <g class.edge={stroke == 0}>
        <circle r={stamp_radius + 14}/>
        <circle class="closing" r={stamp_radius + 14 + min(@wait, 3 * hour) * 70 / hour}/>
      </g>
    }
    <circle class="spot" r={room.units}/>
    <text y={-stamp_radius - 38}>
      if @is_due { "now" } else { "{@wait.ceil_div(hour)}" }
    </text>
  </g>
}

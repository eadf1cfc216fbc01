import ../rules/room { Room }
import ../rules/sheet { Press, stamp_radius }
import ./rings { Rings, countdown, is_due }

// Where the clerk would press. The spot is as much as it has checked, and the rings only help to
// find it.
pub view ChalkRing(press: Press, room: Room) {
  <g class="chalk" class.due={is_due(press)} transform="translate({press.point.x} {press.point.y})">
    <Rings press={press}/>
    <circle class="spot" r={room.units}/>
    <text y={-stamp_radius - 38}>{countdown(press)}</text>
  </g>
}

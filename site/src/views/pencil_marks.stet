// What the pencil draws on the desk itself.
import ../pencil
import ../rules/geometry { Point, Rect }
import ../rules/room { Room }
import ../rules/sheet { Press, desk, stamp_radius }
import ./rings { Rings, countdown, is_due }

// A cross for each pencil press, with its number beside it. Those of other moments are faint.
pub view PencilCrosses() {
  for index, item in pencil.sketch.items key item.press.time {
    point = item.press.point
    tag = desk.grown(-50).nearest_to(point.plus(Point { x: 78, y: 78 })).minus(point)
    <g
      class="cross"
      class.chosen={item.press.time == pencil.moment}
      transform="translate({point.x} {point.y})"
    >
      <path class="edge" d="M-30 0h60M0 -30v60"/>
      <path d="M-30 0h60M0 -30v60"/>
      <circle cx={tag.x} cy={tag.y} r="44"/>
      <text x={tag.x} y={tag.y + 23}>{index + 1}</text>
    </g>
  }
}

const dot_radius = 5

// Where the plan presses next. Unlike the clerk's chalk, it's pink and unbroken, and its label is
// beneath it, so both can be read at one spot.
pub view PencilRing(press: Press, room: Room?) {
  label = Rect { ..desk.grown(-170), bottom: desk.bottom - 20 }.nearest_to(press.point.plus(Point {
    x: 0,
    y: stamp_radius + 84,
  })).minus(press.point)

  <g
    class="pencil-ring"
    class.due={is_due(press)}
    transform="translate({press.point.x} {press.point.y})"
  >
    <Rings press={press}/>
    <circle class="spot" r={room?.units else dot_radius}/>
    <text x={label.x} y={label.y}>"pencil: {countdown(press)}"</text>
  </g>
}

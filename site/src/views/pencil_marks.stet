// What the pencil draws on the desk itself.
import ../pencil
import ../rules/geometry { Point }
import ../rules/sheet { desk }

// A cross for each pencil press, with its number beside it. Those of other moments are faint.
pub view PencilCrosses() {
  for index, item in pencil.sketch.items key item.press.time {
    point = item.press.point
    tag = desk.grown(-50).nearest_to(point.plus(Point { x: 78, y: 78 })).minus(point)
    <g
      class="cross"
      class.chosen={item.press.time == pencil.moment}
      transform="translate({point.x} {point.y})"
    >
      <path class="edge" d="M-30 0h60M0 -30v60"/>
      <path d="M-30 0h60M0 -30v60"/>
      <circle cx={tag.x} cy={tag.y} r="44"/>
      <text x={tag.x} y={tag.y + 23}>{index + 1}</text>
    </g>
  }
}

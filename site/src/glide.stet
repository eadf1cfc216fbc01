// Where the stamp is while the clerk has it.
import ./game
import ./rules/geometry { Point }
import ./rules/office_time { hour }
import ./rules/sheet { Press, desk }

// The clerk rests for a moment after a press, and then glides to the place of the next.
pub fn clerk_position() -> Point {
  last = game.application.entries.last()?.press else Press { time: 0, point: desk.center() }
  next = game.attempt.deal.plan.get(game.application.entries.size) else return last.point
  moving_for = (game.now - last.time - hour / 2).clamp(0, hour / 2)
  way = next.point.minus(last.point)
  last.point.plus(Point { x: way.x * moving_for / (hour / 2), y: way.y * moving_for / (hour / 2) })
}

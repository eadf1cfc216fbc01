// Where the player is holding the stamp.
import ./game
import ./rules/geometry { Point }
import ./rules/sheet { desk }

pub var aim = Point { x: desk.right - 330, y: desk.bottom - 170 }

// The event gives pixels on the screen, and the desk may be drawn at any size.
pub fn follow(event: PointerEvent) {
  x = event.x * F64(desk.width()) / event.width
  y = event.y * F64(desk.height()) / event.height
  @aim = Point {
    x: x.round().to_int_clamped(desk.left, desk.right),
    y: y.round().to_int_clamped(desk.top, desk.bottom),
  }
}

pub fn press_at(event: PointerEvent) {
  if event.button != 0 { return }
  follow(event)
  game.stamp(@aim)
}

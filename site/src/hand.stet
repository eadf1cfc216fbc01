// Where the stamp is held, and pressing it there. The files in input/ say what moves it.
import ./game
import ./glide { clerk_position }
import ./pencil
import ./rules/geometry { Point }
import ./rules/sheet { desk }

var aim = Point { x: desk.right - 330, y: desk.bottom - 170 }

// Whether the arrows have moved the stamp since the mouse last moved.
pub var is_steered = false

pub live position = if game.is_demonstrating { clerk_position() } else { @aim }

pub fn press() {
  if pencil.is_planning { pencil.put(@aim) } else { game.stamp(@aim) }
}

pub fn steer(across: F64, down: F64) {
  @is_steered = true
  move_to(F64(@aim.x) + across, F64(@aim.y) + down)
}

pub fn stop_steering() { @is_steered = false }

// The pixels are from the desk's corner, and the desk may be drawn at any size.
pub fn move_to_pixel(x: F64, y: F64, width: F64, height: F64) {
  move_to(x * F64(desk.width()) / width, y * F64(desk.height()) / height)
}

fn move_to(x: F64, y: F64) {
  @aim = Point {
    x: x.round().to_int_clamped(desk.left, desk.right),
    y: y.round().to_int_clamped(desk.top, desk.bottom),
  }
}

// Where the player is holding the stamp.
import ./game
import ./pencil
import ./rules/geometry { Point }
import ./rules/office_time { hour }
import ./rules/sheet { Press, desk }

var aim = Point { x: desk.right - 330, y: desk.bottom - 170 }

var held_arrows = Set<Text>()

// The latest click that wasn't on the desk.
var click_elsewhere: Click? = none

data Click { milliseconds: F64, x: F64, y: F64 }

// How far apart the halves of a double click or a double tap can be.
const double_click_milliseconds = 500.0
const double_click_pixels = 24.0

pub live position = if game.is_demonstrating { clerk_position() } else { @aim }

// The clerk rests for a moment after a press, and then glides to the place of the next.
fn clerk_position() -> Point {
  last = game.application.entries.last()?.press else Press { time: 0, point: desk.center() }
  next = game.attempt.deal.plan.get(game.application.entries.size) else return last.point
  moving_for = (game.now - last.time - hour / 2).clamp(0, hour / 2)
  way = next.point.minus(last.point)
  last.point.plus(Point { x: way.x * moving_for / (hour / 2), y: way.y * moving_for / (hour / 2) })
}

// The event gives pixels on the screen, and the desk may be drawn at any size.
pub fn follow(event: PointerEvent) {
  move_to(event.x * F64(desk.width()) / event.width, event.y * F64(desk.height()) / event.height)
}

fn move_to(x: F64, y: F64) {
  @aim = Point {
    x: x.round().to_int_clamped(desk.left, desk.right),
    y: y.round().to_int_clamped(desk.top, desk.bottom),
  }
}

pub fn press_at(event: PointerEvent) {
  event.stop_propagation()  // So that the page doesn't take it for a click elsewhere.
  if event.button != 0 or ends_double_click(event) { return }
  follow(event)
  press()
}

fn press() {
  if pencil.is_planning { pencil.put(@aim) } else { game.stamp(@aim) }
}

// The page calls this, and so does each dialog, since a click never leaves one.
pub fn note_click_elsewhere(event: PointerEvent) {
  @click_elsewhere = Click { milliseconds: event.time_stamp, x: event.client_x, y: event.client_y }
}

// The first half of a double click can close a dialog or the file, and leave the desk in its place.
fn ends_double_click(event: PointerEvent) -> Bool {
  first = @click_elsewhere else return false
  event.time_stamp - first.milliseconds <= double_click_milliseconds
    and (event.client_x - first.x).abs() <= double_click_pixels
    and (event.client_y - first.y).abs() <= double_click_pixels
}

pub fn press_key(event: KeyEvent) {
  if not event.repeat { press() }
}

pub fn hold_arrow(key: Str) { @held_arrows.add(key) }

pub fn release_arrow(key: Str) { @held_arrows.swap_remove(key) }

fn axis(backward: Str, forward: Str) -> F64 {
  (if @held_arrows.has(forward) { 1.0 } else { 0.0 })
    - (if @held_arrows.has(backward) { 1.0 } else { 0.0 })
}

// The stamp gathers speed, so a tap nudges it and a held key soon crosses the desk.
task steer {
  run while not @held_arrows.is_empty()

  started = await Window.next_frame()
  var last_frame = started
  loop {
    frame = await Window.next_frame()
    units_a_second = min(450.0 + 3.0 * (frame - started), 1700.0)
    distance = units_a_second * min(frame - last_frame, 100.0) / 1000.0
    last_frame = frame
    move_to(
      F64(@aim.x) + distance * axis("ArrowLeft", "ArrowRight"),
      F64(@aim.y) + distance * axis("ArrowUp", "ArrowDown"),
    )
  }
}

// A key that's let go in another window or in a dialog may never be reported.
task release_arrows {
  restart on game.overlay, game.is_reading_file

  loop {
    @held_arrows = Set<Text>()
    await Window.wait_for(["blur"])
  }
}

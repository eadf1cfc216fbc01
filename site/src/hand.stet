// Where the player is holding the stamp.
import browser
import page
import ./game
import ./input/double_click
import ./input/pixel { Pixel }
import ./pencil
import ./rules/geometry { Point }
import ./rules/office_time { hour }
import ./rules/sheet { Press, desk }

var aim = Point { x: desk.right - 330, y: desk.bottom - 170 }

// Where the mouse is, unless it's outside the window or the browser hasn't said.
var mouse: Pixel? = none

// Whether the arrows have moved the stamp since the mouse last moved.
var is_steered = false

live is_with_mouse = @mouse is not none and not @is_steered and game.overlay is none

var held_arrows = Set<Text>()

pub live position = if game.is_demonstrating { clerk_position() } else { @aim }

// The clerk rests for a moment after a press, and then glides to the place of the next.
fn clerk_position() -> Point {
  last = game.application.entries.last()?.press else Press { time: 0, point: desk.center() }
  next = game.attempt.deal.plan.get(game.application.entries.size) else return last.point
  moving_for = (game.now - last.time - hour / 2).clamp(0, hour / 2)
  way = next.point.minus(last.point)
  last.point.plus(Point { x: way.x * moving_for / (hour / 2), y: way.y * moving_for / (hour / 2) })
}

// Only a real move of the mouse takes the stamp back from the arrows, which `move_mouse` decides.
pub fn follow(event: PointerEvent) {
  if event.touch or event.pen or not @is_steered {
    move_to_pixel(event.x, event.y, event.width, event.height)
  }
}

// The pixels are from the desk's corner, and the desk may be drawn at any size.
fn move_to_pixel(x: F64, y: F64, width: F64, height: F64) {
  move_to(x * F64(desk.width()) / width, y * F64(desk.height()) / height)
}

fn move_to(x: F64, y: F64) {
  @aim = Point {
    x: x.round().to_int_clamped(desk.left, desk.right),
    y: y.round().to_int_clamped(desk.top, desk.bottom),
  }
}

// The whole window is watched, since the desk may later come to be wherever the mouse is.
task watch_mouse {
  window.on_pointermove(event => if mouse_in(event) is some(at) { move_mouse(at) }, capture: true)
  window.on_pointerover(event => if mouse_in(event) is some(at) { find_mouse(at) }, capture: true)
  document.document_element.on_pointerleave(event => {
    if event.pointer_type == "mouse" { @mouse = none }
  })
}

// It's none for a finger or a pen.
fn mouse_in(event: browser.PointerEvent) -> Pixel? {
  if event.pointer_type == "mouse" { Pixel { x: event.client_x, y: event.client_y } } else { none }
}

// A browser can report a move to the place where the mouse already is.
fn move_mouse(to: Pixel) {
  find_mouse.stop()
  if to == @mouse { return }
  @mouse = to
  @is_steered = false
  put_under_mouse()
}

// The browser has said where a still mouse is, as it may after a reload. That can come along with
// a click, which has to find the stamp where it was drawn, so this waits for a frame.
action find_mouse(at: Pixel) {
  restart if running

  _ = await Window.next_frame()
  if at == @mouse { return }
  @mouse = at
  put_under_mouse()
}

// The desk can shift, or come out from behind a dialog or the file, with no event from the mouse.
task watch_desk {
  run while @is_with_mouse

  await page.watch_rect("#surface", _ => put_under_mouse())
}

fn put_under_mouse() {
  if not @is_with_mouse { return }
  at = @mouse else return
  surface = page.rect("#surface") else return
  (x, y) = (at.x - surface.x, at.y - surface.y)
  if 0.0 <= x <= surface.width and 0.0 <= y <= surface.height {
    move_to_pixel(x, y, surface.width, surface.height)
  }
}

// A finger or a pen presses where it touches, and a mouse wherever the stamp is shown.
pub fn press_at(event: PointerEvent) {
  if not double_click.admit(event) { return }
  if event.touch or event.pen { follow(event) }
  press()
}

fn press() {
  if pencil.is_planning { pencil.put(@aim) } else { game.stamp(@aim) }
}

pub fn press_key(event: KeyEvent) {
  if not event.repeat { press() }
}

pub fn hold_arrow(key: Str) { @held_arrows.add(key) }

pub fn release_arrow(key: Str) { @held_arrows.swap_remove(key) }

fn axis(backward: Str, forward: Str) -> F64 {
  (if @held_arrows.has(forward) { 1.0 } else { 0.0 })
    - (if @held_arrows.has(backward) { 1.0 } else { 0.0 })
}

// The stamp gathers speed, so a tap nudges it and a held key soon crosses the desk.
task steer {
  run while not @held_arrows.is_empty()

  started = await Window.next_frame()
  var last_frame = started
  loop {
    frame = await Window.next_frame()
    units_a_second = min(450.0 + 3.0 * (frame - started), 1700.0)
    distance = units_a_second * min(frame - last_frame, 100.0) / 1000.0
    last_frame = frame
    @is_steered = true
    move_to(
      F64(@aim.x) + distance * axis("ArrowLeft", "ArrowRight"),
      F64(@aim.y) + distance * axis("ArrowUp", "ArrowDown"),
    )
  }
}

// A key that's let go in another window or in a dialog may never be reported.
task release_arrows {
  restart on game.overlay, game.is_reading_file

  loop {
    @held_arrows = Set<Text>()
    await Window.wait_for(["blur"])
  }
}

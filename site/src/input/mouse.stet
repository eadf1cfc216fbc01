// Keeps the stamp under the mouse whenever that's over the desk, even if it's the desk that moves.
import browser
import page
import ../game
import ../hand
import ./pixel { Pixel }

// Where the mouse is, unless it's outside the window or the browser hasn't said.
var place: Pixel? = none

live is_followed = @place is not none and not hand.is_steered and game.overlay is none

// The whole window is watched, since the desk may later come to be wherever the mouse is, and since
// the desk hears nothing where a notice covers it.
task watch_mouse {
  window.on_pointermove(event => if mouse_in(event) is some(at) { move_mouse(at) }, capture: true)
  window.on_pointerover(event => if mouse_in(event) is some(at) { find_mouse(at) }, capture: true)
  document.document_element.on_pointerleave(event => {
    if event.pointer_type == "mouse" { @place = none }
  })
}

// It's none for a finger or a pen.
fn mouse_in(event: browser.PointerEvent) -> Pixel? {
  if event.pointer_type == "mouse" { Pixel { x: event.client_x, y: event.client_y } } else { none }
}

// A browser can report a move to the place where the mouse already is. Only a real one takes the
// stamp back from the arrows.
fn move_mouse(to: Pixel) {
  find_mouse.stop()
  if to == @place { return }
  @place = to
  hand.stop_steering()
  put_under_mouse()
}

// The browser has said where a still mouse is, as it may after a reload. That can come along with
// a click, which has to find the stamp where it was drawn, so this waits for a frame.
action find_mouse(at: Pixel) {
  restart if running

  _ = await Window.next_frame()
  if at == @place { return }
  @place = at
  put_under_mouse()
}

// The desk can shift, or come out from behind a dialog or the file, with no event from the mouse.
task watch_desk {
  run while @is_followed

  await page.watch_rect("#surface", _ => put_under_mouse())
}

fn put_under_mouse() {
  if not @is_followed { return }
  at = @place else return
  surface = page.rect("#surface") else return
  (x, y) = (at.x - surface.x, at.y - surface.y)
  if 0.0 <= x <= surface.width and 0.0 <= y <= surface.height {
    hand.move_to_pixel(x, y, surface.width, surface.height)
  }
}

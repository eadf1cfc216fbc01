// What a finger, a pen or the mouse does on the desk itself.
import ../hand
import ./double_click

// A finger or a pen presses where it touches, and a mouse wherever the stamp is shown.
pub fn press(event: PointerEvent) {
  if not double_click.admit(event) { return }
  if is_touch(event) { follow(event) }
  hand.press()
}

// A mouse is also followed by mouse.stet, but only as far as the desk's edge. The desk goes on
// hearing one that's dragged off it, and it's this that takes the stamp along the edge.
pub fn follow(event: PointerEvent) {
  if is_touch(event) or not hand.is_steered {
    hand.move_to_pixel(event.x, event.y, event.width, event.height)
  }
}

fn is_touch(event: PointerEvent) -> Bool { event.touch or event.pen }

// The first half of a double click or tap can end a pause, or close whatever was covering the desk.
// The second half then lands on the desk, and mustn't cost ink.
import ../game
import ../pencil
import ./pixel { Pixel }

// How far apart the halves can be.
const most_milliseconds = 500.0
const most_pixels = 24.0

data Click { at: Pixel, milliseconds: F64 }

// The latest click that wasn't on the desk, or that only set it going.
var first_half: Click? = none

fn click_of(event: PointerEvent) -> Click {
  Click { at: Pixel { x: event.client_x, y: event.client_y }, milliseconds: event.time_stamp }
}

// The page calls this for a click anywhere but on the desk, and OverlayDialog for one in a dialog.
pub fn note_elsewhere(event: PointerEvent) { @first_half = click_of(event) }

// Whether a click on the desk counts. It has to be with the main button, and not a second half.
pub fn admit(event: PointerEvent) -> Bool {
  event.stop_propagation()  // So that it isn't also taken for a click elsewhere.
  click = click_of(event)
  if event.button != 0 or (@first_half is some(first) and click.follows(first)) { return false }
  if game.is_paused and not pencil.is_planning { @first_half = click }
  true
}

fn Click.follows(self, first: Click) -> Bool {
  @milliseconds - first.milliseconds <= most_milliseconds
    and (@at.x - first.at.x).abs() <= most_pixels
    and (@at.y - first.at.y).abs() <= most_pixels
}

// The next click stands by itself, however soon it comes.
pub fn forget() { @first_half = none }

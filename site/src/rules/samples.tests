// Paperwork whose sheets lie still, so that a test can say by hand what's beneath the stamp.
import ./geometry { Point }
import ./office_time { hour }
import ./paperwork { Form }
import ./sheet { Press, Sheet }
import ./track { Track }

// A slip with its corner at (x, y). Along y + 300, its approval box is at x + 100, its renewal box
// at x + 330, and its cancellation box at x + 560.
pub fn still_form(x: Int, y: Int, needs: List<Size> = [], hours: Int = 10) -> Form {
  corner = Point { x, y }
  sheet = Sheet { layout: :left_slip, track: Track { start: corner, end: corner, lead: 0 } }
  Form { sheet, needs, lifetime: hours * hour }
}

pub fn press(hours: Int, x: Int, y: Int) -> Press {
  Press { time: hours * hour, point: Point { x, y } }
}

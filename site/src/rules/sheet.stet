// A sheet of paper on its track, and the mark that a press leaves on it.
import ./geometry { Point, Rect, rect }
import ./layout { Field, Layout }
import ./track { Track }

pub const desk = rect(0, 0, 2400, 1800)

// The stamp's face is round. All of it prints, and its center decides which box the mark is in.
pub const stamp_radius = 62

pub data Press { time: Int, point: Point }

pub data Sheet { layout: Layout, track: Track }

// Where the paper lies on the desk.
pub fn Sheet.paper_at(self, time: Int) -> Rect {
  claim every point: Point {
    result.has(point)
      == (0 <= point.x - @track.x_at(time) <= @layout.width
        and 0 <= point.y - @track.y_at(time) <= @layout.height)
  }

  @layout.paper().moved(@track.position(time))
}

// Where one of its boxes lies on the desk.
pub fn Sheet.box_at(self, field: Field, time: Int) -> Rect {
  @layout.box(field).moved(@track.position(time))
}

// The center of the mark that a press leaves, measured from the sheet's own corner. It's just off
// the paper when only the stamp's rim catches the sheet.
pub fn Sheet.mark(self, press: Press) -> Point? {
  // Put back where it lay, the sheet has its mark exactly beneath the stamp.
  claim if result is some(spot) { @track.position(press.time).plus(spot) == press.point }

  // It's marked if any of its paper was beneath the stamp's face, and not otherwise.
  claim (result is not none) == any point: Point {
    @paper_at(press.time).has(point) and point.is_within(stamp_radius, press.point)
  }

  nearest = @paper_at(press.time).nearest_to(press.point)
  if not nearest.is_within(stamp_radius, press.point) { return none }
  press.point.minus(@track.position(press.time))
}

// The box that a press lands in.
pub fn Sheet.field_hit(self, press: Press) -> Field? {
  claim every field: Field {
    (result == field) == @box_at(field, press.time).has(press.point)
  }

  claim every field: Field { (result == field) == @is_hit(field, press) }

  @layout.field_at(try @mark(press))
}

// The stamp's center is in the box, or on its edge.
pub spec fn Sheet.is_hit(self, field: Field, press: Press) -> Bool {
  opaque

  box = @layout.box(field)
  box.left <= press.point.x - @track.x_at(press.time) <= box.right
    and box.top <= press.point.y - @track.y_at(press.time) <= box.bottom
}

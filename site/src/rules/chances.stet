// The presses worth considering in one cycle of the desk. Each leaves room for a human hand.
import ./geometry { Point, Rect }
import ./layout { Field }
import ./office_time { cycle, minute }
import ./paperwork { Paperwork }
import ./sheet { Press, Sheet }

// A chance still hits its boxes if the press is this early or late, and this far off.
pub const leeway = 15 * minute
pub const wobble = 12

pub data Target { form: Size, field: Field }

// A press here hits all of the targets, and no box that cancels. It may hit other boxes too, which
// can do no harm.
pub data Chance { time: Int, point: Point, targets: List<Target> }

// A part of the desk that's inside all of these boxes.
data Patch { area: Rect, targets: List<Target> }

pub fn chances(paperwork: Paperwork) -> List<Chance> {
  var found = List<Chance>()
  for time in 0..cycle by leeway {
    dangers = paperwork.forms.map(form => danger_area(form.sheet, time))
    for patch in patches(paperwork, time) {
      point = safe_point(patch.area, dangers) else continue
      found.push(Chance { time, point, targets: patch.targets })
    }
  }

  found
}

// A patch for each set of boxes that overlap, including each box by itself.
fn patches(paperwork: Paperwork, time: Int) -> List<Patch> {
  var found = List<Patch>()
  for index, form in paperwork.forms {
    for field in [Field.approve, Field.renew] {
      area = sure_area(form.sheet, field, time) else continue
      target = Target { form: index, field }
      deeper = found.filter_map(patch => {
        Patch { area: try patch.area.overlap(area), targets: patch.targets + [target] }
      })

      found.append(deeper)
      found.push(Patch { area, targets: [target] })
    }
  }

  found
}

// The part of the desk that a box covers for the whole of the leeway. The dealer's tracks turn
// round only at multiples of the leeway, so three samples take in the whole movement.
fn sure_area(sheet: Sheet, field: Field, time: Int) -> Rect? {
  early = try sheet.box_at(field, time - leeway).overlap(sheet.box_at(field, time))
  (try early.overlap(sheet.box_at(field, time + leeway))).grown(-wobble)
}

// Whether a press would keep clear of the sheet's cancellation box, even from an unsteady hand.
pub fn is_clear(sheet: Sheet, press: Press) -> Bool {
  not danger_area(sheet, press.time).has(press.point)
}

// The part of the desk that the cancellation box covers at any moment of the leeway.
fn danger_area(sheet: Sheet, time: Int) -> Rect {
  early = sheet.box_at(:cancel, time - leeway).joined(sheet.box_at(:cancel, time))
  early.joined(sheet.box_at(:cancel, time + leeway)).grown(wobble)
}

// The middle of the area if that's safe, or else a corner that is.
fn safe_point(area: Rect, dangers: [Rect]) -> Point? {
  candidates = [
    area.center(),
    Point { x: area.left, y: area.top },
    Point { x: area.right, y: area.top },
    Point { x: area.left, y: area.bottom },
    Point { x: area.right, y: area.bottom },
  ]
  candidates.first_where(point => area.has(point) and not dangers.any(danger => danger.has(point)))
}

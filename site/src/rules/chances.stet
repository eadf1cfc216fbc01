// The presses worth considering in one cycle of the desk. Each leaves room for a human hand.
import ./geometry { Point, Rect }
import ./layout { Field }
import ./office_time { cycle, quarter }
import ./paperwork { Paperwork }
import ./regulations { is_canceling }
import ./room { Room, is_near, leeway }
import ./sheet { Press, Sheet }
import ./track { Track, is_between, keeps_its_way }

pub data Target { form: Size, field: Field }

// A press here hits all of the targets, and no box that cancels. It may hit other boxes too, which
// can do no harm.
pub data Chance { time: Int, point: Point, targets: List<Target> }

// A part of the desk that's inside all of these boxes.
data Patch { area: Rect, targets: List<Target> }

pub fn chances(paperwork: Paperwork, room: Room) -> List<Chance> {
  spec is_regular = every form in paperwork.forms { turns_on_the_quarter(form.sheet.track) }
  claim if is_regular {
    every chance in result { is_forgiving(paperwork, chance, room) }
  }

  var found = List<Chance>()
  for time in 0..cycle by quarter {
    invariant if is_regular {
      every chance in found { is_forgiving(paperwork, chance, room) }
    }

    prove time.floor_mod(quarter) == 0
    dangers = paperwork.forms.map(form => danger_area(form.sheet, time, room))
    for patch in patches(paperwork, time, room) {
      invariant if is_regular {
        every chance in found { is_forgiving(paperwork, chance, room) }
      }

      point = safe_point(patch.area, dangers, room) else continue
      prove every index in 0..paperwork.forms.size { not dangers[index].has(point) }

      found.push(Chance { time, point, targets: patch.targets })
    }
  }

  found
}

pub fn turns_on_the_quarter(track: Track) -> Bool { track.lead.floor_mod(quarter) == 0 }

// A press that's a quarter of an hour early or late, and off by up to the room, still does all that
// the chance promised.
spec fn is_forgiving(paperwork: Paperwork, chance: Chance, room: Room) -> Bool {
  every press: Press {
    if is_near(press, Press { time: chance.time, point: chance.point }, room) {
      not is_canceling(paperwork, press) and hits_all(paperwork, chance.targets, press)
    }
  }
}

// A patch for each set of boxes that overlap, including each box by itself.
fn patches(paperwork: Paperwork, time: Int, room: Room) -> List<Patch> {
  claim if every form in paperwork.forms { is_in_step(form.sheet.track, time) } {
    every patch in result {
      every press: Press {
        if is_around(press, time, patch.area, room) { hits_all(paperwork, patch.targets, press) }
      }
    }
  }

  var found = List<Patch>()
  for index, form in paperwork.forms {
    for field in [Field.approve, Field.renew] {
      area = sure_area(form.sheet, field, time, room) else continue
      target = Target { form: index, field }
      deeper = found.filter_map(patch => {
        Patch { area: try patch.area.overlap(area), targets: patch.targets + [target] }
      })

      found.append(deeper)
      found.push(Patch { area, targets: [target] })
    }
  }

  found
}

// Whether a press would land in one of the sheet's boxes, even from an unsteady hand.
pub fn is_sure_hit(sheet: Sheet, field: Field, press: Press, room: Room) -> Bool {
  claim if result and is_in_step(sheet.track, press.time) {
    every made: Press {
      if is_near(made, press, room) { sheet.is_hit(field, made) }
    }
  }

  sure_area(sheet, field, press.time, room) is some(area) and area.has(press.point)
}

// The part of the desk that a box covers for the whole of the leeway. The dealer's tracks turn
// round only on the quarter hour, so three samples take in the whole movement.
fn sure_area(sheet: Sheet, field: Field, time: Int, room: Room) -> Rect? {
  claim if result is some(area) and is_in_step(sheet.track, time) {
    every press: Press {
      if is_around(press, time, area, room) { sheet.is_hit(field, press) }
    }
  }

  proof stays_within_samples(sheet.track, time)
  early = try sheet.box_at(field, time - leeway).overlap(sheet.box_at(field, time))
  (try early.overlap(sheet.box_at(field, time + leeway))).grown(-room.units)
}

// Whether a press would keep clear of the sheet's cancellation box, even from an unsteady hand.
pub fn is_clear(sheet: Sheet, press: Press, room: Room) -> Bool {
  claim if result and is_in_step(sheet.track, press.time) {
    every made: Press {
      if is_near(made, press, room) { not sheet.is_hit(:cancel, made) }
    }
  }

  not danger_area(sheet, press.time, room).has(press.point)
}

// The part of the desk that the cancellation box covers at any moment of the leeway.
fn danger_area(sheet: Sheet, time: Int, room: Room) -> Rect {
  claim if is_in_step(sheet.track, time) {
    every press: Press {
      if (press.time - time).abs() <= leeway and sheet.is_hit(:cancel, press) {
        result.left + room.units <= press.point.x <= result.right - room.units
          and result.top + room.units <= press.point.y <= result.bottom - room.units
      }
    }
  }

  proof stays_within_samples(sheet.track, time)
  early = sheet.box_at(:cancel, time - leeway).joined(sheet.box_at(:cancel, time))
  early.joined(sheet.box_at(:cancel, time + leeway)).grown(room.units)
}

// The middle of the area if that's safe, or else a corner that is. For ample room, any other point
// will do as well. Tight room can't try those, since it decides which desk an address names.
fn safe_point(area: Rect, dangers: [Rect], room: Room) -> Point? {
  claim if result is some(point) {
    area.has(point) and every danger in dangers { not danger.has(point) }
  }

  candidates = [
    area.center(),
    Point { x: area.left, y: area.top },
    Point { x: area.right, y: area.top },
    Point { x: area.left, y: area.bottom },
    Point { x: area.right, y: area.bottom },
  ]
  found = candidates.first_where(point => is_safe(point, area, dangers))
  if found is none and room == :ample { point_between(area, dangers) } else { found }
}

// A safe point can be slid up and to the left until it's stopped by the area's edge or by a danger,
// so only such places need trying.
fn point_between(area: Rect, dangers: [Rect]) -> Point? {
  claim if result is some(point) { is_safe(point, area, dangers) }

  near = dangers.filter(danger => danger.overlap(area) is not none)
  rows = near.map(danger => danger.bottom + 1) + [area.top]
  for x in near.map(danger => danger.right + 1) + [area.left] {
    for y in rows {
      if is_safe(Point { x, y }, area, dangers) { return Point { x, y } }
    }
  }

  none
}

fn is_safe(point: Point, area: Rect, dangers: [Rect]) -> Bool {
  area.has(point) and not dangers.any(danger => danger.has(point))
}

spec fn hits_all(paperwork: Paperwork, targets: [Target], press: Press) -> Bool {
  every target in targets {
    paperwork.forms.get(target.form) is some(form) and form.sheet.is_hit(target.field, press)
  }
}

// Whether the press is within the leeway of this time, and no further from this area than the room.
spec fn is_around(press: Press, time: Int, area: Rect, room: Room) -> Bool {
  (press.time - time).abs() <= leeway
    and area.left - room.units <= press.point.x <= area.right + room.units
    and area.top - room.units <= press.point.y <= area.bottom + room.units
}

pub fn is_in_step(track: Track, time: Int) -> Bool {
  turns_on_the_quarter(track) and time.floor_mod(quarter) == 0
}

// At each moment of the leeway, a sheet is between two of the three places that are sampled.
proof fn stays_within_samples(track: Track, time: Int) {
  claim every moment in time - leeway..=time + leeway {
    edge = if moment < time { time - leeway } else { time + leeway }
    if is_in_step(track, time) {
      is_between(track.x_at(moment), track.x_at(time), track.x_at(edge))
        and is_between(track.y_at(moment), track.y_at(time), track.y_at(edge))
    }
  } by {
    if is_in_step(track, time) {
      if moment < time {
        keeps_its_way(track, time - leeway, moment, time)
      } else {
        keeps_its_way(track, time, moment, time + leeway)
      }
    }
  }
}

import ./blame { Weakness }
import ./geometry { Point }
import ./layout { Field }
import ./office_time { hour, quarter }
import ./samples { press, still_form }

fn two_forms(ink: Size) -> Application {
  Application(Paperwork {
    forms: [still_form(0, 0, hours: 2), still_form(1000, 0, needs: [0])],
    ink,
  })
}

fn sketch_of(presses: [Press]) -> Sketch {
  var sketch = Sketch()
  for penciled in presses { expect sketch.put(penciled) }
  sketch
}

fn later(earlier: Press, quarters: Int) -> Press {
  Press { ..earlier, time: earlier.time + quarters * quarter }
}

test "a press that the stamp couldn't make says why, and does nothing" {
  (first, red, last) = (press(1, 100, 300), press(1, 560, 300), press(2, 1100, 300))
  sketch = sketch_of([first, later(red, 1), last, later(last, 1)])
  expect outcomes(two_forms(2), sketch, 0) is [:made(_), :reinking, :made(_), :case_closed]
  expect outcomes(two_forms(1), sketch, 0) is [:made(_), :no_ink, :no_ink, :no_ink]
  expect after(two_forms(2), sketch.waiting(0)).status() == :granted
}

test "presses that are used up or missed do nothing" {
  var sketch = sketch_of([press(1, 100, 300), press(2, 100, 300), press(3, 1100, 300)])
  sketch.use_up(hour)
  [:used, :missed, :made(entry)] = outcomes(two_forms(3), sketch, 3 * hour) else panic("no match")
  expect entry.forms_ruled(:premature) == [1]
}

type Quarters = Int where 0 <= it < 24
data Stroke { quarters: Quarters, is_second_form: Bool, field: Field }
type Strokes = List<Stroke> where it.size <= 8

fn Stroke.press(self) -> Press {
  x = (if @is_second_form { 1100 } else { 100 }) + 230 * Int(@field)
  Press { time: @quarters * quarter, point: Point { x, y: 300 } }
}

// As on the page, each real press uses up a pencil press, and the rest are judged again.
test "pressing exactly as penciled leaves the record that the pencil showed, at every step" (
  strokes: Strokes,
) {
  var sketch = sketch_of(strokes.map(stroke => stroke.press())), real = two_forms(each(2, 6))
  presses = sketch.waiting(0)
  listed = outcomes(real, sketch, 0)
  shown = after(real, presses)
  for index, penciled in presses {
    has_landed = real.stamp(penciled)
    expect has_landed == (listed[index] is :made(_))
    if listed[index] is :made(entry) { expect real.entries.last() == entry }
    if has_landed { sketch.use_up(penciled.time) }
    expect after(real, sketch.waiting(penciled.time)) == shown
  }

  expect real == shown
}

fn fault(hours: Int, weakness: Weakness) -> Fault? { Fault { time: hours * hour, weakness } }

// The second form's approval box begins at x = 1025.
test "the room goes by the press that's nearest an edge, which gets the blame" {
  (x, room) = each((1055, some(Room.ample)), (1054, :tight), (1037, :tight), (1036, none))
  found = win(two_forms(2), [press(1, 100, 300), press(2, x, 300)], 0)
  expect found
    == Win { presses: 2, room, fault: if room == :ample { none } else { fault(2, :unsure) } }
}

test "a press that may miss a box isn't to blame if the plan can do without it" {
  presses = [press(1, 26, 300), press(2, 100, 300), press(3, 1040, 300)]
  expect win(two_forms(3), presses, 0) == Win { presses: 3, room: :tight, fault: fault(3, :unsure) }
}

test "a plan has no room if a slip could hit a red box, outlast a permit or find no ink" {
  (first, last) = (press(1, 100, 300), press(2, 1100, 300))
  expect win(two_forms(3), [press(0, 480, 300), first, last], 0)?.fault == fault(0, :near_red)
  expect win(two_forms(2), [first, later(last, 3)], 0)?.fault == fault(1, :unsure)
  expect win(two_forms(2), [later(first, 1), last], 0)
    == Win { presses: 2, room: none, fault: fault(2, :hurried) }
}

test "there's no room while an early first press could find the stamp re-inking" {
  var real = two_forms(2)
  expect real.stamp(later(press(1, 100, 300), 2))
  plan = [press(2, 1100, 300)]
  expect win(real, plan, 2 * hour - 1) == Win { presses: 2, room: none, fault: fault(2, :hurried) }
  expect win(real, plan, 2 * hour)?.room == :ample
  expect win(real, [later(plan[0], 1)], 2 * hour - 2 * quarter)?.room == :ample
}

test "a press that can't be made costs no room, unless an early slip could wake it to do harm" {
  (x, ink, quarters, room) =
    each((900, 3, 5, some(Room.ample)), (560, 3, 5, none), (900, 2, 5, none), (900, 3, 4, none))

  (first, sleeper) = (press(1, 100, 300), later(press(1, x, 300), 1))
  found = win(two_forms(ink), [first, sleeper, later(press(1, 1100, 300), quarters)], 0)
  blamed: Fault? = if room is none {
    Fault { time: sleeper.time, weakness: :may_wake }
  } else {
    none
  }

  expect found == Win { presses: 2, room, fault: blamed }
}

type Gap = Int where 1 <= it <= 6
type Sway = Int where -1 <= it <= 1
type Column = Int where 0 <= it < 28
data Aim { gap: Gap, column: Column, early_or_late: Sway, left_or_right: Sway }

// After a real press, the pencil presses are aimed along the first form's boxes, and the last at
// the second form's approval box.
test "following the rings of a plan with room wins, and one with less than 30 has a press to blame" (
  first: Aim,
  second: Aim,
  last: Aim,
) {
  var real = two_forms(each(3, 4)), sketch = Sketch(), time = 0, now = 0
  expect real.stamp(press(0, 100, 300))
  aims = [first, second, last]
  for index, aim in aims {
    time += aim.gap * quarter
    x = if index < 2 { aim.column * 20 } else { 1030 + aim.column * 4 }
    expect sketch.put(Press { time, point: Point { x, y: 300 } })
  }

  found = win(real, sketch.waiting(now), now) else return
  expect (found.room == :ample) == (found.fault is none)
  room = found.room else return
  while outcomes(real, sketch, now).find_where(outcome => outcome is :made(_)) is some(next) {
    meant = sketch.items[next].press

    // The ring doesn't say "now" until the stamp has re-inked.
    now = max(meant.time + aims[next].early_or_late * quarter, now + 2 * quarter)
    off = Point { x: aims[next].left_or_right * room.units, y: room.units }
    expect real.stamp(Press { time: now, point: meant.point.plus(off) })
    sketch.use_up(now)
  }

  expect real.status() == :granted
}

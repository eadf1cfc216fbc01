import ./geometry { Point }
import ./office_time { hour }
import ./paperwork { Paperwork }
import ./samples { press, still_form }

fn plan_for(forms: List<Form>, ink: Size) -> List<Press>? {
  var application = Application(Paperwork { forms, ink })
  plan = try find_plan(application, 0, :tight)
  for step in plan { expect application.stamp(step) }
  expect application.status() == :granted
  plan
}

test "the clerk saves a press where two boxes overlap, and finds nothing without the ink" {
  last = still_form(0, 1000, needs: [0, 1])
  expect plan_for([still_form(0, 0), still_form(50, 50), last], 5)?.size == 2
  expect plan_for([still_form(0, 0), still_form(1000, 0), last], 5)?.size == 3
  expect plan_for([still_form(0, 0), still_form(1000, 0), last], 2) is none
}

test "the clerk waits for a sheet to slide into place" {
  var sliding = still_form(1200, 0)
  sliding.sheet.track.end = Point { x: 100, y: 0 }
  plan = plan_for([still_form(0, 0), sliding, still_form(0, 1000, needs: [0, 1])], 2) else panic("")
  expect 5 * hour < plan[0].time < 7 * hour
}

test "the clerk passes over an overlap that only a machine could hit" {
  expect plan_for([still_form(0, 0), still_form(0, 180), still_form(0, 1000, needs: [0, 1])], 2)
    is none
}

test "the clerk finds nothing when an approval box lies on a cancellation box" {
  expect plan_for([still_form(460, 0), still_form(0, 0, needs: [0])], 9) is none
}

test "the clerk renews a permit that can't be approved again in time" {
  forms = [
    still_form(0, 0, hours: 1),
    still_form(1000, 0, needs: [0], hours: 4),
    still_form(0, 600, needs: [1]),
    still_form(1000, 600, needs: [2]),
    still_form(0, 1200, needs: [1, 3]),
  ]
  var application = Application(Paperwork { forms, ink: 6 })
  expect application.stamp(press(0, 100, 300))
  expect application.stamp(Press { time: hour / 2, point: Point { x: 1100, y: 300 } })
  for step in find_plan(application, hour / 2, :tight) else [] { expect application.stamp(step) }
  expect application.status() == :granted
  expect application.entries.count(entry => entry.marks[1]?.ruling == :renewed) == 1
}

fn minutes_of(advice: Advice?) -> List<Int> {
  (advice?.presses else []).map(step => step.time / minute)
}

test "advice keeps to a plan that still works, and finds another when a press is missed" {
  forms = [still_form(0, 0), still_form(1000, 0, needs: [0])]
  var application = Application(Paperwork { forms, ink: 3 })
  plan: List<Press> = [press(5, 100, 300), press(6, 1100, 300)]
  shown = Advice { presses: plan, room: each(Room.ample, :tight) }
  expect advise(application, 5 * hour, shown) == shown
  expect minutes_of(advise(application, 6 * hour, shown)) == [450, 540]
  expect application.stamp(press(3, 100, 300))
  expect advise(application, 3 * hour, shown) == Advice { ..shown, presses: [plan[1]] }
}

test "advice drops a plan that a permit which was won early would only just last for" {
  forms = [still_form(0, 0, hours: 3), still_form(1000, 0, needs: [0])]
  plan: List<Press> = [press(4, 100, 300), press(6, 1100, 300)]
  (minutes, next) = each((15, 285), (16, 360))
  var application = Application(Paperwork { forms, ink: 2 })
  now = 3 * hour + minutes * minute
  expect application.stamp(Press { time: now, point: Point { x: 100, y: 300 } })
  shown = Advice { presses: plan, room: each(Room.ample, :tight) }
  expect minutes_of(advise(application, now, shown)) == [next]
}

// The first two forms' approval boxes overlap in a strip, and the last form lies apart.
fn strip_of(height: Int, ink: Size) -> Application {
  forms = [still_form(0, 0), still_form(0, 190 - height), still_form(0, 1000, needs: [0, 1])]
  Application(Paperwork { forms, ink })
}

test "advice has ample room where the boxes do, and never spends a press on it" {
  (height, presses, room) =
    each((23, 3, Room.ample), (24, 2, :tight), (40, 2, :tight), (59, 2, :tight), (60, 2, :ample))

  advice = advise(strip_of(height, 3), 0, none) else panic("no advice")
  expect (advice.presses.size, advice.room) == (presses, room)
}

test "the clerk doesn't give up for want of ample room" {
  expect advise(strip_of(40, 2), 0, none)?.room == :tight
}

test "the clerk waits longer for ample room" {
  var sliding = still_form(0, 190)
  sliding.sheet.track.end = Point { x: 0, y: 70 }
  forms = [still_form(0, 0), sliding, still_form(0, 1000, needs: [0, 1])]
  application = Application(Paperwork { forms, ink: 2 })

  // The boxes slide together at 20 units an hour, and a press may be a quarter of an hour early.
  expect find_plan(application, 0, :tight)?.first()?.time == 90 * minute
  advice = advise(application, 0, none)
  expect advice?.room == :ample and minutes_of(advice) == [195, 285]
}

test "a press that has to be hurried has ample room too" {
  forms = [still_form(0, 0, hours: 1), still_form(1000, 0, needs: [0])]
  var application = Application(Paperwork { forms, ink: 2 })
  expect application.stamp(press(0, 100, 300))
  advice = advise(application, 0, none)
  expect advice?.room == :ample and minutes_of(advice) == [30]
}

test "advice stays put while it works, though there's more room elsewhere or it has lost some" {
  forms = [still_form(0, 0), still_form(1000, 0, needs: [0])]
  application = Application(Paperwork { forms, ink: 2 })

  // The first press is 15 units from its box's left edge.
  presses: List<Press> = [press(5, 40, 300), press(6, 1100, 300)]
  shown = Advice { presses, room: each(Room.ample, :tight) }
  expect advise(application, 0, shown) == Advice { presses, room: :tight }
}

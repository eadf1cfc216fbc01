// The first tests lay still forms by hand, and the later ones use the cases' own desks.
import random { Rng }
import ../cases/cases { cases }
import ../helpers/desks { deal_of }
import ./attempt { Attempt }
import ./deal { works }
import ./geometry { Point }
import ./office { Office, Strictness }
import ./office_time { hour }
import ./paperwork { Paperwork }
import ./samples { press, still_form }

fn plan_for(forms: List<Form>, ink: Size) -> List<Press>? {
  var application = Application(Paperwork { forms, ink })
  plan = try find_plan(application, 0, :tight)
  for step in plan { expect application.stamp(step) }
  expect application.status() == :granted
  plan
}

test "the clerk saves a press where two boxes overlap, and finds nothing without the ink" {
  last = still_form(0, 1000, needs: [0, 1])
  expect plan_for([still_form(0, 0), still_form(50, 50), last], 5)?.size == 2
  expect plan_for([still_form(0, 0), still_form(1000, 0), last], 5)?.size == 3
  expect plan_for([still_form(0, 0), still_form(1000, 0), last], 2) is none
}

test "the clerk waits for a sheet to slide into place" {
  var sliding = still_form(1200, 0)
  sliding.sheet.track.end = Point { x: 100, y: 0 }
  plan = plan_for([still_form(0, 0), sliding, still_form(0, 1000, needs: [0, 1])], 2) else panic("")
  expect 5 * hour < plan[0].time < 7 * hour
}

test "the clerk passes over an overlap that only a machine could hit" {
  expect plan_for([still_form(0, 0), still_form(0, 180), still_form(0, 1000, needs: [0, 1])], 2)
    is none
}

test "the clerk finds nothing when an approval box lies on a cancellation box" {
  expect plan_for([still_form(460, 0), still_form(0, 0, needs: [0])], 9) is none
}

test "the clerk renews a permit that can't be approved again in time" {
  forms = [
    still_form(0, 0, hours: 1),
    still_form(1000, 0, needs: [0], hours: 4),
    still_form(0, 600, needs: [1]),
    still_form(1000, 600, needs: [2]),
    still_form(0, 1200, needs: [1, 3]),
  ]
  var application = Application(Paperwork { forms, ink: 6 })
  expect application.stamp(press(0, 100, 300))
  expect application.stamp(Press { time: hour / 2, point: Point { x: 1100, y: 300 } })
  for step in find_plan(application, hour / 2, :tight) else [] { expect application.stamp(step) }
  expect application.status() == :granted
  expect application.entries.count(entry => entry.marks[1]?.ruling == :renewed) == 1
}

fn minutes_of(advice: Advice?) -> List<Int> {
  (advice?.presses else []).map(step => step.time / minute)
}

test "advice keeps to a plan that still works, and finds another when a press is missed" {
  forms = [still_form(0, 0), still_form(1000, 0, needs: [0])]
  var application = Application(Paperwork { forms, ink: 3 })
  plan: List<Press> = [press(5, 100, 300), press(6, 1100, 300)]
  shown = Advice { presses: plan, room: each(Room.ample, :tight) }
  expect advise(application, 5 * hour, shown) == shown
  expect minutes_of(advise(application, 6 * hour, shown)) == [450, 540]
  expect application.stamp(press(3, 100, 300))
  expect advise(application, 3 * hour, shown) == Advice { ..shown, presses: [plan[1]] }
}

test "advice drops a plan that a permit which was won early would only just last for" {
  forms = [still_form(0, 0, hours: 3), still_form(1000, 0, needs: [0])]
  plan: List<Press> = [press(4, 100, 300), press(6, 1100, 300)]
  (minutes, next) = each((15, 285), (16, 360))
  var application = Application(Paperwork { forms, ink: 2 })
  now = 3 * hour + minutes * minute
  expect application.stamp(Press { time: now, point: Point { x: 100, y: 300 } })
  shown = Advice { presses: plan, room: each(Room.ample, :tight) }
  expect minutes_of(advise(application, now, shown)) == [next]
}

// The first two forms' approval boxes overlap in a strip, and the last form lies apart.
fn strip_of(height: Int, ink: Size) -> Application {
  forms = [still_form(0, 0), still_form(0, 190 - height), still_form(0, 1000, needs: [0, 1])]
  Application(Paperwork { forms, ink })
}

test "advice has ample room where the boxes do, and never spends a press on it" {
  (height, presses, room) =
    each((23, 3, Room.ample), (24, 2, :tight), (40, 2, :tight), (59, 2, :tight), (60, 2, :ample))

  advice = advise(strip_of(height, 3), 0, none) else panic("no advice")
  expect (advice.presses.size, advice.room) == (presses, room)
}

test "the clerk doesn't give up for want of ample room" {
  expect advise(strip_of(40, 2), 0, none)?.room == :tight
}

test "the clerk waits longer for ample room" {
  var sliding = still_form(0, 190)
  sliding.sheet.track.end = Point { x: 0, y: 70 }
  forms = [still_form(0, 0), sliding, still_form(0, 1000, needs: [0, 1])]
  application = Application(Paperwork { forms, ink: 2 })

  // The boxes slide together at 20 units an hour, and a press may be a quarter of an hour early.
  expect find_plan(application, 0, :tight)?.first()?.time == 90 * minute
  advice = advise(application, 0, none)
  expect advice?.room == :ample and minutes_of(advice) == [195, 285]
}

test "a press that has to be hurried has ample room too" {
  forms = [still_form(0, 0, hours: 1), still_form(1000, 0, needs: [0])]
  var application = Application(Paperwork { forms, ink: 2 })
  expect application.stamp(press(0, 100, 300))
  advice = advise(application, 0, none)
  expect advice?.room == :ample and minutes_of(advice) == [30]
}

test "advice stays put while it works, though there's more room elsewhere or it has lost some" {
  forms = [still_form(0, 0), still_form(1000, 0, needs: [0])]
  application = Application(Paperwork { forms, ink: 2 })

  // The first press is 15 units from its box's left edge.
  presses: List<Press> = [press(5, 40, 300), press(6, 1100, 300)]
  shown = Advice { presses, room: each(Room.ample, :tight) }
  expect advise(application, 0, shown) == Advice { presses, room: :tight }
}

fn unsteady(press: Press, wobble: Int, edit rng: Rng) -> Press {
  slip = Point { x: rng.between(-1, 1) * wobble, y: rng.between(-1, 1) * wobble }
  Press { time: press.time + rng.between(-2, 2) * leeway / 2, point: press.point.plus(slip) }
}

test "a plan still works for a hand that's a little early, late or wide at every press" {
  deal = deal_of(each(1..=cases.size), each(6..12))
  wobble = each(12, 30)
  var rng = random.new(1)
  for _ in 0..50 {
    expect works(deal.paperwork, deal.plan.map(press => unsteady(press, wobble, edit rng)))
  }
}

test "the clerk finds ample room that lies only between red boxes" {
  deal = deal_of(6, each(799, 1378, 1533, 2483))
  application = Application(deal.paperwork)
  expect deal.plan.size == 4 and is_sound(application, deal.plan, :ample)
  expect advise(application, 0, none) == Advice { presses: deal.plan, room: :ample }
}

test "a desk that's too tight for 30 units of room is still dealt, with a plan that has 12" {
  deal = deal_of(3, 3056)
  application = Application(deal.paperwork)
  expect deal.plan.size == 4 and is_sound(application, deal.plan, :tight)
  expect roomier_plan(application, 0, deal.plan) is none
}

test "advice still suits an unsteady hand after the player has jumped ahead of it" {
  deal = deal_of(each(1..=cases.size))
  room = each(Room.ample, :tight)
  var rng = random.new(1), obedient = Application(deal.paperwork)
  for done, press in deal.plan[..deal.plan.size - 1] {
    for minutes_early in [20, 30, 40] {
      now = press.time - minutes_early * minute
      var hasty = copy obedient
      expect hasty.stamp(Press { ..press, time: now })
      advice = advise(hasty, now, Advice { presses: deal.plan[done..], room }) else continue
      for _ in 0..20 {
        var application = copy hasty
        for step in advice.presses.map(it => unsteady(it, advice.room.units, edit rng)) {
          expect application.stamp(Press { ..step, time: max(step.time, now + reinking_time) })
        }

        expect application.status() == :granted
      }
    }

    expect obedient.stamp(press)
  }
}

test "advice doesn't lean on a box that only arrives after the ring has begun to say \"now\"" {
  var application = Application(deal_of(2, 104).paperwork), advice = List<Press>()
  for (time, x, y) in [(20040, 1782, 972), (42480, 667, 899)] {
    expect application.stamp(Press { time, point: Point { x, y } })
  }

  for (time, x, y) in [(66600, 508, 952), (72000, 658, 1331)] {
    advice.push(Press { time, point: Point { x, y } })
  }

  shown = Advice { presses: advice, room: :tight }
  fresh = advise(application, 42480, shown) else panic("no advice")
  wobble = fresh.room.units
  slip = Point { x: each(-wobble, 0, wobble), y: each(-wobble, 0, wobble) }
  for press in fresh.presses {
    expect application.stamp(Press { time: press.time - leeway, point: press.point.plus(slip) })
  }

  expect application.status() == :granted
}

test "the clerk doesn't give up a second before a press that would win" {
  var application = Application(deal_of(4, 7).paperwork)
  for (time, x, y) in [(10800, 1802, 1385), (29700, 1093, 398)] {
    expect application.stamp(Press { time, point: Point { x, y } })
  }

  expect advise(application, 55800 - hour, none)?.presses.size == 3
}

test "the clerk doesn't give up on a way that begins with an unpromising press" {
  var application = Application(deal_of(2, 7).paperwork)
  expect application.stamp(Press { time: 19200, point: Point { x: 1670, y: 1004 } })
  expect advise(application, 25260, none)?.presses.size == 3
}

test "a way that the clerk sees at one time, it sees at any time up to that way's first press" {
  set_time_limit(120s)
  case = each(1..=cases.size)
  seed = each(4..8)
  var rng = random.new(seed), application = Application(deal_of(case, seed).paperwork)
  var now = rng.below(cycle)
  first_box = application.paperwork.forms[0].sheet.box_at(:approve, now)
  expect application.stamp(Press { time: now, point: first_box.center() })
  while application.status() == :open {
    times = List.filled_by(12, hours => now + hours * hour)
    answers = times.map(time => advise(application, time, none))
    ways = answers.filter_map(it => it?.presses)
    for way in ways {
      for index, time in times {
        if time <= way[0].time { expect answers[index] is not none }
      }
    }

    press = (rng.choice(ways) else return)[0]
    expect advise(application, press.time, none) is not none
    expect application.stamp(press)
    now = press.time
  }
}

// Asks again after every press, as the page does, and tries every way of being 30 units off both
// across and down, and a quarter of an hour early or late.
fn follow_every_way(attempt: Attempt, now: Int, earlier: Advice?, presses_left: Int) {
  advice = advise(attempt.application, now, earlier) else panic("the clerk gave up")
  expect advice.room.units == 30 and advice.presses.size == presses_left
  meant = advice.presses[0]
  if earlier is some(shown) { expect meant == shown.presses[1] }
  for minutes in [-15, 15] {
    for (x, y) in [(-30, -30), (-30, 30), (30, -30), (30, 30)] {
      made = Press { time: meant.time + minutes * minute, point: meant.point.plus(Point { x, y }) }
      var after = copy attempt
      expect after.stamp(made)
      if presses_left == 1 {
        expect after.seals() == 2
      } else {
        follow_every_way(after, made.time, advice, presses_left - 1)
      }
    }
  }
}

test "the first desks, and case 6, desk 2, are won with any mix of slips of 30 units" {
  set_time_limit(120s)
  (case, desk_number, presses) =
    each((1, 10, 3), (2, 7, 3), (3, 8, 4), (4, 7, 5), (5, 6, 4), (6, 8, 4), (6, 2, 4))
  var attempt = Attempt(deal_of(case, desk_number))
  attempt.take_advice()
  follow_every_way(attempt, 0, none, presses)
}

// The way that the clerk would see if it cared nothing for ample room.
fn tight_way(application: Application, now: Int) -> List<Press>? {
  find_plan(application, now, :tight) else try find_plan(application, now, :tight, delay: 0)
}

test "partway through an attempt, room costs no press and no way, and the spot holds" (seed: u16) {
  set_time_limit(120s)
  var rng = random.new(seed)
  deal = deal_of(rng.below(cases.size) + 1, seed)
  var application = Application(deal.paperwork), now = 0
  for press in deal.plan[..rng.below(deal.plan.size)] {
    expect application.stamp(press)
    now = press.time
  }

  now += rng.below(6 * hour)
  tight = tight_way(application, now) else return
  advice = advise(application, now, none) else panic("the clerk gave up")
  expect advice.presses.size <= tight.size
  if advice.room == :tight { expect advice.presses == tight }
  for press in advice.presses {
    made = unsteady(press, advice.room.units, edit rng)
    if application.status() == :granted { break }
    inked_at = (application.entries.last()?.press.time else 0) + reinking_time
    expect application.stamp(Press { ..made, time: max(made.time, inked_at) })
  }

  expect application.status() == :granted
}

test "a stricter office's plan suits an unsteady hand, and is never shorter than the usual one" (
  seed: u16,
  strictness: Strictness,
) {
  set_time_limit(120s)
  var rng = random.new(seed)
  number = rng.below(cases.size) + 1
  case = cases[number - 1]
  deal = (Office(deal_of(number, seed)).at(strictness) else return).deal
  expect case.meetings.size <= deal.plan.size <= case.ink
  for _ in 0..10 {
    var application = Application(deal.paperwork)
    for press in deal.plan { _ = application.stamp(unsteady(press, 12, edit rng)) }
    expect application.status() == :granted
  }
}

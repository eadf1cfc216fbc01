import random { Rng }
import ../helpers/desks { deal_of }
import ../rules/application { Application, reinking_time }
import ../rules/attempt { Attempt }
import ../rules/chances { Room, chances, leeway }
import ../rules/clerk { Advice }
import ../rules/deal { works }
import ../rules/geometry { Point }
import ../rules/office { Office, Strictness }
import ../rules/office_time { cycle, hour, minute }
import ../rules/outlook { fewest_presses }
import ../rules/sheet { Press, desk }
import ../rules/slips { is_sound }

test "every case is dealt at its par, and no sheet ever leaves the desk" {
  number = each(1..=cases.size)
  (case, deal) = (cases[number - 1], deal_of(number, each(0..8)))
  expect deal.plan.size == case.par() and deal.paperwork.ink > case.par()
  for form in deal.paperwork.forms {
    for hours in 0..12 { expect desk.encloses(form.sheet.paper_at(hours * hour)) }
  }
}

fn unsteady(press: Press, wobble: Int, edit rng: Rng) -> Press {
  slip = Point { x: rng.between(-1, 1) * wobble, y: rng.between(-1, 1) * wobble }
  Press { time: press.time + rng.between(-2, 2) * leeway / 2, point: press.point.plus(slip) }
}

test "a plan still works for a hand that's a little early, late or wide at every press" {
  deal = deal_of(each(1..=cases.size), each(6..12))
  wobble = each(12, 30)
  var rng = random.new(1)
  for _ in 0..50 {
    expect works(deal.paperwork, deal.plan.map(press => unsteady(press, wobble, edit rng)))
  }
}

test "the clerk finds ample room that lies only between red boxes" {
  deal = deal_of(6, each(799, 1378, 1533, 2483))
  application = Application(deal.paperwork)
  expect deal.plan.size == 4 and is_sound(application, deal.plan, :ample)
  expect clerk.advise(application, 0, none) == Advice { presses: deal.plan, room: :ample }
}

test "a desk that's too tight for 30 units of room is still dealt, with a plan that has 12" {
  deal = deal_of(3, 3056)
  application = Application(deal.paperwork)
  expect deal.plan.size == 4 and is_sound(application, deal.plan, :tight)
  expect clerk.roomier_plan(application, 0, deal.plan) is none
}

test "advice still suits an unsteady hand after the player has jumped ahead of it" {
  deal = deal_of(each(1..=cases.size))
  room = each(Room.ample, :tight)
  var rng = random.new(1), obedient = Application(deal.paperwork)
  for done, press in deal.plan[..deal.plan.size - 1] {
    for minutes_early in [20, 30, 40] {
      now = press.time - minutes_early * minute
      var hasty = copy obedient
      expect hasty.stamp(Press { ..press, time: now })
      advice = clerk.advise(hasty, now, Advice { presses: deal.plan[done..], room }) else continue
      for _ in 0..20 {
        var application = copy hasty
        for step in advice.presses.map(it => unsteady(it, advice.room.units, edit rng)) {
          expect application.stamp(Press { ..step, time: max(step.time, now + reinking_time) })
        }

        expect application.status() == :granted
      }
    }

    expect obedient.stamp(press)
  }
}

test "after the first case, there isn't the ink to stamp the forms one at a time" {
  for case in cases[1..] { expect case.ink < case.forms.size }
}

test "every meeting that a case's advice tells of can be stamped, on any desk" {
  case = each(1..=cases.size)
  found = chances(deal_of(case, each(12..20)).paperwork, :tight)
  expect any opening in 0..12 {
    cases[case - 1].meetings.all(meeting => {
      time = (opening + meeting.hours) * hour % cycle
      found.any(it => it.time == time and meeting.targets.all(target => it.targets.has(target)))
    })
  }
}

test "an application isn't called hopeless while a plan can still finish it" {
  deal = deal_of(each(1..=cases.size), each(20..24))
  var application = Application(deal.paperwork)
  for done, press in deal.plan {
    needed = fewest_presses(deal.paperwork.forms, application.permits, press.time)
    expect 1 <= needed <= deal.plan.size - done
    expect application.stamp(press)
  }
}

test "advice doesn't lean on a box that only arrives after the ring has begun to say \"now\"" {
  var application = Application(deal_of(2, 104).paperwork), advice = List<Press>()
  for (time, x, y) in [(20040, 1782, 972), (42480, 667, 899)] {
    expect application.stamp(Press { time, point: Point { x, y } })
  }

  for (time, x, y) in [(66600, 508, 952), (72000, 658, 1331)] {
    advice.push(Press { time, point: Point { x, y } })
  }

  shown = Advice { presses: advice, room: :tight }
  fresh = clerk.advise(application, 42480, shown) else panic("no advice")
  wobble = fresh.room.units
  slip = Point { x: each(-wobble, 0, wobble), y: each(-wobble, 0, wobble) }
  for press in fresh.presses {
    expect application.stamp(Press { time: press.time - leeway, point: press.point.plus(slip) })
  }

  expect application.status() == :granted
}

test "the clerk doesn't give up a second before a press that would win" {
  var application = Application(deal_of(4, 7).paperwork)
  for (time, x, y) in [(10800, 1802, 1385), (29700, 1093, 398)] {
    expect application.stamp(Press { time, point: Point { x, y } })
  }

  expect clerk.advise(application, 55800 - hour, none)?.presses.size == 3
}

test "the clerk doesn't give up on a way that begins with an unpromising press" {
  var application = Application(deal_of(2, 7).paperwork)
  expect application.stamp(Press { time: 19200, point: Point { x: 1670, y: 1004 } })
  expect clerk.advise(application, 25260, none)?.presses.size == 3
}

test "a way that the clerk sees at one time, it sees at any time up to that way's first press" {
  set_time_limit(120s)
  case = each(1..=cases.size)
  seed = each(4..8)
  var rng = random.new(seed), application = Application(deal_of(case, seed).paperwork)
  var now = rng.below(cycle)
  first_box = application.paperwork.forms[0].sheet.box_at(:approve, now)
  expect application.stamp(Press { time: now, point: first_box.center() })
  while application.status() == :open {
    times = List.filled_by(12, hours => now + hours * hour)
    answers = times.map(time => clerk.advise(application, time, none))
    ways = answers.filter_map(it => it?.presses)
    for way in ways {
      for index, time in times {
        if time <= way[0].time { expect answers[index] is not none }
      }
    }

    press = (rng.choice(ways) else return)[0]
    expect clerk.advise(application, press.time, none) is not none
    expect application.stamp(press)
    now = press.time
  }
}

// Asks again after every press, as the page does, and tries every way of being 30 units off both
// across and down, and a quarter of an hour early or late.
fn follow_every_way(attempt: Attempt, now: Int, earlier: Advice?, presses_left: Int) {
  advice = clerk.advise(attempt.application, now, earlier) else panic("the clerk gave up")
  expect advice.room.units == 30 and advice.presses.size == presses_left
  meant = advice.presses[0]
  if earlier is some(shown) { expect meant == shown.presses[1] }
  for minutes in [-15, 15] {
    for (x, y) in [(-30, -30), (-30, 30), (30, -30), (30, 30)] {
      made = Press { time: meant.time + minutes * minute, point: meant.point.plus(Point { x, y }) }
      var after = copy attempt
      expect after.stamp(made)
      if presses_left == 1 {
        expect after.seals() == 2
      } else {
        follow_every_way(after, made.time, advice, presses_left - 1)
      }
    }
  }
}

test "the first desks, and case 6, desk 2, are won with any mix of slips of 30 units" {
  set_time_limit(120s)
  (case, desk_number, presses) =
    each((1, 10, 3), (2, 7, 3), (3, 8, 4), (4, 7, 5), (5, 6, 4), (6, 8, 4), (6, 2, 4))
  var attempt = Attempt(deal_of(case, desk_number))
  attempt.take_advice()
  follow_every_way(attempt, 0, none, presses)
}

// The way that the clerk would see if it cared nothing for ample room.
fn tight_way(application: Application, now: Int) -> List<Press>? {
  clerk.find_plan(application, now, :tight)
    else try clerk.find_plan(application, now, :tight, notice: 0)
}

test "partway through an attempt, room costs no press and no way, and the spot holds" (seed: u16) {
  set_time_limit(120s)
  var rng = random.new(seed)
  deal = deal_of(rng.below(cases.size) + 1, seed)
  var application = Application(deal.paperwork), now = 0
  for press in deal.plan[..rng.below(deal.plan.size)] {
    expect application.stamp(press)
    now = press.time
  }

  now += rng.below(6 * hour)
  tight = tight_way(application, now) else return
  advice = clerk.advise(application, now, none) else panic("the clerk gave up")
  expect advice.presses.size <= tight.size
  if advice.room == :tight { expect advice.presses == tight }
  for press in advice.presses {
    made = unsteady(press, advice.room.units, edit rng)
    if application.status() == :granted { break }
    inked_at = (application.entries.last()?.press.time else 0) + reinking_time
    expect application.stamp(Press { ..made, time: max(made.time, inked_at) })
  }

  expect application.status() == :granted
}

test "a stricter office's plan suits an unsteady hand, and is never shorter than the usual one" (
  seed: u16,
  strictness: Strictness,
) {
  set_time_limit(120s)
  var rng = random.new(seed)
  number = rng.below(cases.size) + 1
  case = cases[number - 1]
  deal = (Office(deal_of(number, seed)).at(strictness) else return).deal
  expect case.par() <= deal.plan.size <= case.ink
  for _ in 0..10 {
    var application = Application(deal.paperwork)
    for press in deal.plan { _ = application.stamp(unsteady(press, 12, edit rng)) }
    expect application.status() == :granted
  }
}

test "the clerk's count at each first desk in each office, where only case 6 has one with no way" {
  set_time_limit(120s)
  (number, counts) = each(
    (1, [3, 3, 3, 3]),
    (2, [3, 3, 3, 3]),
    (3, [4, 4, 5, 5]),
    (4, [5, 5, 5, 6]),
    (5, [4, 4, 5, 5]),
    (6, [4, 4, 5, 0]),
  )

  usual = Office(deal_of(number))
  for strictness in 0..=3 {
    expect (usual.at(strictness)?.deal.plan.size else 0) == counts[strictness]
  }
}

import random
import ../rules/application { Application }
import ../rules/chances { chances, leeway, wobble }
import ../rules/deal { Deal, works }
import ../rules/dealer
import ../rules/geometry { Point }
import ../rules/office_time { cycle, hour }
import ../rules/outlook { fewest_presses }
import ../rules/sheet { Press, desk }

fn deal_of(case: Case, seed: Int) -> Deal { dealer.deal(case.recipe(), seed) else panic("no deal") }

test "every case is dealt at its par, and no sheet ever leaves the desk" {
  case = cases[each(0..cases.size)]
  deal = deal_of(case, each(0..8))
  expect deal.plan.size == case.par() and deal.paperwork.ink > case.par()
  for form in deal.paperwork.forms {
    for hours in 0..12 { expect desk.encloses(form.sheet.paper_at(hours * hour)) }
  }
}

test "a plan still works for a hand that's a little early, late or wide at every press" {
  deal = deal_of(cases[each(0..cases.size)], each(8..12))
  var rng = random.new(1)
  for _ in 0..50 {
    unsteady = deal.plan.map(press => {
      slip = Point { x: rng.between(-1, 1) * wobble, y: rng.between(-1, 1) * wobble }
      Press { time: press.time + rng.between(-2, 2) * leeway / 2, point: press.point.plus(slip) }
    })

    expect works(deal.paperwork, unsteady)
  }
}

test "after the first case, there isn't the ink to stamp the forms one at a time" {
  for case in cases[1..] { expect case.ink < case.forms.size }
}

test "every meeting that a case's advice tells of can be stamped, on any desk" {
  case = cases[each(0..cases.size)]
  found = chances(deal_of(case, each(12..20)).paperwork)
  expect any opening in 0..12 {
    case.meetings.all(meeting => {
      time = (opening + meeting.hours) * hour % cycle
      found.any(it => it.time == time and meeting.targets.all(target => it.targets.has(target)))
    })
  }
}

test "an application isn't called hopeless while a plan can still finish it" {
  deal = deal_of(cases[each(0..cases.size)], each(20..24))
  var application = Application(deal.paperwork)
  for done, press in deal.plan {
    needed = fewest_presses(deal.paperwork.forms, application.permits, press.time)
    expect 1 <= needed <= deal.plan.size - done
    expect application.stamp(press)
  }
}

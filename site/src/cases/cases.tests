import ../helpers/desks { deal_of }
import ../rules/chances { chances }
import ../rules/office { Office }
import ../rules/office_time { cycle, hour }
import ../rules/sheet { desk }

test "every deal has a press for each meeting and ink to spare, and no sheet leaves the desk" {
  number = each(1..=cases.size)
  (case, deal) = (cases[number - 1], deal_of(number, each(0..8)))
  expect deal.plan.size == case.meetings.size and deal.paperwork.ink > case.meetings.size
  for form in deal.paperwork.forms {
    for hours in 0..12 { expect desk.encloses(form.sheet.paper_at(hours * hour)) }
  }
}

test "after the first case, there isn't the ink to stamp the forms one at a time" {
  for case in cases[1..] { expect case.ink < case.forms.size }
}

test "every meeting that a case's tip tells of can be stamped, on any desk" {
  case = each(1..=cases.size)
  found = chances(deal_of(case, each(12..20)).paperwork, :tight)
  expect any opening in 0..12 {
    cases[case - 1].meetings.all(meeting => {
      time = (opening + meeting.hours) * hour % cycle
      found.any(it => it.time == time and meeting.targets.all(target => it.targets.has(target)))
    })
  }
}

test "the clerk's count at each first desk in each office, where only case 6 has one with no way" {
  set_time_limit(120s)
  (number, counts) = each(
    (1, [3, 3, 3, 3]),
    (2, [3, 3, 3, 3]),
    (3, [4, 4, 5, 5]),
    (4, [5, 5, 5, 6]),
    (5, [4, 4, 5, 5]),
    (6, [4, 4, 5, 0]),
  )

  usual = Office(deal_of(number))
  for strictness in 0..=3 {
    expect (usual.at(strictness)?.deal.plan.size else 0) == counts[strictness]
  }
}

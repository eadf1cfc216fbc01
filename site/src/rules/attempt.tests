import ./paperwork { Paperwork }
import ./samples { press, still_form }

fn seals_after(wasted: Int) -> Int {
  paperwork = Paperwork { forms: [still_form(0, 0)], ink: 5 }
  var attempt = Attempt(Deal.of(paperwork, [press(0, 100, 300)]) else panic("no deal"))
  for hours in 0..wasted { expect attempt.stamp(press(hours, 2000, 1500)) }
  _ = attempt.stamp(press(wasted, 100, 300))
  attempt.seals()
}

test "each press beyond the clerk's costs a seal, but a grant always keeps one" {
  expect List.filled_by(6, wasted => seals_after(wasted)) == [3, 2, 1, 1, 1, 0]
}

test "advice costs the third seal" {
  paperwork = Paperwork { forms: [still_form(0, 0)], ink: 5 }
  var attempt = Attempt(Deal.of(paperwork, [press(0, 100, 300)]) else panic("no deal"))
  attempt.take_advice()
  expect attempt.stamp(press(0, 100, 300)) and attempt.seals() == 2
}

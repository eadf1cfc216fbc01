import ../rules/paperwork { Paperwork }
import ../rules/samples { press, still_form }
import ../rules/sheet { Press }
import ./cases { cases }

// The first case's forms, lying still. B is beneath A, and C and D are by themselves.
fn minutes_of(presses: [Press]) -> List<Minute> {
  forms = [
    still_form(0, 0, hours: 5),
    still_form(0, 0, needs: [0], hours: 2),
    still_form(1000, 0, needs: [0]),
    still_form(0, 1000, needs: [1, 2]),
  ]
  var application = Application(Paperwork { forms, ink: 9 })
  for step in presses { expect application.stamp(step) }
  minutes(cases[0], application)
}

test "each expiry is minuted once, in order among the presses" {
  found =
    minutes_of([press(0, 100, 300), press(1, 100, 300), press(6, 1100, 300), press(13, 2000, 1500)])
  expect found.map(it => "{timestamp(it.time)}: {it.heading}") == [
    "Monday 12:00 pm: Press 1, through 2 sheets",
    "Monday 1:00 pm: Press 2, through 2 sheets",
    "Monday 3:00 pm: Permit B expired",
    "Monday 6:00 pm: Permit A expired",
    "Monday 6:00 pm: Press 3, through 1 sheet",
    "Tuesday 1:00 am: Press 4, through 0 sheets",
  ]
  expect found[5].aside.starts_with("The applicant stamped the desk")
}

test "a finding is given once, and a refusal names just what was missing" {
  found = minutes_of([press(0, 100, 300), press(1, 100, 300), press(2, 100, 1300)])
  expect found[0].notes[0].text == cases[0].forms[0].finding
  expect found[0].notes[1].text.starts_with(
    "This needed A to be valid already. The same press approved A"
  )
  expect found[1].notes[0].text.starts_with("Approved again.")
  expect found[1].notes[1].text == cases[0].forms[1].finding
  expect found[2].notes[0].text.starts_with("This needed C to be valid already. The applicant")
}

test "a timestamp goes past midnight and round the week" {
  expect timestamp(12 * hour - 1) == "Monday 11:59 pm"
  expect timestamp(12 * hour + 5 * minute) == "Tuesday 12:05 am"
  expect timestamp(7 * 24 * hour) == "Monday 12:00 pm"
}

test "a red box is minuted with the marks that it overruled, and a canceled permit never expires" {
  forms = [still_form(460, 0), still_form(0, 0), still_form(500, 200), still_form(0, 1000)]
  var application = Application(Paperwork { forms, ink: 3 })
  for step in [press(0, 100, 300), press(1, 560, 300), press(11, 2000, 1500)] {
    expect application.stamp(step)
  }

  found = minutes(cases[0], application)
  expect found.map(it => it.heading)
    == ["Press 1, through 1 sheet", "Press 2, through 3 sheets", "Press 3, through 0 sheets"]
  expect found[1].notes.map(it => "{letter(it.form)} {verdict(it.ruling)}")
    == ["A Overruled", "B Cancels all", "C No box"]
  expect found[1].notes[0].text.ends_with("had everything not been canceled.")
  expect found[1].notes[1].text.starts_with("The applicant asked for everything to be canceled.")
}

test "a renewal moves the expiry, which is minuted at its new time" {
  found = minutes_of([press(0, 100, 300), press(4, 330, 300), press(10, 2000, 1500)])
  expect found[1].notes[0].text.starts_with("Good for another 5 hours.")
  expect found[1].notes[1].text.starts_with("There was no valid permit to renew.")
  expect found[2..].map(it => "{timestamp(it.time)}: {it.heading}")
    == ["Monday 9:00 pm: Permit A expired", "Monday 10:00 pm: Press 3, through 0 sheets"]
}

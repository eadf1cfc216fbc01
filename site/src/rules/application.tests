import ./geometry { Point }
import ./office_time { hour }
import ./permit { Ruling }
import ./samples { press, still_form }

// The first form is by itself. The next two need it and lie one on the other. The last needs both.
fn shed(ink: Size = 9) -> Application {
  forms = [
    still_form(0, 0, hours: 5),
    still_form(1000, 0, needs: [0]),
    still_form(1020, 10, needs: [0]),
    still_form(0, 1000, needs: [1, 2]),
  ]
  Application(Paperwork { forms, ink })
}

fn rulings(edit application: Application, press: Press) -> List<Ruling?> {
  expect application.stamp(press)
  application.entries[application.entries.size - 1].marks.map(mark => mark?.ruling)
}

test "one press approves every sheet beneath it" {
  var application = shed()
  expect rulings(edit application, press(0, 100, 300)) == [:approved, none, none, none]
  expect rulings(edit application, press(1, 1100, 300)) == [none, :approved, :approved, none]
  expect application.entries[1].marks[1]?.spot == Point { x: 100, y: 300 }
  expect application.entries[1].marks[2]?.spot == Point { x: 80, y: 290 }
  expect application.status() == :open
  expect rulings(edit application, press(10, 100, 1300)) == [none, none, none, :approved]
  expect application.status() == :granted
  expect not application.stamp(press(11, 560, 300))
}

test "a prerequisite that's approved by the same press doesn't count" {
  forms = [still_form(0, 0), still_form(0, 0, needs: [0])]
  var application = Application(Paperwork { forms, ink: 2 })
  expect rulings(edit application, press(0, 100, 300)) == [:approved, :premature]
  expect rulings(edit application, press(1, 100, 300)) == [:approved, :approved]
}

test "a permit is valid until the second that it expires" (late: Bool) {
  var application = shed()
  expect application.stamp(press(0, 100, 300))
  time = if late { 5 * hour } else { 5 * hour - 1 }
  expect application.stamp(Press { time, point: Point { x: 1100, y: 300 } })
  expect application.permits[1].is_valid(time) == not late
}

test "a renewal needs no prerequisites, but can't revive a permit" {
  var application = shed()
  expect rulings(edit application, press(0, 330, 300))[0] == :nothing_to_renew
  expect application.stamp(press(1, 100, 300)) and application.stamp(press(2, 1100, 300))
  expect rulings(edit application, press(8, 1100, 300))[1] == :premature
  expect rulings(edit application, press(9, 1330, 300))[1] == :renewed
  expect application.permits[1] == :issued(19 * hour)
  expect rulings(edit application, press(10, 330, 300))[0] == :nothing_to_renew
}

test "a cancellation on a lower sheet voids everything, even the same press's approval" {
  forms = [still_form(0, 1000), still_form(460, 0), still_form(0, 0, needs: [0, 1])]
  var application = Application(Paperwork { forms, ink: 5 })
  expect application.stamp(press(0, 100, 1300))
  expect rulings(edit application, press(1, 560, 300)) == [none, :overruled, :cancels]
  expect application.permits == [:canceled, :unissued, :unissued]
}

test "a margin and the bare desk cost ink and change nothing" {
  var application = shed(ink: 2)
  expect rulings(edit application, press(0, 100, 100)) == [:in_margin, none, none, none]
  expect rulings(edit application, press(1, 2000, 1500)) == [none, none, none, none]
  expect application.permits.all(permit => permit == :unissued)
  expect application.status() == :out_of_ink and not application.stamp(press(2, 100, 300))
}

test "the stamp can't be pressed again until it's inked" {
  var application = shed()
  expect application.stamp(press(1, 100, 300))
  expect not application.can_press(hour + 29 * minute) and application.can_press(hour + 30 * minute)
}

test "the last drop of ink can still win" {
  var application = Application(Paperwork { forms: [still_form(0, 0)], ink: 1 })
  expect application.stamp(press(0, 100, 300)) and application.status() == :granted
}

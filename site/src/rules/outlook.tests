import ./geometry { rect }
import ./office_time { hour }
import ./paperwork { Paperwork }
import ./samples { press, still_form }

test "the longest missing chain stops at a valid permit" {
  forms = [still_form(0, 0), still_form(0, 0, needs: [0]), still_form(0, 0, needs: [0, 1])]
  expect fewest_presses(forms, [:unissued, :unissued, :unissued], 0) == 3
  expect fewest_presses(forms, [:unissued, :issued(5), :unissued], 4) == 2
  expect fewest_presses(forms, [:issued(9), :issued(5), :unissued], 4) == 1
  expect fewest_presses(forms, [:canceled, :issued(5), :unissued], 5) == 3
}

fn cues(application: Application, hours: Int) -> List<Text> {
  shown = highlights(application, hours * hour).filter(it => it.field != :cancel)
  shown.reversed().map(it => "{it.form} {it.field.name} {it.cue.name}")
}

test "the highlights follow the permits, and leave out a form that has served its purpose" {
  forms = [
    still_form(0, 0),
    still_form(1000, 0, needs: [0], hours: 2),
    still_form(0, 900, needs: [1]),
  ]
  var application = Application(Paperwork { forms, ink: 9 })
  expect cues(application, 0) == ["0 approve useful", "1 approve waiting", "2 approve waiting"]
  expect application.stamp(press(0, 100, 300)) and application.stamp(press(1, 1100, 300))
  expect cues(application, 2) == ["1 renew useful", "2 approve useful"]
  expect cues(application, 3) == ["0 renew useful", "1 approve useful", "2 approve waiting"]
  expect highlights(application, 2 * hour).count(it => it.cue == :dangerous) == 3
}

test "only boxes that would both count make an overlap" {
  forms = [still_form(0, 0), still_form(100, 50), still_form(20, 20, needs: [0, 1])]
  shown = highlights(Application(Paperwork { forms, ink: 9 }), 0)
  expect overlaps(forms, shown, 0) == [rect(125, 285, 110, 140)]
}

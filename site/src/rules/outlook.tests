import ../cases/cases { cases }
import ../helpers/desks { deal_of }
import ./geometry { rect }
import ./office_time { hour }
import ./paperwork { Paperwork }
import ./permit { marks_of }
import ./samples { press, still_form }
import ./sheet { Press }

test "the longest missing chain stops at a valid permit" {
  forms = [still_form(0, 0), still_form(0, 0, needs: [0]), still_form(0, 0, needs: [0, 1])]
  expect fewest_presses(forms, [:unissued, :unissued, :unissued], 0) == 3
  expect fewest_presses(forms, [:unissued, :issued(5), :unissued], 4) == 2
  expect fewest_presses(forms, [:issued(9), :issued(5), :unissued], 4) == 1
  expect fewest_presses(forms, [:canceled, :issued(5), :unissued], 5) == 3
}

fn cues(application: Application, hours: Int) -> List<Text> {
  shown = highlights(application, hours * hour).filter(it => it.field != :cancel)
  shown.reversed().map(it => "{it.form} {it.field.name} {it.cue.name}")
}

test "the highlights follow the permits, and leave out a form that has served its purpose" {
  forms = [
    still_form(0, 0),
    still_form(1000, 0, needs: [0], hours: 2),
    still_form(0, 900, needs: [1]),
  ]
  var application = Application(Paperwork { forms, ink: 9 })
  expect cues(application, 0) == ["0 approve useful", "1 approve waiting", "2 approve waiting"]
  expect application.stamp(press(0, 100, 300)) and application.stamp(press(1, 1100, 300))
  expect cues(application, 2) == ["1 renew useful", "2 approve useful"]
  expect cues(application, 3) == ["0 renew useful", "1 approve useful", "2 approve waiting"]
  expect highlights(application, 2 * hour).count(it => it.cue == :dangerous) == 3
}

test "nothing is lit as useful after a grant, even once its permit has expired" {
  forms = [still_form(0, 0), still_form(1000, 0, needs: [0], hours: 2)]
  var application = Application(Paperwork { forms, ink: 9 })
  expect application.stamp(press(0, 100, 300)) and application.stamp(press(1, 1100, 300))
  expect cues(application, each(1, 3, 20)).is_empty()
}

test "only boxes that would both count make an overlap" {
  forms = [still_form(0, 0), still_form(100, 50), still_form(20, 20, needs: [0, 1])]
  shown = highlights(Application(Paperwork { forms, ink: 9 }), 0)
  expect overlaps(forms, shown, 0) == [rect(125, 285, 110, 140)]
}

// A form goes in one of three piles, and `needs` has a bit for each earlier form.
type Pile = Int where 0 <= it < 3
type Hours = Int where 1 <= it <= 6
data Blank { pile: Pile, needs: u8, hours: Hours }
type Blanks = List<Blank> where 1 <= it.size <= 6
data Step { pile: Pile, field: Field, wait: Hours }

fn application_for(blanks: Blanks, ink: Size) -> Application {
  forms = List.filled_by(blanks.size, index => {
    blank = blanks[index]
    needs =
      List.filled_by(index, need => Size(need)).filter(need => ((blank.needs >> need) & 1) == 1)
    still_form(0, blank.pile * 600, needs: needs, hours: blank.hours)
  })

  Application(Paperwork { forms, ink })
}

fn press_in(pile: Pile, field: Field, hours: Int) -> Press {
  press(hours, 100 + 230 * Int(field), pile * 600 + 300)
}

// The page calls an application hopeless by this count, so it must never be too high.
test "no press or wait takes more than one off the presses that are needed" (
  blanks: Blanks,
  steps: List<Step>,
) {
  var application = application_for(blanks, steps.size), hours = 0
  forms = copy application.paperwork.forms
  for step in steps {
    needed = fewest_presses(forms, application.permits, hours * hour)
    hours += step.wait
    expect application.stamp(press_in(step.pile, step.field, hours))
    left = fewest_presses(forms, application.permits, hours * hour)
    expect left >= needed - 1
    expect (left == 0) == (application.status() == :granted)
    if left == 0 { return }
  }
}

test "each box is lit as what a press in it would do" (blanks: Blanks, steps: List<Step>) {
  var application = application_for(blanks, steps.size), hours = 0
  for step in steps {
    hours += step.wait
    shown = highlights(application, hours * hour)
    for lit in shown {
      trial = press_in(blanks[lit.form].pile, lit.field, hours)
      ruling = marks_of(application.paperwork, application.permits, trial)[lit.form]?.ruling
      match lit.cue {
        :useful => expect ruling is some(:approved | :renewed)
        :waiting => expect ruling == :premature
        :dangerous => expect ruling == :cancels
      }
    }

    expect every form in 0..blanks.size {
      shown.has(Highlight { form, field: :cancel, cue: :dangerous })
    }

    expect shown.any(lit => lit.cue == :useful and lit.field == :approve)
    if not application.stamp(press_in(step.pile, step.field, hours))
        or application.status() != :open {
      return
    }
  }
}

test "an application isn't called hopeless while a plan can still finish it" {
  deal = deal_of(each(1..=cases.size), each(20..24))
  var application = Application(deal.paperwork)
  for done, press in deal.plan {
    needed = fewest_presses(deal.paperwork.forms, application.permits, press.time)
    expect 1 <= needed <= deal.plan.size - done
    expect application.stamp(press)
  }
}

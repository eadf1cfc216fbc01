// What pencil presses would do. They're played on a copy of the application, by the very code that
// judges a real press.
import ./application { Application, Entry, presses_of }
import ./paperwork { Paperwork }
import ./regulations { are_allowed }
import ./sheet { Press }
import ./sketch { Sketch }

// What became of a pencil press, or would.
pub type Outcome = made(Entry) | case_closed | no_ink | reinking | used | missed

// The application as it would be after these presses. One that the stamp couldn't make does
// nothing.
pub fn after(real: Application, presses: [Press]) -> Application {
  claim result.paperwork == real.paperwork
  claim presses_of(result.entries) == accepted(real.paperwork, presses_of(real.entries), presses)
  claim every number, entry in real.entries { result.entries.get(number) == entry }

  var application = real
  for press in presses { _ = application.stamp(press) }
  application
}

// The `past` presses, and then each of the `tried` ones that the regulations allow in its turn.
spec fn accepted(paperwork: Paperwork, past: [Press], tried: [Press]) -> [Press] {
  last = tried.last() else return past
  earlier = accepted(paperwork, past, tried[..tried.size - 1])
  if are_allowed(paperwork, earlier + [last]) { earlier + [last] } else { earlier }
}

// An outcome for each of the sketch's presses.
pub fn outcomes(real: Application, sketch: Sketch, now: Int) -> List<Outcome> {
  claim result.size == sketch.items.size

  var application = real, found = List<Outcome>()
  for item in sketch.items {
    found.push(match item.standing(now) {
      :waiting => try_press(edit application, item.press)
      :used => :used
      :missed => :missed
    })
  }

  found
}

fn try_press(edit application: Application, press: Press) -> Outcome {
  if application.stamp(press) {
    return :made(application.entries[application.entries.size - 1])
  }

  match application.status() {
    :granted => :case_closed
    :out_of_ink => :no_ink
    :open => :reinking
  }
}

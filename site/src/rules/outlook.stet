// What's left to do in an application, and which boxes would help.
import ./application { Application }
import ./chances { Target }
import ./geometry { Rect }
import ./layout { Field }
import ./paperwork { Form }
import ./permit { Permit, are_valid }

// Whether a mark in this box would approve or renew a permit.
pub fn counts(forms: [Form], permits: [Permit], target: Target, time: Int) -> Bool {
  match target.field {
    :approve => are_valid(forms[target.form].needs, permits, time)
    :renew => permits[target.form].is_valid(time)
    :cancel => false
  }
}

// For each form, whether it's the goal, or is needed by a wanted form whose permit isn't valid.
fn wanted(forms: [Form], permits: [Permit], time: Int) -> List<Bool> {
  var is_wanted = List.filled_by(forms.size, index => index == forms.size - 1)
  for index, form in reverse forms {
    if not is_wanted[index] or permits[index].is_valid(time) { continue }
    for need in form.needs { is_wanted[need] = true }
  }

  is_wanted
}

// The longest chain of missing permits that ends at the goal. Each link takes a press of its own,
// however the sheets lie.
pub fn fewest_presses(forms: [Form], permits: [Permit], time: Int) -> Int {
  var chains = List<Int>()
  for index, form in forms {
    longest = form.needs.map(need => chains[need]).max() else 0
    chains.push(if permits[index].is_valid(time) { 0 } else { longest + 1 })
  }

  chains[forms.size - 1]
}

// How a box is picked out on the desk. One that's `waiting` will be useful once its prerequisites
// are valid.
pub type Cue = useful | waiting | dangerous

pub data Highlight { form: Size, field: Field, cue: Cue }

// The boxes that matter at this time, from the bottom sheet up.
pub fn highlights(application: Application, time: Int) -> List<Highlight> {
  claim if application.status() == :granted {
    every highlight in result { highlight.cue == :dangerous }
  }

  (forms, permits) = (application.paperwork.forms, application.permits)
  var found = List<Highlight>()
  for form, is_wanted in reverse wanted(forms, permits, time) {
    found.push(Highlight { form, field: :cancel, cue: :dangerous })
    if not is_wanted or application.status() == :granted { continue }
    field: Field = if permits[form].is_valid(time) { :renew } else { :approve }
    is_useful = counts(forms, permits, Target { form, field }, time)
    found.push(Highlight { form, field, cue: if is_useful { :useful } else { :waiting } })
  }

  found
}

// Each place where two useful boxes lie one on the other.
pub fn overlaps(forms: [Form], shown: [Highlight], time: Int) -> List<Rect> {
  useful = shown.filter(highlight => highlight.cue == :useful)
  areas = useful.map(highlight => forms[highlight.form].sheet.box_at(highlight.field, time))
  var found = List<Rect>()
  for index, area in areas {
    found.append(areas[index + 1..].filter_map(other => area.overlap(other)))
  }

  found
}

// What one press does to the permits.
import ./geometry { Point }
import ./layout { Field }
import ./paperwork { Form, Paperwork }
import ./regulations { is_canceling }
import ./sheet { Press }

pub type Permit = unissued | issued(until: Int) | canceled

pub fn Permit.is_valid(self, time: Int) -> Bool { self is :issued(until) and time < until }

// What the office makes of a mark.
pub type Ruling =
  | in_margin
  | approved
  | premature  // It's in the approval box, but a prerequisite wasn't valid.
  | renewed
  | nothing_to_renew
  | cancels
  | overruled  // It's in a box, but the same press canceled everything.

pub data Mark { spot: Point, ruling: Ruling }

pub fn are_valid(needs: [Size], permits: [Permit], time: Int) -> Bool {
  needs.all(need => permits[need].is_valid(time))
}

// The mark that a press leaves on each form, if it leaves one. Every mark is judged by the permits
// from before the press, so no form can lean on another that's stamped along with it.
pub fn marks_of(paperwork: Paperwork, before: [Permit], press: Press) -> List<Mark?> {
  require before.size == paperwork.forms.size
  claim are_fair(result, paperwork, before, press)
  claim every index, form in paperwork.forms { result[index]?.spot == form.sheet.mark(press) }

  is_canceled = paperwork.forms.any(form => form.sheet.field_hit(press) == :cancel)
  List.filled_by(before.size, index => {
    form = paperwork.forms[index]
    is_ready = are_valid(form.needs, before, press.time)
    is_held = before[index].is_valid(press.time)
    ruling = rule(form.sheet.field_hit(press), is_canceled, is_ready, is_held)
    form.sheet.mark(press).map(spot => Mark { spot, ruling })
  })
}

table rule(field: Field?, is_canceled: Bool, is_ready: Bool, is_held: Bool) -> Ruling {
  none     | _     | _     | _     => :in_margin
  :cancel  | _     | _     | _     => :cancels
  _        | true  | _     | _     => :overruled
  :approve | false | true  | _     => :approved
  :approve | false | false | _     => :premature
  :renew   | false | _     | true  => :renewed
  :renew   | false | _     | false => :nothing_to_renew
}

// The permits once these marks have taken effect.
pub fn permits_after(forms: [Form], before: [Permit], marks: [Mark?], time: Int) -> List<Permit> {
  require before.size == forms.size and marks.size == forms.size
  claim are_carried_out(marks, forms, before, time, result)

  is_canceled = marks.any(mark => mark?.ruling == :cancels)
  List.filled_by(forms.size, index => {
    if marks[index]?.ruling is some(:approved | :renewed) {
      Permit.issued(time + forms[index].lifetime)
    } else if is_canceled and before[index].is_valid(time) {
      Permit.canceled
    } else {
      before[index]
    }
  })
}

// Each form's ruling is the one that the press deserved. A form with no mark had no box hit.
pub spec fn are_fair(marks: [Mark?], paperwork: Paperwork, before: [Permit], press: Press) -> Bool {
  marks.size == paperwork.forms.size
    and before.size == paperwork.forms.size
    and every index, form in paperwork.forms {
      is_approval = form.sheet.is_hit(:approve, press)
      is_renewal = form.sheet.is_hit(:renew, press)
      is_void = is_canceling(paperwork, press)
      is_ready = every need in form.needs { before[need].is_valid(press.time) }
      is_held = before[index].is_valid(press.time)
      match marks[index]?.ruling else Ruling.in_margin {
        :approved => is_approval and is_ready and not is_void
        :premature => is_approval and not is_ready and not is_void
        :renewed => is_renewal and is_held and not is_void
        :nothing_to_renew => is_renewal and not is_held and not is_void
        :overruled => (is_approval or is_renewal) and is_void
        :cancels => form.sheet.is_hit(:cancel, press)
        :in_margin => every field: Field { not form.sheet.is_hit(field, press) }
      }
    }
}

// What became of each permit is just what the rulings say.
pub spec fn are_carried_out(
  marks: [Mark?],
  forms: [Form],
  before: [Permit],
  time: Int,
  after: [Permit],
) -> Bool {
  marks.size == forms.size
    and before.size == forms.size
    and after.size == forms.size
    and every index, form in forms {
      if marks[index]?.ruling is some(:approved | :renewed) {
        after[index] is :issued(until) and until == time + form.lifetime
      } else if before[index].is_valid(time) and any mark in marks { mark?.ruling == :cancels } {
        after[index] == :canceled
      } else {
        after[index] == before[index]
      }
    }
}

// What one press does to the permits.
import ./geometry { Point }
import ./layout { Field }
import ./paperwork { Form, Paperwork }
import ./sheet { Press }

pub type Permit = unissued | issued(until: Int) | canceled

pub fn Permit.is_valid(self, time: Int) -> Bool { self is :issued(until) and time < until }

// What the office makes of a mark.
pub type Ruling =
  | in_margin
  | approved
  | premature  // It's in the approval box, but a prerequisite wasn't valid.
  | renewed
  | nothing_to_renew
  | cancels
  | overruled  // It's in a box, but the same press canceled everything.

pub data Mark { spot: Point, ruling: Ruling }

pub fn are_valid(needs: [Size], permits: [Permit], time: Int) -> Bool {
  needs.all(need => permits[need].is_valid(time))
}

// The mark that a press leaves on each form, if it leaves one. Every mark is judged by the permits
// from before the press, so no form can lean on another that's stamped along with it.
pub fn marks_of(paperwork: Paperwork, before: [Permit], press: Press) -> List<Mark?> {
  require before.size == paperwork.forms.size

  is_canceled = paperwork.forms.any(form => form.sheet.field_hit(press) == :cancel)
  List.filled_by(before.size, index => {
    form = paperwork.forms[index]
    is_ready = are_valid(form.needs, before, press.time)
    is_held = before[index].is_valid(press.time)
    ruling = rule(form.sheet.field_hit(press), is_canceled, is_ready, is_held)
    form.sheet.mark(press).map(spot => Mark { spot, ruling })
  })
}

table rule(field: Field?, is_canceled: Bool, is_ready: Bool, is_held: Bool) -> Ruling {
  none     | _     | _     | _     => :in_margin
  :cancel  | _     | _     | _     => :cancels
  _        | true  | _     | _     => :overruled
  :approve | false | true  | _     => :approved
  :approve | false | false | _     => :premature
  :renew   | false | _     | true  => :renewed
  :renew   | false | _     | false => :nothing_to_renew
}

// The permits once these marks have taken effect.
pub fn permits_after(forms: [Form], before: [Permit], marks: [Mark?], time: Int) -> List<Permit> {
  require before.size == forms.size and marks.size == forms.size

  is_canceled = marks.any(mark => mark?.ruling == :cancels)
  List.filled_by(forms.size, index => {
    if marks[index]?.ruling is some(:approved | :renewed) {
      Permit.issued(time + forms[index].lifetime)
    } else if is_canceled and before[index].is_valid(time) {
      Permit.canceled
    } else {
      before[index]
    }
  })
}

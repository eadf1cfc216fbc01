// The rules of the game, said of nothing but the paperwork and a list of presses. None of this is
// ever run. It's what the claims hold the code to, so it shares no code with permit.stet.
import ./office_time { hour }
import ./paperwork { Paperwork }
import ./sheet { Press }

// The presses can all be made, and the last of them wins the permit that the applicant came for.
pub spec fn wins(paperwork: Paperwork, presses: [Press]) -> Bool {
  are_allowed(paperwork, presses) and ends_in_grant(paperwork, presses)
}

// Each press has ink, comes half an hour or more after the last, and finds the case still open.
pub spec fn are_allowed(paperwork: Paperwork, presses: [Press]) -> Bool {
  presses.size <= paperwork.ink and every done in 1..presses.size {
    presses[done].time - presses[done - 1].time >= hour / 2
      and not ends_in_grant(paperwork, presses[..done])
  }
}

pub spec fn ends_in_grant(paperwork: Paperwork, presses: [Press]) -> Bool {
  last = presses.last() else return false
  goal = paperwork.forms[paperwork.forms.size - 1]
  goal.sheet.is_hit(:approve, last)
    and not is_canceling(paperwork, last)
    and every need in goal.needs {
      is_held(paperwork, presses[..presses.size - 1], need, last.time)
    }
}

// Whether a form's permit is valid at some time after these presses.
pub spec fn is_held(paperwork: Paperwork, presses: [Press], index: Int, time: Int) -> Bool {
  last = presses.last() else return false
  form = paperwork.forms.get(index) else return false
  if is_canceling(paperwork, last) { return false }

  earlier = presses[..presses.size - 1]
  is_approved = form.sheet.is_hit(:approve, last)
    and every need in form.needs { is_held(paperwork, earlier, need, last.time) }
  is_renewed = form.sheet.is_hit(:renew, last) and is_held(paperwork, earlier, index, last.time)
  if is_approved or is_renewed { return time < last.time + form.lifetime }
  is_held(paperwork, earlier, index, time)
}

pub spec fn is_canceling(paperwork: Paperwork, press: Press) -> Bool {
  any form in paperwork.forms { form.sheet.is_hit(:cancel, press) }
}

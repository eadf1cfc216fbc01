// Whether a whole plan leaves room for a human hand.
import ./application { Application, presses_of, reinking_time }
import ./chances { is_clear, is_in_step, is_sure_hit }
import ./paperwork { Paperwork }
import ./permit { Permit, are_valid }
import ./regulations { are_allowed, ends_in_grant, is_held, wins }
import ./room { Room, is_near, leeway }
import ./sheet { Press }

// The plan can be begun after the `past` presses, and it wins with any mix of slips that are within
// the room, provided that its first press finds the stamp inked. A lucky slip may win before the
// plan's last press.
pub spec fn survives_slips(paperwork: Paperwork, past: [Press], plan: [Press], room: Room) -> Bool {
  follows(paperwork, past, plan, plan, room) and every made: List<Press> {
    if follows(paperwork, past, made, plan, room) { has_win(paperwork, past + made) }
  }
}

spec fn follows(
  paperwork: Paperwork,
  past: [Press],
  made: [Press],
  plan: [Press],
  room: Room,
) -> Bool {
  first = made.first() else return false
  are_allowed(paperwork, past + [first])
    and made.size == plan.size
    and every index, press in made { is_near(press, plan[index], room) }
}

spec fn has_win(paperwork: Paperwork, presses: [Press]) -> Bool {
  any done in 0..=presses.size { wins(paperwork, presses[..done]) }
}

pub fn is_sound(application: Application, plan: [Press], room: Room) -> Bool {
  spec past = presses_of(application.entries)
  claim if result { survives_slips(application.paperwork, past, plan, room) }

  first = plan.first() else return false
  has_ink = application.can_press(first.time) and plan.size <= application.ink_left()
  if not (has_ink and is_unhurried(plan) and gains_goal(application, plan, room)) { return false }
  prove every made: List<Press> {
    if follows(application.paperwork, past, made, plan, room) {
      has_win(application.paperwork, past + made)
    }
  } by {
    if follows(application.paperwork, past, made, plan, room) {
      stays_open(application.paperwork, past + made)
    }
  }

  true
}

// The clerk's check, without its proviso.
pub fn is_sure_win(application: Application, plan: [Press], room: Room, now: Int) -> Bool {
  spec past = presses_of(application.entries)
  claim if result { always_wins(application.paperwork, past, plan, room, now) }

  first = plan.first() else return false
  is_surely_inked(application, first, now) and is_sound(application, plan, room)
}

// Any mix of slips within the room wins, if it begins now or later.
pub spec fn always_wins(
  paperwork: Paperwork,
  past: [Press],
  plan: [Press],
  room: Room,
  now: Int,
) -> Bool {
  every made: List<Press> {
    if made.size == plan.size
        and every index, press in made { press.time >= now and is_near(press, plan[index], room) } {
      has_win(paperwork, past + made)
    }
  }
}

// The stamp is ready for this press, however early it comes.
pub fn is_surely_inked(application: Application, press: Press, now: Int) -> Bool {
  application.can_press(max(now, press.time - leeway))
}

// There's time to re-ink even between a late press and an early one.
pub fn is_unhurried(plan: [Press]) -> Bool {
  every next in 1..plan.size {
    plan[next].time - plan[next - 1].time >= reinking_time + 2 * leeway
  }
}

// Plays the plan as the unluckiest hand would.
fn gains_goal(application: Application, plan: [Press], room: Room) -> Bool {
  require plan.size > 0
  spec past = presses_of(application.entries)
  claim every made: List<Press> {
    if result and made.size == plan.size and is_on_course(past, made, plan, room) {
      holds_goal(application.paperwork, past + made)
    }
  }

  paperwork = application.paperwork
  var permits = application.permits
  for done, press in plan {
    invariant every made: List<Press> {
      if made.size == done and is_on_course(past, made, plan, room) {
        are_held(paperwork, past + made, permits)
      }
    }

    after = sure_permits(application, permits, press, room) else return false
    prove every made: List<Press> {
      if made.size == done + 1 and is_on_course(past, made, plan, room) {
        are_held(paperwork, past + made, after)
      }
    } by {
      if made.size == done + 1 and is_on_course(past, made, plan, room) {
        prove is_on_course(past, made[..done], plan, room)
      }
    }

    permits = after
  }

  permits[paperwork.goal()].is_valid(plan[plan.size - 1].time + leeway)
}

// The permits that a later press is sure to leave, or none if it might hit a box that cancels. It
// might be late for the permits that it needs and early for those that it gives, so this assumes
// both.
pub fn sure_permits(
  application: Application,
  before: [Permit],
  press: Press,
  room: Room,
) -> List<Permit>? {
  require before.size == application.permits.size
  spec past = presses_of(application.entries)
  claim if result is some(after) { after.size == before.size }
  claim every made: List<Press> {
    if result is some(after)
        and made.last() is some(last)
        and is_near(last, press, room)
        and are_spaced(past + made)
        and are_held(application.paperwork, past + made[..made.size - 1], before) {
      are_held(application.paperwork, past + made, after)
    }
  } by {
    if made.size > 0 {
      prove (past + made)[..past.size + made.size - 1] == past + made[..made.size - 1]
      expire_in_time(application.paperwork, past + made[..made.size - 1])
    }
  }

  paperwork = application.paperwork
  is_safe = paperwork.forms.all(
    form => is_in_step(form.sheet.track, press.time) and is_clear(form.sheet, press, room)
  )
  if not is_safe { return none }
  (early, late) = (press.time - leeway, press.time + leeway)
  List.filled_by(before.size, index => {
    form = paperwork.forms[index]
    is_approved =
      is_sure_hit(form.sheet, :approve, press, room) and are_valid(form.needs, before, late)
    is_renewed = is_sure_hit(form.sheet, :renew, press, room) and before[index].is_valid(late)
    if is_approved or is_renewed { Permit.issued(early + form.lifetime) } else { before[index] }
  })
}

// From the last of the presses on, the applicant has at least these permits.
spec fn are_held(paperwork: Paperwork, presses: [Press], permits: [Permit]) -> Bool {
  every index, permit in permits {
    every time: Int {
      if permit.is_valid(time) and (presses.is_empty() or time >= presses[presses.size - 1].time) {
        is_held(paperwork, presses, index, time)
      }
    }
  }
}

// The presses that were made are the plan's first few, give or take some slips.
spec fn is_on_course(past: [Press], made: [Press], plan: [Press], room: Room) -> Bool {
  opaque

  made.size <= plan.size
    and are_spaced(past + made)
    and every index, press in made { is_near(press, plan[index], room) }
}

spec fn holds_goal(paperwork: Paperwork, presses: [Press]) -> Bool {
  any time: Int { is_held(paperwork, presses, paperwork.forms.size - 1, time) }
}

spec fn are_spaced(presses: [Press]) -> Bool {
  every next in 1..presses.size { presses[next].time - presses[next - 1].time >= reinking_time }
}

// No permit has more than its lifetime left, so an approval that a slip adds can't shorten one.
proof fn expire_in_time(paperwork: Paperwork, presses: [Press]) {
  claim every index, form in paperwork.forms {
    every time: Int {
      if are_spaced(presses) and is_held(paperwork, presses, index, time) {
        presses.last() is some(last) and time < last.time + form.lifetime
      }
    }
  }

  if presses.size > 0 { expire_in_time(paperwork, presses[..presses.size - 1]) }
}

// Until some press wins, the case is open and the goal isn't held.
proof fn stays_open(paperwork: Paperwork, presses: [Press]) {
  require are_spaced(presses) and presses.size <= paperwork.ink
  claim if not has_win(paperwork, presses) {
    are_allowed(paperwork, presses)
      and not ends_in_grant(paperwork, presses)
      and not holds_goal(paperwork, presses)
  }

  if presses.size > 0 { stays_open(paperwork, presses[..presses.size - 1]) }
}

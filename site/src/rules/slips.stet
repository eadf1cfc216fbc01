// Whether a whole plan leaves room for a human hand.
import ./chances { is_near }
import ./paperwork { Paperwork }
import ./regulations { are_allowed, wins }
import ./sheet { Press }

// The plan can be begun after the `past` presses, and it wins with any mix of slips, provided that
// its first press finds the stamp inked. A lucky slip may win before the plan's last press.
pub spec fn survives_slips(paperwork: Paperwork, past: [Press], plan: [Press]) -> Bool {
  follows(paperwork, past, plan, plan) and every made: List<Press> {
    if follows(paperwork, past, made, plan) { has_win(paperwork, past + made) }
  }
}

spec fn follows(paperwork: Paperwork, past: [Press], made: [Press], plan: [Press]) -> Bool {
  first = made.first() else return false
  are_allowed(paperwork, past + [first])
    and made.size == plan.size
    and every index, press in made { is_near(press, plan[index]) }
}

spec fn has_win(paperwork: Paperwork, presses: [Press]) -> Bool {
  any done in 0..=presses.size { wins(paperwork, presses[..done]) }
}

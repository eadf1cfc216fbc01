import ./application { Application, presses_of }
import ./paperwork { Paperwork }
import ./regulations { wins }
import ./sheet { Press }

// Paperwork that comes with a way to finish it. The page plays nothing but a Deal, and no other
// file can make one, so neither the dealer nor the clerk has to be trusted.
pub type Deal { pub readonly paperwork: Paperwork, pub readonly plan: List<Press> }
  claim wins(@paperwork, @plan)

pub fn Deal.of(paperwork: Paperwork, plan: List<Press>) -> Deal? {
  claim (result is not none) == works(paperwork, plan)
  claim if result is some(deal) { deal.paperwork == paperwork and deal.plan == plan }

  if works(paperwork, plan) { Deal { paperwork, plan } } else { none }
}

// Plays the presses by the same rules as a player's. Each has to be allowed, and the last has to
// win.
pub fn works(paperwork: Paperwork, plan: [Press]) -> Bool {
  claim result == wins(paperwork, plan)
  claim if result { 1 <= plan.size <= paperwork.ink }

  finishes(Application(paperwork), plan)
}

fn finishes(start: Application, plan: [Press]) -> Bool {
  claim result == wins(start.paperwork, presses_of(start.entries) + plan)
  claim if result { plan.size <= start.ink_left() }

  // Nothing is won without stamping the goal's own approval box.
  claim if result and start.status() != :granted {
    plan.last() is some(last) and approves_goal(start.paperwork, last)
  }

  var application = start
  for done, press in plan {
    invariant presses_of(application.entries) == presses_of(start.entries) + plan[..done]

    if not application.stamp(press) { return false }
  }

  application.status() == :granted
}

spec fn approves_goal(paperwork: Paperwork, press: Press) -> Bool {
  paperwork.forms[paperwork.goal()].sheet.is_hit(:approve, press)
}

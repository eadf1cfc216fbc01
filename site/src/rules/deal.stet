import ./application { Application, presses_of }
import ./paperwork { Paperwork }
import ./regulations { wins }
import ./sheet { Press }

// Paperwork that comes with a way to finish it. The page plays nothing but a Deal, and no other
// file can make one, so neither the dealer nor the clerk has to be trusted.
pub type Deal { pub readonly paperwork: Paperwork, pub readonly plan: List<Press> }
  claim wins(@paperwork, @plan)

pub fn Deal.of(paperwork: Paperwork, plan: List<Press>) -> Deal? {
  claim (result is not none) == works(paperwork, plan)
  claim if result is some(deal) { deal.paperwork == paperwork and deal.plan == plan }

  if works(paperwork, plan) { Deal { paperwork, plan } } else { none }
}

// Plays the presses by the same rules as a player's. Each has to be allowed, and the last has to
// win.
pub fn works(paperwork: Paperwork, plan: [Press]) -> Bool {
  claim result == wins(paperwork, plan)

  var application = Application(paperwork)
  for done, press in plan {
    invariant presses_of(application.entries) == plan[..done]

    if not application.stamp(press) { return false }
  }

  application.status() == :granted
}

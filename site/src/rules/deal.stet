import ./application { Application }
import ./paperwork { Paperwork }
import ./sheet { Press }

// Paperwork that comes with a way to finish it. The page plays nothing but a Deal, and no other
// file can make one, so neither the dealer nor the clerk has to be trusted.
pub type Deal { pub readonly paperwork: Paperwork, pub readonly plan: List<Press> }
  claim works(@paperwork, @plan)

pub fn Deal.of(paperwork: Paperwork, plan: List<Press>) -> Deal? {
  claim (result is not none) == works(paperwork, plan)
  claim if result is some(deal) { deal.paperwork == paperwork and deal.plan == plan }

  if works(paperwork, plan) { Deal { paperwork, plan } } else { none }
}

// Plays the presses by the same rules as a player's. Each has to be allowed, and the last has to
// win.
pub fn works(paperwork: Paperwork, plan: [Press]) -> Bool {
  claim if result { 1 <= plan.size <= paperwork.ink }

  var application = Application(paperwork)
  for press in plan {
    if not application.stamp(press) { return false }
  }

  application.status() == :granted
}

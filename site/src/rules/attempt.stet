import ./application { Application }
import ./deal { Deal }
import ./sheet { Press }

// What the page plays: an application for the very paperwork that was dealt.
pub type Attempt { pub readonly deal: Deal, pub readonly application: Application }
  claim @application.paperwork == @deal.paperwork

pub fn Attempt.new(take deal: Deal) -> Attempt {
  application = Application(deal.paperwork)
  Attempt { deal, application }
}

pub fn Attempt.stamp(edit self, press: Press) -> Bool { @application.stamp(press) }

import ./application { Application }
import ./deal { Deal }
import ./sheet { Press }

// What the page plays: an application for the very paperwork that was dealt.
pub type Attempt {
  pub readonly deal: Deal,
  pub readonly application: Application,
  pub readonly was_advised: Bool = false,
}
  claim @application.paperwork == @deal.paperwork

pub fn Attempt.new(take deal: Deal) -> Attempt {
  application = Application(deal.paperwork)
  Attempt { deal, application }
}

pub fn Attempt.stamp(edit self, press: Press) -> Bool { @application.stamp(press) }

pub fn Attempt.take_advice(edit self) { @was_advised = true }

pub type Seals = Int where 0 <= it <= 3

// Three seals for matching the clerk, two for one press more, and one for any other grant. Taking
// the clerk's advice gives up the third.
pub fn Attempt.seals(self) -> Seals {
  claim (result > 0) == (@application.status() == :granted)
  claim if result == 3 {
    @application.entries.size <= @deal.plan.size and not @was_advised
  }

  if @application.status() != :granted { return 0 }
  extra_presses = @application.entries.size - @deal.plan.size
  (3 - extra_presses).clamp(1, if @was_advised { 2 } else { 3 })
}

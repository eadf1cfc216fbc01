import ./application { Application, presses_of }
import ./deal { Deal }
import ./sheet { Press }

// What the page plays: an application for the very paperwork that was dealt.
pub type Attempt {
  pub readonly deal: Deal,
  pub readonly application: Application,
  pub readonly was_advised: Bool = false,
}
  claim @application.paperwork == @deal.paperwork
  // The deal is never swapped, and advice that was taken is never forgotten.
  claim every method {
    @deal == old @deal and (@was_advised or not old @was_advised)
  }

pub fn Attempt.new(take deal: Deal) -> Attempt {
  claim result.deal == deal and result.application.entries.is_empty() and not result.was_advised

  application = Application(deal.paperwork)
  Attempt { deal, application }
}

// An Application's own claims say what follows from the presses on its record.
pub fn Attempt.stamp(edit self, press: Press) -> Bool {
  claim result == old @application.can_press(press.time)
  claim if not result { identical(self, old self) }
  claim if result {
    presses_of(@application.entries) == presses_of(old @application.entries) + [press]
  }

  claim @was_advised == old @was_advised

  @application.stamp(press)
}

pub fn Attempt.take_advice(edit self) {
  claim @was_advised and @application == old @application

  @was_advised = true
}

pub type Seals = Int where 0 <= it <= 3

// Three seals for matching the clerk, two for one press more, and one for any other grant. Taking
// the clerk's advice gives up the third.
pub fn Attempt.seals(self) -> Seals {
  claim (result > 0) == (@application.status() == :granted)
  spec presses = @application.entries.size
  claim (result == 3) == (result > 0 and presses <= @deal.plan.size and not @was_advised)
  claim (result == 1) == (result > 0 and presses > @deal.plan.size + 1)

  if @application.status() != :granted { return 0 }
  extra_presses = @application.entries.size - @deal.plan.size
  (3 - extra_presses).clamp(1, if @was_advised { 2 } else { 3 })
}

// The same desk in a stricter office, where every permit lasts less long.
import ./deal { Deal }
import ./dealer
import ./office_time { hour }
import ./paperwork { Form, Paperwork }
import ./room { Room }
import ./slips { survives_slips }

// How many hours come off each permit. It's 0 in the usual office.
pub type Strictness = Int where 0 <= it <= 3

// `usual` is the desk as the dealer laid it, and `deal` is what this office makes of it.
pub type Office {
  pub readonly usual: Deal,
  pub readonly strictness: Strictness,
  pub readonly deal: Deal,
}
  claim is_shortened(@deal.paperwork, @usual.paperwork, @strictness)
  claim if @strictness == 0 { @deal == @usual }

// Nothing differs but the lifetimes, and each of those by just the strictness.
spec fn is_shortened(strict: Paperwork, usual: Paperwork, strictness: Strictness) -> Bool {
  strict.ink == usual.ink
    and strict.forms.size == usual.forms.size
    and every index, form in strict.forms {
      form.sheet == usual.forms[index].sheet
        and form.needs == usual.forms[index].needs
        and form.lifetime == usual.forms[index].lifetime - strictness * hour
    }
}

pub fn Office.new(usual: Deal) -> Office {
  claim result.usual == usual and result.strictness == 0

  Office { usual, strictness: 0, deal: usual }
}

// The same desk at another strictness. It's none if the clerk can't find a way through it there.
pub fn Office.at(self, strictness: Strictness) -> Office? {
  claim if strictness == 0 { result is not none }
  claim if result is some(office) { office.usual == @usual and office.strictness == strictness }

  // The harm: nobody is given a stricter desk that only a machine could finish.
  claim if result is some(office) and strictness > 0 {
    any room: Room {
      survives_slips(office.deal.paperwork, [], office.deal.plan, room)
    }
  }

  if strictness == 0 { return Office(@usual) }
  cut = strictness * hour
  if @usual.paperwork.forms.any(form => form.lifetime <= cut) { return none }
  forms = @usual.paperwork.forms.map(form => Form { ..form, lifetime: form.lifetime - cut })
  deal = try dealer.deal_as_laid(Paperwork { forms, ink: @usual.paperwork.ink })
  Office { usual: @usual, strictness, deal }
}

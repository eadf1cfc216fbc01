import ./samples { still_form }

// A permit that lasts this long, and then a goal that needs it.
fn usual_office(hours: Int) -> Office {
  forms = [still_form(0, 0, hours: hours), still_form(1000, 0, needs: [0])]
  Office(dealer.deal_as_laid(Paperwork { forms, ink: 3 }) else panic("no deal"))
}

fn lifetimes(office: Office?) -> List<Int>? {
  office?.deal.paperwork.forms.map(form => form.lifetime / hour)
}

test "a strictness counts from the usual office, whichever was in force" {
  usual = usual_office(8)
  strictest = usual.at(3) else panic("refused")
  expect lifetimes(strictest) == [5, 7] and lifetimes(strictest.at(1)) == [7, 9]
  expect strictest.at(0) == usual
}

test "there's no office where a permit is too brief for a hand, or has no time at all" {
  usual = usual_office(3)
  expect usual.at(each(1, 2, 3)) is none
  expect lifetimes(usual_office(4).at(1)) == [3, 9]
}

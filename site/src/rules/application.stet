// An application for some paperwork: the permits that are held, and the record of every press.
import ./office_time { minute }
import ./paperwork { Paperwork }
import ./permit { Mark, Permit, Ruling, are_carried_out, are_fair, marks_of, permits_after }
import ./regulations { are_allowed, ends_in_grant, is_canceling, is_held }
import ./sheet { Press }

// The stamp goes back to its pad after a press, so a quick second click costs no ink.
pub const reinking_time = 30 * minute

pub type Status = open | granted | out_of_ink

// `before` and `marks` have an item for each form.
pub data Entry { press: Press, before: List<Permit>, marks: List<Mark?> }

pub fn Entry.forms_ruled(self, ruling: Ruling) -> List<Size> {
  claim every form in result { form < @marks.size and @marks[form]?.ruling == ruling }
  claim every form, mark in @marks {
    if mark?.ruling == ruling { result.has(form) }
  }

  claim result.size == @marks.count(mark => mark?.ruling == ruling)

  var forms = List<Size>()
  for form, mark in @marks {
    if mark?.ruling == ruling { forms.push(form) }
  }

  forms
}

pub fn Entry.has(self, ruling: Ruling) -> Bool { @marks.any(mark => mark?.ruling == ruling) }

// How many permits the press approved or renewed.
pub fn Entry.successes(self) -> Int {
  claim result == @marks.count(mark => mark?.ruling is some(:approved | :renewed))

  @forms_ruled(:approved).size + @forms_ruled(:renewed).size
}

pub type Application {
  pub readonly paperwork: Paperwork,
  pub readonly permits: List<Permit>,
  pub readonly entries: List<Entry>,
}
  claim @permits.size == @paperwork.forms.size
  claim @entries.size <= @paperwork.ink
  // The record has every sheet marked where it lay, for every press there has been.
  claim every entry in @entries {
    entry.marks.size == @permits.size and every index, form in @paperwork.forms {
      entry.marks[index]?.spot == form.sheet.mark(entry.press)
    }
  }
  // Every ruling on record is the one that its press deserved.
  claim every entry in @entries { are_fair(entry.marks, @paperwork, entry.before, entry.press) }
  // The record accounts for the permits: there were none at first, and each entry's rulings turn
  // its `before` into the next one's, or into the permits of today.
  claim every permit in permits_before(@entries, 0, @permits) { permit == :unissued }
  claim every number, entry in @entries {
    after = permits_before(@entries, number + 1, @permits)
    are_carried_out(entry.marks, @paperwork.forms, entry.before, entry.press.time, after)
  }
  // The presses kept to the regulations, and the permits are the ones that those give for them.
  claim are_allowed(@paperwork, presses_of(@entries))
  claim every index, permit in @permits {
    every time: Int {
      if @entries.is_empty() or time >= @entries[@entries.size - 1].press.time {
        permit.is_valid(time) == is_held(@paperwork, presses_of(@entries), index, time)
      }
    }
  }
  claim (@permits[@permits.size - 1] is :issued(_))
    == ends_in_grant(@paperwork, presses_of(@entries))

pub spec fn presses_of(entries: [Entry]) -> [Press] { entries.map(entry => entry.press) }

spec fn permits_before(entries: [Entry], number: Int, today: [Permit]) -> [Permit] {
  if 0 <= number < entries.size { entries[number].before } else { today }
}

pub fn Application.new(take paperwork: Paperwork) -> Application {
  claim result.entries.is_empty() and every permit in result.permits { permit == :unissued }

  permits = List.filled(paperwork.forms.size, Permit.unissued)
  Application { paperwork, permits, entries: [] }
}

pub fn Application.ink_left(self) -> Size { @paperwork.ink - @entries.size }

pub fn Application.status(self) -> Status {
  spec is_granted = ends_in_grant(@paperwork, presses_of(@entries))
  claim (result == :granted) == is_granted
  claim (result == :open) == (not is_granted and @entries.size < @paperwork.ink)

  if @permits[@paperwork.goal()] is :issued(_) { return :granted }
  if @ink_left() == 0 { :out_of_ink } else { :open }
}

pub fn Application.can_press(self, time: Int) -> Bool {
  is_inked = if @entries.last() is some(last) {
    time >= last.press.time + reinking_time
  } else {
    true
  }

  @status() == :open and is_inked
}

// Brings the stamp down. Returns false, and does nothing, if it can't be pressed at that time.
pub fn Application.stamp(edit self, press: Press) -> Bool {
  claim result == old @can_press(press.time)
  claim result == are_allowed(@paperwork, presses_of(old @entries) + [press])
  claim if result { presses_of(@entries) == presses_of(old @entries) + [press] }
  claim if not result { identical(self, old self) }
  claim @paperwork == old @paperwork

  // The record is only added to, and its new entry has the permits from before the press.
  claim every number, entry in old @entries { @entries.get(number) == entry }
  claim if result { @entries.last()?.before == old @permits }

  // The rule: each permit is issued afresh, canceled or left alone, by the boxes that were hit.
  claim if result {
    every index, form in @paperwork.forms {
      was = old @permits[index]
      if is_canceling(@paperwork, press) {
        @permits[index] == if was.is_valid(press.time) { Permit.canceled } else { was }
      } else if earns(old self, index, press) {
        @permits[index] is :issued(until) and until == press.time + form.lifetime
      } else {
        @permits[index] == was
      }
    }
  }

  // The harm: nobody comes by a permit unless every prerequisite was valid before the press.
  claim every index, form in @paperwork.forms {
    if @permits[index].is_valid(press.time) and not old @permits[index].is_valid(press.time) {
      every need in form.needs { old @permits[need] is :issued(until) and press.time < until }
    }
  }

  // Nor does anybody lose one without hitting a box that cancels everything.
  claim every index, permit in old @permits {
    if permit.is_valid(press.time) and not is_canceling(@paperwork, press) {
      @permits[index].is_valid(press.time)
    }
  }

  if not @can_press(press.time) { return false }
  marks = marks_of(@paperwork, @permits, press)
  after = permits_after(@paperwork.forms, @permits, marks, press.time)
  @entries.push(Entry { press, before: replace(edit @permits, after), marks })
  true
}

// The press is in the form's approval box while all its prerequisites are valid, or in its renewal
// box while its own permit is.
spec fn earns(before: Application, index: Int, press: Press) -> Bool {
  form = before.paperwork.forms[index]
  is_ready = every need in form.needs { before.permits[need].is_valid(press.time) }
  is_in_hand = before.permits[index].is_valid(press.time)
  (form.sheet.is_hit(:approve, press) and is_ready)
    or (form.sheet.is_hit(:renew, press) and is_in_hand)
}

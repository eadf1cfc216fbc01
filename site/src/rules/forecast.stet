// What pencil presses would do. They're played on a copy of the application, by the very code that
// judges a real press.
import ./application { Application, Entry, presses_of }
import ./blame { Fault, find_fault, find_sleeper }
import ./paperwork { Paperwork }
import ./permit { are_fair }
import ./regulations { are_allowed, wins }
import ./room { Room }
import ./sheet { Press }
import ./sketch { Sketch }
import ./slips { always_wins, is_sure_win }

// What became of a pencil press, or would.
pub type Outcome = made(Entry) | case_closed | no_ink | reinking | used | missed

// The application as it would be after these presses. One that the stamp couldn't make does
// nothing.
pub fn after(real: Application, presses: [Press]) -> Application {
  claim result.paperwork == real.paperwork
  claim presses_of(result.entries) == accepted(real.paperwork, presses_of(real.entries), presses)
  claim every number, entry in real.entries { result.entries.get(number) == entry }

  var application = real
  for press in presses { _ = application.stamp(press) }
  application
}

// The same presses leave the same marks and rulings, whether they're real or in pencil.
pub proof fn is_faithful(real: Application, penciled: Application, done: Int) {
  require real.paperwork == penciled.paperwork
  require presses_of(real.entries) == presses_of(penciled.entries)
  require 0 <= done < real.entries.size
  claim real.entries[done] == penciled.entries[done]

  if done > 0 { is_faithful(real, penciled, done - 1) }
  spec one = real.entries[done]
  spec other = penciled.entries[done]
  prove one.before.size == other.before.size
  prove every index in 0..one.before.size { one.before[index] == other.before[index] }
  fair_marks_agree(real.paperwork, one, other)
}

proof fn fair_marks_agree(paperwork: Paperwork, one: Entry, other: Entry) {
  require one.press == other.press and one.before == other.before
  require are_fair(one.marks, paperwork, one.before, one.press)
  require are_fair(other.marks, paperwork, other.before, other.press)
  require every index in 0..one.marks.size { one.marks[index]?.spot == other.marks[index]?.spot }
  claim one.marks == other.marks

  prove every index in 0..one.marks.size { one.marks[index] == other.marks[index] }
}

// The `past` presses, and then each of the `tried` ones that the regulations allow in its turn.
spec fn accepted(paperwork: Paperwork, past: [Press], tried: [Press]) -> [Press] {
  last = tried.last() else return past
  earlier = accepted(paperwork, past, tried[..tried.size - 1])
  if are_allowed(paperwork, earlier + [last]) { earlier + [last] } else { earlier }
}

// An outcome for each of the sketch's presses.
pub fn outcomes(real: Application, sketch: Sketch, now: Int) -> List<Outcome> {
  claim result.size == sketch.items.size
  claim every index, outcome in result {
    item = sketch.items[index]
    (outcome == :used) == (item.standing(now) == :used)
      and (outcome == :missed) == (item.standing(now) == :missed)
      and if outcome is :made(entry) {
        entry.press == item.press
          and are_fair(entry.marks, real.paperwork, entry.before, item.press)
      }
  }

  var application = real, found = List<Outcome>()
  for item in sketch.items {
    found.push(match item.standing(now) {
      :waiting => try_press(edit application, item.press)
      :used => :used
      :missed => :missed
    })
  }

  found
}

fn try_press(edit application: Application, press: Press) -> Outcome {
  if application.stamp(press) {
    return :made(application.entries[application.entries.size - 1])
  }

  match application.status() {
    :granted => :case_closed
    :out_of_ink => :no_ink
    :open => :reinking
  }
}

// `presses` counts the real ones too. The fault is why there isn't the next size of room.
pub data Win { presses: Size, room: Room?, fault: Fault? }

// How these pencil presses win, if they do. The room is for those that the stamp could make.
pub fn win(real: Application, penciled: [Press], now: Int) -> Win? {
  spec past = presses_of(real.entries)
  spec all_told = accepted(real.paperwork, past, penciled)
  claim (result is not none) == wins(real.paperwork, all_told)
  claim if result is some(found) { found.presses == all_told.size }
  claim if result is some(found) and found.room is some(room) {
    always_wins(real.paperwork, past, all_told[past.size..], room, now)
  }

  ending = after(real, penciled)
  if ending.status() != :granted { return none }
  presses = ending.entries.size
  plan = ending.entries[real.entries.size..].map(entry => entry.press)
  var fault: Fault? = none
  for room in [Room.ample, Room.tight] {
    if is_sure_win(real, plan, room, now) {
      fault = find_sleeper(real, plan, penciled, room) else return Win { presses, room, fault }
    } else {
      fault = find_fault(real, plan, room, now)
    }
  }

  Win { presses, room: none, fault }
}

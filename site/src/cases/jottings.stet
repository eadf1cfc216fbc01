// What the list of pencil presses says.
import ../rules/blame { Weakness }
import ../rules/forecast { Outcome, Win }
import ./remarks

// One that can be made is put in the words that the real press would get.
pub fn outcome(found: Outcome) -> Text {
  match found {
    :made(entry) => remarks.summary(entry)
    :case_closed => "Can’t be made: the case is closed."
    :no_ink => "Can’t be made: there’s no ink."
    :reinking => "Can’t be made: the stamp is re-inking."
    :used => "Used up by a real press."
    :missed => "Missed."
  }
}

pub const spoiled = "The plan no longer wins."

pub fn verdict(win: Win?) -> Text {
  found = win else return "The plan doesn’t win."
  wins = "The plan wins in {found.presses.with_noun("press", "presses")}"
  match found.room {
    some(room) => "{wins}, with {room.units} units of room."
    none if found.fault is none => "{wins}."  // It has no press left to make.
    none => "{wins}, with no room."
  }
}

pub table blame(weakness: Weakness) -> Str {
  :hurried  => "To blame: it’s too soon after the press before."
  :near_red => "To blame: a slip could hit a red box."
  :unsure   => "To blame: a slip could miss a box, or a permit’s time."
  :may_wake => "To blame: it could be made if the press before came early."
}

// Which press keeps a winning plan from having more room.
import ./application { Application }
import ./chances { is_clear }
import ./office_time { quarter }
import ./paperwork { Paperwork }
import ./permit { Permit, marks_of, permits_after }
import ./room { Room }
import ./sheet { Press }
import ./slips { is_surely_inked, is_unhurried, sure_permits }

pub type Weakness = hurried | near_red | unsure | may_wake

pub data Fault { time: Int, weakness: Weakness }

// The first press whose slips lose, when those before it slip too and those after it are exact. A
// press that may miss a box which the plan doesn't need isn't to blame.
pub fn find_fault(application: Application, plan: [Press], room: Room, now: Int) -> Fault? {
  var permits = application.permits
  for index, press in plan {
    time = press.time
    has_time = if index == 0 {
      is_surely_inked(application, press, now)
    } else {
      is_unhurried([plan[index - 1], press])
    }

    if not has_time { return Fault { time, weakness: :hurried } }
    permits = sure_permits(application, permits, press, room)
      else return Fault { time, weakness: :near_red }
    if not reaches_goal(application.paperwork, permits, plan[index + 1..]) {
      return Fault { time, weakness: :unsure }
    }
  }

  none
}

fn reaches_goal(paperwork: Paperwork, held: List<Permit>, exact: [Press]) -> Bool {
  var permits = held
  for press in exact {
    marks = marks_of(paperwork, permits, press)
    permits = permits_after(paperwork.forms, permits, marks, press.time)
  }

  permits[paperwork.goal()] is :issued(_)
}

// A pencil press that's a quarter hour after one of the plan's can't be made, unless that one comes
// a whole quarter hour early. Then it gets the ring, so the room has to allow for it: it needs ink,
// time before the next press, and to be clear of the red boxes.
pub fn find_sleeper(
  application: Application,
  plan: [Press],
  penciled: [Press],
  room: Room,
) -> Fault? {
  var spare_ink = application.ink_left() - plan.size
  for next in 1..plan.size {
    sleeper =
      penciled.first_where(press => press.time == plan[next - 1].time + quarter) else continue
    spare_ink -= 1
    is_safe = application.paperwork.forms.all(form => is_clear(form.sheet, sleeper, room))
    if not (spare_ink >= 0 and is_safe and is_unhurried([sleeper, plan[next]])) {
      return Fault { time: sleeper.time, weakness: :may_wake }
    }
  }

  none
}

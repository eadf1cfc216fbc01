// The clerk searches for the shortest sequence of presses that a person could follow.
import ./application { Application, presses_of, reinking_time }
import ./chances { Chance, chances }
import ./office_time { cycle, minute }
import ./outlook { counts, fewest_presses }
import ./paperwork { Form }
import ./permit { Permit }
import ./room { Room, leeway }
import ./sheet { Press }
import ./slips { is_sound, survives_slips }

// The time that a person is given to move the stamp from one press to the next.
const reaching_time = 90 * minute

// The presses that the clerk advises, and the room that it has checked at every one of them.
pub data Advice { presses: List<Press>, room: Room }

// Some presses, the time of the last, and the permits that they're sure to leave.
data Line { presses: List<Press>, time: Int, permits: List<Permit> }

// The fewest presses that finish the application with this much room, and with the ink that it has
// left. The first comes at least `delay` after `now`.
pub fn find_plan(
  application: Application,
  now: Int,
  room: Room,
  delay: Int = reaching_time,
  most_presses: Int = Int.max_value(),
) -> List<Press>? {
  claim if result is some(plan) { plan.size <= most_presses }

  var earliest = now + delay
  if application.entries.last() is some(last) {
    earliest = max(earliest, last.press.time + reinking_time)
  }

  forms = application.paperwork.forms
  options = chances(application.paperwork, room)
  start = Line { presses: [], time: earliest - reaching_time, permits: application.permits }

  // Each length has a search of its own, since ink to spare would keep far more lines alive.
  for length in 1..=min(most_presses, application.ink_left()) {
    var lines: List<Line> = [start]
    for done in 0..length {
      invariant every line in lines { line.presses.size == done }

      lines = extend(forms, lines, options, length - done - 1)
    }

    if lines.min_by(line => line.time) is some(line) { return line.presses }
  }

  none
}

// A plan that has ample room at every press, if the clerk can find one that's no longer than
// `tight`.
pub fn roomier_plan(
  application: Application,
  now: Int,
  tight: [Press],
  delay: Int = reaching_time,
) -> List<Press>? {
  claim if result is some(plan) {
    plan.size <= tight.size
      and survives_slips(application.paperwork, presses_of(application.entries), plan, :ample)
  }

  plan = try find_plan(application, now, :ample, delay: delay, most_presses: tight.size)
  if is_sound(application, plan, :ample) { plan } else { none }
}

// What to advise now. Earlier advice is kept for as long as the rest of it works, if need be with
// less room, so that the ring stays put. New advice gives the player time to reach it, unless only
// haste can win.
pub fn advise(application: Application, now: Int, earlier: Advice?) -> Advice? {
  claim if result is some(advice) {
    survives_slips(
      application.paperwork,
      presses_of(application.entries),
      advice.presses,
      advice.room,
    )
  }

  if earlier is some(shown) {
    ahead = shown.presses.filter(press => now <= press.time + leeway)
    for skipped in reverse 0..ahead.size {
      rest: List<Press> = ahead[skipped..]
      for room in [shown.room, Room.tight] {
        if is_sound(application, rest, room) { return Advice { presses: rest, room } }
      }
    }
  }

  for delay in [reaching_time, 0] {
    tight = find_plan(application, now, :tight, delay: delay) else continue
    if roomier_plan(application, now, tight, delay: delay) is some(presses) {
      return Advice { presses, room: :ample }
    }

    if is_sound(application, tight, :tight) { return Advice { presses: tight, room: :tight } }
  }

  none
}

// The lines that are one press longer, that the ink left after it could still finish, and that no
// other is as good as.
fn extend(forms: [Form], lines: [Line], options: [Chance], ink_after: Int) -> List<Line> {
  claim are_one_longer(result, lines)

  // Lines can be compared only if they end with the sheets in the same places.
  var by_clock = Map<Int, List<Line>>()
  for line in lines {
    invariant every _, kept in by_clock { are_one_longer(kept, lines) }

    for chance in options {
      next = follow(forms, line, chance) else continue
      if fewest_presses(forms, next.permits, next.time) > ink_after { continue }
      edit rivals = by_clock.get_or_insert(chance.time, [])
      if rivals.any(rival => rival.is_as_good_as(next)) { continue }
      rivals.retain(rival => not next.is_as_good_as(rival))
      rivals.push(next)
    }
  }

  by_clock.values().flat_map(it => it)
}

spec fn are_one_longer(longer: [Line], lines: [Line]) -> Bool {
  every next in longer {
    any line in lines { next.presses.size == line.presses.size + 1 }
  }
}

fn Line.is_as_good_as(self, other: Line) -> Bool {
  @time <= other.time
    and every form in 0..@permits.size { @time_left(form) >= other.time_left(form) }
}

fn Line.time_left(self, form: Int) -> Int {
  if @permits[form] is :issued(until) { max(until - @time, 0) } else { 0 }
}

// Takes a chance when it next comes round, if all its targets would count. The press might be late
// for the permits that it needs and early for those that it gives, so this assumes both.
fn follow(forms: [Form], line: Line, chance: Chance) -> Line? {
  earliest = line.time + reaching_time
  time = earliest + (chance.time - earliest).floor_mod(cycle)
  if not chance.targets.all(target => counts(forms, line.permits, target, time + leeway)) {
    return none
  }

  var permits = line.permits
  for target in chance.targets {
    permits[target.form] = :issued(time - leeway + forms[target.form].lifetime)
  }

  Line { presses: line.presses + [Press { time, point: chance.point }], time, permits }
}

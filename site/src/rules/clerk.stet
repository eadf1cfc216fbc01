// The clerk searches for a short sequence of presses that a person could follow. It keeps only the
// most promising lines after each press, so it can miss a way that exists.
import ./application { Application, presses_of }
import ./chances { Chance, chances, leeway }
import ./office_time { cycle, minute }
import ./outlook { counts, fewest_presses, wanted }
import ./paperwork { Form }
import ./permit { Permit }
import ./sheet { Press }
import ./slips { is_sound, survives_slips }

// The time that a person is given to move the stamp from one press to the next.
pub const reaching_time = 90 * minute

const lines_kept = 64

// Some presses, the time of the last, and the permits that they're sure to leave. A line with a
// lower rank is more promising.
data Line { presses: List<Press>, time: Int, permits: List<Permit>, rank: (Int, Int, Int) }

// Presses that finish the application from `now`, with the ink that it has left.
pub fn find_plan(application: Application, now: Int) -> List<Press>? {
  forms = application.paperwork.forms
  options = chances(application.paperwork)
  var lines: List<Line> = [line_of(forms, [], now, application.permits)]
  for ink_after in reverse 0..application.ink_left() {
    lines = extend(forms, lines, options, ink_after)
    finished = lines.filter(line => line.permits[forms.size - 1] is :issued(_))
    if finished.min_by(line => line.time) is some(line) { return line.presses }
  }

  none
}

// What to advise now. An earlier plan is kept for as long as the rest of it works, since a fresh
// search wouldn't count on a press that's only moments away.
pub fn advise(application: Application, now: Int, earlier: [Press]) -> List<Press>? {
  claim if result is some(plan) {
    survives_slips(application.paperwork, presses_of(application.entries), plan)
  }

  ahead = earlier.filter(press => now <= press.time + leeway)
  for skipped in reverse 0..ahead.size {
    rest: List<Press> = ahead[skipped..]
    if is_sound(application, rest) { return rest }
  }

  fresh = try find_plan(application, now)
  if is_sound(application, fresh) { fresh } else { none }
}

// The best lines that are one press longer, and that the ink left after it could still finish.
fn extend(forms: [Form], lines: [Line], options: [Chance], ink_after: Int) -> List<Line> {
  // Of the lines that hold the same permits at the same hour, only the best is worth keeping.
  var best = Map<(Int, List<Bool>), Line>()
  for line in lines {
    for chance in options {
      next = follow(forms, line, chance) else continue
      if next.rank.0 > ink_after { continue }
      key = (chance.time, next.permits.map(permit => permit.is_valid(next.time)))
      if best.get(key) is some(rival) and (rival.rank, rival.time) <= (next.rank, next.time) {
        continue
      }

      best[key] = next
    }
  }

  var kept = best.values().sorted_by(line => (line.rank, line.time))
  kept.truncate(lines_kept)
  kept
}

// Takes a chance when it next comes round, if all its targets would count. The press might be late
// for the permits that it needs and early for those that it gives, so this assumes both.
fn follow(forms: [Form], line: Line, chance: Chance) -> Line? {
  earliest = line.time + reaching_time
  time = earliest + (chance.time - earliest).floor_mod(cycle)
  if not chance.targets.all(target => counts(forms, line.permits, target, time + leeway)) {
    return none
  }

  var permits = line.permits
  for target in chance.targets {
    permits[target.form] = :issued(time - leeway + forms[target.form].lifetime)
  }

  line_of(forms, line.presses + [Press { time, point: chance.point }], time, permits)
}

// Ranks a line by the presses that it must still make, then by the permits that it lacks, and then
// by how fresh the useful ones are.
fn line_of(
  forms: [Form],
  take presses: List<Press>,
  time: Int,
  take permits: List<Permit>,
) -> Line {
  var lacking = 0, time_left = 0
  for index, is_wanted in wanted(forms, permits, time) {
    if not is_wanted { continue }
    match permits[index] {
      :issued(until) if time < until => time_left += until - time
      else => lacking += 1
    }
  }

  rank = (fewest_presses(forms, permits, time), lacking, -time_left)
  Line { presses, time, permits, rank }
}

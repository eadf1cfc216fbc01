import ./geometry { Point }
import ./office_time { cycle }

const half_cycle = cycle / 2

// A straight rail. A sheet's top left corner slides from `start` to `end` and back once a cycle,
// and is already `lead` seconds into that trip at time 0.
pub data Track { start: Point, end: Point, lead: Int }

pub fn Track.position(self, time: Int) -> Point {
  claim result.x == @x_at(time) and result.y == @y_at(time)

  // A sheet is at the start as a trip begins, at the end halfway through, and never beyond them.
  claim if (time + @lead).floor_mod(cycle) == 0 { result == @start }
  claim if (time + @lead).floor_mod(cycle) == half_cycle { result == @end }
  claim is_between(result.x, @start.x, @end.x) and is_between(result.y, @start.y, @end.y)

  into_trip = (time + @lead).floor_mod(cycle)
  progress = min(into_trip, cycle - into_trip)
  Point {
    x: @start.x + (@end.x - @start.x) * progress / half_cycle,
    y: @start.y + (@end.y - @start.y) * progress / half_cycle,
  }
}

// The position in exact numbers, for a rule that can't call code that might overflow.
pub spec fn Track.x_at(self, time: Int) -> Int {
  opaque

  @start.x + share(@end.x - @start.x, progress_at(self, time))
}

pub spec fn Track.y_at(self, time: Int) -> Int {
  opaque

  @start.y + share(@end.y - @start.y, progress_at(self, time))
}

// An overlap that was missed comes round again, after any number of turns of the clock.
pub proof fn repeats(track: Track, time: Int, later: Int) {
  require (later - time).floor_mod(cycle) == 0
  claim track.x_at(later) == track.x_at(time) and track.y_at(later) == track.y_at(time)
}

// A sheet never jumps. But for less than a unit of rounding, it goes no faster than the speed that
// covers its rail in half a cycle.
pub proof fn never_jumps(track: Track, time: Int, later: Int) {
  require time <= later
  claim is_gradual(track.x_at(later) - track.x_at(time), track.end.x - track.start.x, later - time)
  claim is_gradual(track.y_at(later) - track.y_at(time), track.end.y - track.start.y, later - time)

  spec first = progress_at(track, time)
  spec second = progress_at(track, later)
  prove (second - first).abs() <= later - time
  shares_are_gradual(track.end.x - track.start.x, first, second, later - time)
  shares_are_gradual(track.end.y - track.start.y, first, second, later - time)
}

// Until it next turns round, a sheet moves only one way.
pub proof fn keeps_its_way(track: Track, early: Int, time: Int, late: Int) {
  require early <= time <= late
  require (early + track.lead).floor_mod(half_cycle) + (late - early) <= half_cycle
  claim is_between(track.x_at(time), track.x_at(early), track.x_at(late))
  claim is_between(track.y_at(time), track.y_at(early), track.y_at(late))

  spec first = progress_at(track, early)
  spec middle = progress_at(track, time)
  spec last = progress_at(track, late)

  // Rounding keeps the three in order, both across the desk and down it.
  shares_are_in_order(track.end.x - track.start.x, first, middle, last)
  shares_are_in_order(track.end.y - track.start.y, first, middle, last)
}

pub spec fn is_between(number: Int, one: Int, other: Int) -> Bool {
  min(one, other) <= number <= max(one, other)
}

spec fn is_gradual(distance: Int, rail: Int, seconds: Int) -> Bool {
  (distance.abs() - 1) * half_cycle < rail.abs() * seconds
}

// How many seconds' travel the sheet is from its start.
spec fn progress_at(track: Track, time: Int) -> Int {
  into_trip = (time + track.lead).floor_mod(cycle)
  min(into_trip, cycle - into_trip)
}

spec fn share(rail: Int, progress: Int) -> Int { rail * progress / half_cycle }

proof fn shares_are_gradual(rail: Int, first: Int, second: Int, seconds: Int) {
  require first >= 0 and second >= 0 and (second - first).abs() <= seconds
  claim is_gradual(share(rail, second) - share(rail, first), rail, seconds)
}

proof fn shares_are_in_order(rail: Int, first: Int, middle: Int, last: Int) {
  require is_between(middle, first, last)
  claim is_between(share(rail, middle), share(rail, first), share(rail, last))
}

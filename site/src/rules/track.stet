import ./geometry { Point }
import ./office_time { cycle }

const half_cycle = cycle / 2

// A straight rail. A sheet's top left corner slides from `start` to `end` and back once a cycle,
// and is already `lead` seconds into that trip at time 0.
pub data Track { start: Point, end: Point, lead: Int }

pub fn Track.position(self, time: Int) -> Point {
  // A sheet is at the start as a trip begins, at the end halfway through, and never beyond them.
  claim if (time + @lead).floor_mod(cycle) == 0 { result == @start }
  claim if (time + @lead).floor_mod(cycle) == half_cycle { result == @end }
  claim lies_between(result, @start, @end)
  claim result.x == @x_at(time) and result.y == @y_at(time)

  into_trip = (time + @lead).floor_mod(cycle)
  progress = min(into_trip, cycle - into_trip)
  Point {
    x: @start.x + (@end.x - @start.x) * progress / half_cycle,
    y: @start.y + (@end.y - @start.y) * progress / half_cycle,
  }
}

// An overlap that was missed comes round again, after any number of turns of the clock.
pub proof fn repeats(track: Track, time: Int, later: Int) {
  require (later - time).floor_mod(cycle) == 0
  claim track.position(later) == track.position(time)
}

// A sheet never jumps. But for less than a unit of rounding, it goes no faster than the speed that
// covers its rail in half a cycle.
pub proof fn never_jumps(track: Track, time: Int, later: Int) {
  require time <= later

  spec from = track.position(time)
  spec to = track.position(later)
  claim is_gradual(to.x - from.x, track.end.x - track.start.x, later - time)
  claim is_gradual(to.y - from.y, track.end.y - track.start.y, later - time)

  spec first = progress_at(track, time)
  spec second = progress_at(track, later)
  prove (second - first).abs() <= later - time
  shares_are_gradual(track.end.x - track.start.x, first, second, later - time)
  shares_are_gradual(track.end.y - track.start.y, first, second, later - time)
}

// Until it next turns round, a sheet moves only one way.
pub proof fn keeps_its_way(track: Track, early: Int, time: Int, late: Int) {
  require early <= time <= late
  require (early + track.lead).floor_mod(half_cycle) + (late - early) <= half_cycle
  claim if track.position(time) returns point {
    lies_between(point, track.position(early), track.position(late))
  }

  spec first = progress_at(track, early)
  spec middle = progress_at(track, time)
  spec last = progress_at(track, late)
  prove min(first, last) <= middle <= max(first, last)
  shares_are_in_order(track.end.x - track.start.x, first, middle, last)
  shares_are_in_order(track.end.y - track.start.y, first, middle, last)
}

// The position in exact numbers, for a rule that can't call code that might overflow.
pub spec fn Track.x_at(self, time: Int) -> Int {
  opaque

  @start.x + share(@end.x - @start.x, progress_at(self, time))
}

pub spec fn Track.y_at(self, time: Int) -> Int {
  opaque

  @start.y + share(@end.y - @start.y, progress_at(self, time))
}

pub spec fn lies_between(point: Point, one: Point, other: Point) -> Bool {
  min(one.x, other.x) <= point.x <= max(one.x, other.x)
    and min(one.y, other.y) <= point.y <= max(one.y, other.y)
}

spec fn is_gradual(distance: Int, rail: Int, seconds: Int) -> Bool {
  (distance.abs() - 1) * half_cycle < rail.abs() * seconds
}

// How many seconds' travel the sheet is from its start.
spec fn progress_at(track: Track, time: Int) -> Int {
  into_trip = (time + track.lead).floor_mod(cycle)
  min(into_trip, cycle - into_trip)
}

spec fn share(rail: Int, progress: Int) -> Int { rail * progress / half_cycle }

proof fn shares_are_gradual(rail: Int, first: Int, second: Int, seconds: Int) {
  require first >= 0 and second >= 0 and (second - first).abs() <= seconds
  claim is_gradual(share(rail, second) - share(rail, first), rail, seconds)
}

proof fn shares_are_in_order(rail: Int, first: Int, middle: Int, last: Int) {
  require min(first, last) <= middle <= max(first, last)
  claim min(share(rail, first), share(rail, last)) <= share(rail, middle)
  claim share(rail, middle) <= max(share(rail, first), share(rail, last))
}

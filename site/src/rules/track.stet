import ./geometry { Point }
import ./office_time { cycle }

const half_cycle = cycle / 2

// A straight rail. A sheet's top left corner slides from `start` to `end` and back once a cycle,
// and is already `lead` seconds into that trip at time 0.
pub data Track { start: Point, end: Point, lead: Int }

pub fn Track.position(self, time: Int) -> Point {
  into_trip = (time + @lead).floor_mod(cycle)
  progress = min(into_trip, cycle - into_trip)
  Point {
    x: @start.x + (@end.x - @start.x) * progress / half_cycle,
    y: @start.y + (@end.y - @start.y) * progress / half_cycle,
  }
}

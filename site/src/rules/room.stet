// How far a human hand may slip, in place and in time. The clerk and the pencil both allow for it.
import ./office_time { hour, quarter }
import ./sheet { Press }

// How far off a press can be, both across the desk and down it.
pub table Room | units: Int {
  ample        | 30
  tight        | 12
}

// How early or late it can be as well, whatever the room.
pub const leeway = quarter

// The press that was made is within those slips of the one that was meant.
pub spec fn is_near(made: Press, meant: Press, room: Room) -> Bool {
  (made.time - meant.time).abs() <= hour / 4
    and (made.point.x - meant.point.x).abs() <= room.units
    and (made.point.y - meant.point.y).abs() <= room.units
}

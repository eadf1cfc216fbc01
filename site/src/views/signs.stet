// Where the letters of the lit boxes are printed, so that none is on top of another.
import ../rules/geometry { Point }

// The space that a letter needs.
const sign_width = 84
const sign_height = 80

// Letters that would collide stand side by side, in the order of their boxes. That can push one
// into a neighbor, which then joins their row.
pub fn spread(wanted: [Point]) -> List<Point> {
  var places: List<Point> = wanted
  var row_of = List.filled_by(wanted.size, sign => sign)
  while collision(places) is some((one, other)) {
    (kept, merged) = (row_of[one], row_of[other])
    row_of = row_of.map(row => if row == merged { kept } else { row })
    signs = List
      .filled_by(wanted.size, sign => sign)
      .filter(sign => row_of[sign] == kept)
      .sorted_by(sign => wanted[sign].x)
    left = signs.sum(sign => wanted[sign].x) / signs.size - (signs.size - 1) * sign_width / 2
    for column, sign in signs { places[sign].x = left + column * sign_width }
  }

  places
}

fn collision(places: [Point]) -> (Int, Int)? {
  for one, place in places {
    for other in 0..one {
      gap = place.minus(places[other])
      if gap.x.abs() < sign_width and gap.y.abs() < sign_height { return (one, other) }
    }
  }

  none
}

import ./office_time { hour }
import ./samples { press }

// It slides 1,200 to the right and 600 down in six hours, and starts an hour into that.
const slip = Sheet {
  layout: :left_slip,
  track: Track { start: Point { x: 100, y: 200 }, end: Point { x: 1300, y: 800 }, lead: hour },
}

test "a sheet slides to the end of its track and comes back" {
  expect slip.paper_at(0) == rect(300, 300, 720, 480)
  expect slip.paper_at(5 * hour) == rect(1300, 800, 720, 480)
  expect slip.paper_at(7 * hour) == rect(900, 600, 720, 480)
  expect slip.paper_at(11 * hour) == rect(100, 200, 720, 480)
}

test "the same point on the desk marks a different spot as the sheet slides" {
  expect slip.mark(press(0, 700, 700)) == Point { x: 400, y: 400 }
  expect slip.mark(press(1, 700, 700)) == Point { x: 200, y: 300 }
  expect slip.mark(press(5, 700, 700)) is none
}

test "the stamp's rim marks an edge, and being round, it misses a corner" {
  expect slip.mark(press(0, 238, 400)) == Point { x: -62, y: 100 }
  expect slip.mark(press(0, 237, 400)) is none
  expect slip.mark(press(0, 250, 250)) is none
}

test "the stamp's center decides the box" {
  expect slip.field_hit(press(0, 535, 600)) == :approve
  expect slip.field_hit(press(0, 536, 600)) is none
  expect slip.field_hit(press(0, 555, 600)) == :renew
  expect slip.field_hit(press(0, 900, 600)) == :cancel
}

test "an overlap that was missed comes round again in twelve hours" (time: u32) {
  expect slip.paper_at(Int(time) + 12 * hour) == slip.paper_at(time)
}

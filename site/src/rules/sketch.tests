import ./geometry { Point }
import ./office_time { minute }

fn at(minutes: Int, x: Int = 0) -> Press {
  Press { time: minutes * minute, point: Point { x, y: 0 } }
}

fn sketch_of(minutes: [Int]) -> Sketch {
  var sketch = Sketch()
  for time in minutes { expect sketch.put(at(time)) }
  sketch
}

fn standings(sketch: Sketch, now: Int) -> List<Standing> {
  sketch.items.map(item => item.standing(now))
}

test "presses are kept in order of time, and another at the same moment moves one" {
  var sketch = sketch_of([90, 30, 60])
  expect sketch.put(at(60, x: 7))
  expect sketch.waiting(0) == [at(30), at(60, x: 7), at(90)]
  sketch.rub_out(30 * minute)
  expect sketch.waiting(0) == [at(60, x: 7), at(90)]
}

test "a ninth is refused, though the others are used up or missed, and one can still be moved" {
  var sketch = sketch_of([15, 30, 45, 60, 75, 90, 105, 120])
  sketch.use_up(15 * minute)
  expect not sketch.put(at(each(0, 135))) and sketch.items.size == 8
  expect sketch.put(at(15, x: 7))
    and sketch.items[0] == Penciled { press: at(15, x: 7), is_used: true }
}

test "a real press uses up the earliest within a quarter hour, to the second" {
  (now, used) = each(
    (45 * minute - 1, [false, false]),
    (45 * minute, [true, false]),
    (75 * minute, [true, false]),
    (75 * minute + 1, [false, true]),
    (90 * minute + 1, [false, false]),
  )

  var sketch = sketch_of([60, 75])
  sketch.use_up(now)
  expect sketch.items.map(item => item.is_used) == used
}

test "a press is missed once it's more than a quarter hour past, and a new attempt has all waiting" {
  var sketch = sketch_of([0, 60])
  sketch.use_up(0)
  expect standings(sketch, 75 * minute) == [:used, :waiting]
  expect standings(sketch, 75 * minute + 1) == [:used, :missed]
  sketch.rewind()
  expect standings(sketch, 0) == [:waiting, :waiting]
}

test "the timeline runs for 36 hours, or to the last press" {
  expect [0, 1, quarter, quarter + 1].map(first_moment) == [0, quarter, quarter, 2 * quarter]
  expect sketch_of([60]).last_moment(1) == 36 * hour + quarter
  expect sketch_of([60, 40 * 60]).last_moment(1) == 40 * hour
}

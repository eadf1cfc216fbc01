import ./geometry { Point }
import ./layout { Field }
import ./office_time { hour }
import ./samples { press, still_form }
import ./sketch { quarter }

fn two_forms(ink: Size) -> Application {
  Application(Paperwork {
    forms: [still_form(0, 0, hours: 2), still_form(1000, 0, needs: [0])],
    ink,
  })
}

fn sketch_of(presses: [Press]) -> Sketch {
  var sketch = Sketch()
  for penciled in presses { expect sketch.put(penciled) }
  sketch
}

fn later(earlier: Press, quarters: Int) -> Press {
  Press { ..earlier, time: earlier.time + quarters * quarter }
}

test "a press that the stamp couldn't make says why, and does nothing" {
  (first, red, last) = (press(1, 100, 300), press(1, 560, 300), press(2, 1100, 300))
  sketch = sketch_of([first, later(red, 1), last, later(last, 1)])
  expect outcomes(two_forms(2), sketch, 0) is [:made(_), :reinking, :made(_), :case_closed]
  expect outcomes(two_forms(1), sketch, 0) is [:made(_), :no_ink, :no_ink, :no_ink]
  expect after(two_forms(2), sketch.waiting(0)).status() == :granted
}

test "presses that are used up or missed do nothing" {
  var sketch = sketch_of([press(1, 100, 300), press(2, 100, 300), press(3, 1100, 300)])
  sketch.use_up(hour)
  [:used, :missed, :made(entry)] = outcomes(two_forms(3), sketch, 3 * hour) else panic("no match")
  expect entry.forms_ruled(:premature) == [1]
}

type Quarters = Int where 0 <= it < 24
data Stroke { quarters: Quarters, is_second_form: Bool, field: Field }
type Strokes = List<Stroke> where it.size <= 8

fn Stroke.press(self) -> Press {
  x = (if @is_second_form { 1100 } else { 100 }) + 230 * Int(@field)
  Press { time: @quarters * quarter, point: Point { x, y: 300 } }
}

// As on the page, each real press uses up a pencil press, and the rest are judged again.
test "pressing exactly as penciled leaves the record that the pencil showed, at every step" (
  strokes: Strokes,
) {
  var sketch = sketch_of(strokes.map(stroke => stroke.press())), real = two_forms(each(2, 6))
  presses = sketch.waiting(0)
  listed = outcomes(real, sketch, 0)
  shown = after(real, presses)
  for index, penciled in presses {
    has_landed = real.stamp(penciled)
    expect has_landed == (listed[index] is :made(_))
    if listed[index] is :made(entry) { expect real.entries.last() == entry }
    if has_landed { sketch.use_up(penciled.time) }
    expect after(real, sketch.waiting(penciled.time)) == shown
  }

  expect real == shown
}

// Helpers that play the page as a person would, by what it draws and not by what the rules know.
import test_tabs { BrowserTab, css, open_tab, wait }
import ./cases/cases { cases }
import ./rules/deal { Deal }
import ./rules/dealer
import ./rules/geometry { Rect, rect }
import ./rules/office_time { hour }

pub const desk = "#surface"

// Opens the page without sound, which the simulated browser lacks, and with fewer frames to run.
pub fn open_office(address: Str) -> BrowserTab {
  tab = open_tab(address)
  tab.store(:local, "in-triplicate.muted", "true")
  tab.set_frame_rate(20)
  tab
}

pub fn number(tab: BrowserTab, selector: Str, attribute: Str) -> Int {
  tab.attribute(css(selector), attribute)?.to_int() else panic("{selector} has no {attribute}")
}

// The numbers in an element's `transform="translate(x y)"`.
pub fn offset(tab: BrowserTab, selector: Str) -> (Int, Int) {
  transform = tab.attribute(css(selector), "transform") else panic("{selector} isn't placed")
  numbers = transform
    .replace("translate(", "")
    .replace(")", "")
    .split(' ')
    .list()
    .filter_map(it => it.to_int())
  (numbers[0], numbers[1])
}

// The middle of a printed box, on the desk.
pub fn box_middle(tab: BrowserTab, form: Int, field: Str) -> (Int, Int) {
  middle = drawn_area(tab, ".sheet.form-{form}", ".printed.{field} rect").center()
  (middle.x, middle.y)
}

pub fn stamp_at(tab: BrowserTab, point: (Int, Int)) {
  tab.point_at(css(desk), F64(point.0), F64(point.1))
  tab.pointer_down()
  tab.pointer_up()
}

pub fn stamp_box(tab: BrowserTab, form: Int, field: Str) {
  stamp_at(tab, box_middle(tab, form, field))
}

pub fn first_deal(case: Int) -> Deal {
  dealer.deal(cases[case].recipe(), cases[case].first_seed) else panic("no deal")
}

// Makes each of the clerk's presses with the pointer, on a desk that has just been laid.
pub fn follow_plan(tab: BrowserTab, deal: Deal) {
  var time = 0
  for press in deal.plan {
    wait(Duration.from_ms((press.time - time) * 1000 / hour))
    time = press.time
    stamp_at(tab, (press.point.x, press.point.y))
  }
}

// Where a <rect> lies on the desk, given the group that carries it.
pub fn drawn_area(tab: BrowserTab, group: Str, shape: Str) -> Rect {
  (x, y) = offset(tab, group)
  selector = "{group} {shape}"
  rect(
    x + number(tab, selector, "x"),
    y + number(tab, selector, "y"),
    number(tab, selector, "width"),
    number(tab, selector, "height"),
  )
}

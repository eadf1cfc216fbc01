// Plays the page as a person would. Points are in the desk's units, and times are office times.
import test_tabs { BrowserTab, becomes_true, css, open_tab, wait }
import ../cases/minutes { timestamp }
import ../input/pixel { Pixel }
import ../rules/deal { Deal }
import ../rules/geometry { rect }
import ../rules/office_time { hour, minute }
import ./reading { box_middle, impressions, ink_spent, number, offset, time_of_day }

// Opens the page without sound, which the simulated browser lacks, and with fewer frames to run.
pub fn open_office(address: Str) -> BrowserTab {
  tab = open_tab(address)
  tab.store(:local, "in-triplicate.muted", "true")
  tab.set_frame_rate(20)
  tab
}

// At ten frames a second, each frame of the fast pace is a quarter of an office hour.
pub fn open_by_quarters(address: Str) -> BrowserTab {
  tab = open_office(address)
  tab.set_frame_rate(10)
  tab.press("3")
  tab
}

// A dialog's button for a case or an office, counting from 1.
pub fn drawer(place: Int) -> Text { css("dialog li:nth-child({place}) button") }

pub fn open_case(tab: BrowserTab, case: Int) {
  tab.click("Cases")
  tab.click(drawer(case))
}

pub fn ask_for(tab: BrowserTab, strictness: Int) {
  tab.click("Strictness")
  tab.click(drawer(strictness + 1))
}

pub fn point_at(tab: BrowserTab, point: (Int, Int)) {
  tab.point_at(css("#surface"), F64(point.0), F64(point.1))
}

// Clicks without moving the mouse.
pub fn click_in_place(tab: BrowserTab) {
  tab.pointer_down()
  tab.pointer_up()
}

pub fn stamp_at(tab: BrowserTab, point: (Int, Int)) {
  point_at(tab, point)
  click_in_place(tab)
}

pub fn stamp_box(tab: BrowserTab, form: Int, field: Str) {
  stamp_at(tab, box_middle(tab, form, field))
}

// Presses, and expects a new mark just where each sheet was drawn beneath the stamp, and no other
// change to the marks. Returns how many sheets were marked.
pub fn stamp_and_read_back(tab: BrowserTab, point: (Int, Int)) -> Int {
  serial = "{ink_spent(tab) + 1}"
  var expected = impressions(tab), marks = 0
  for form in 0..expected.size {
    (left, top) = offset(tab, ".sheet.form-{form}")
    stock = ".form-{form} .stock"
    paper = rect(left, top, number(tab, stock, "width"), number(tab, stock, "height"))
    past_x = max(max(paper.left - point.0, point.0 - paper.right), 0)
    past_y = max(max(paper.top - point.1, point.1 - paper.bottom), 0)
    if past_x * past_x + past_y * past_y > 62 * 62 { continue }
    expected[form].push((serial, (point.0 - paper.left, point.1 - paper.top)))
    marks += 1
  }

  stamp_at(tab, point)
  expect impressions(tab) == expected
  marks
}

pub fn tap_at(tab: BrowserTab, point: (Int, Int)) {
  tab.finger_down(css("#surface"), F64(point.0), F64(point.1))
  tab.finger_up()
}

pub fn point_in_window(tab: BrowserTab, to: Pixel) {
  (target, x, y) = whatever_is_at(tab, to)
  tab.point_at(target, x, y)
}

pub fn tap_in_window(tab: BrowserTab, at: Pixel) {
  (target, x, y) = whatever_is_at(tab, at)
  tab.finger_down(target, x, y)
  tab.finger_up()
}

// A target that covers the window, and the pixel from its corner. While a dialog is open, the
// pointer is over that or its backdrop.
fn whatever_is_at(tab: BrowserTab, at: Pixel) -> (Text, F64, F64) {
  target = css(if tab.count(css("dialog")) > 0 { "dialog" } else { ".office" })
  box = tab.bounding_box(target)
  (target, at.x - box.x, at.y - box.y)
}

pub fn steer_for_a_moment(tab: BrowserTab, arrow: Str) {
  tab.key_down(arrow)
  wait(300ms)
  tab.key_up(arrow)
}

// Presses Space once for each drop that's left. The file comes a second and a half later.
pub fn use_up_ink(tab: BrowserTab) {
  for _ in ink_spent(tab)..tab.count(css(".drops i")) {
    wait(600ms)
    tab.press("space")
  }

  expect tab.is_visible("Ink for 0 presses")
}

// A time on Monday afternoon, or with 12 or more hours, on a later day.
pub fn pm(hours: Int, minutes: Int = 0) -> Int { hours * hour + minutes * minute }

// It wins case 1, on its first desk.
pub const shed_plan = [(pm(3, 45), (783, 487)), (pm(5, 15), (1767, 631)), (pm(6, 45), (1254, 1422))]

pub fn wait_until(tab: BrowserTab, time: Int) {
  expect becomes_true(30s, () => time_of_day(tab) == timestamp(time))
}

pub fn play(tab: BrowserTab, presses: [(Int, (Int, Int))]) {
  for (time, point) in presses {
    wait_until(tab, time)
    stamp_at(tab, point)
  }
}

// Makes each of the clerk's presses with the pointer, on a desk that has just been laid.
pub fn follow_plan(tab: BrowserTab, deal: Deal) {
  var time = 0
  for press in deal.plan {
    wait(Duration.from_ms((press.time - time) * 1000 / hour))
    time = press.time
    stamp_at(tab, (press.point.x, press.point.y))
  }
}

pub fn go_to(tab: BrowserTab, time: Int) {
  tab.type("Timeline", "{time / (15 * minute)}")
  expect time_of_day(tab) == timestamp(time)
}

pub fn pencil_in(tab: BrowserTab, presses: [(Int, (Int, Int))]) {
  for (time, point) in presses {
    go_to(tab, time)
    stamp_at(tab, point)
  }
}

// Pencils the presses in case 1, leaves and resumes.
pub fn open_with_plan(presses: [(Int, (Int, Int))]) -> BrowserTab {
  tab = open_by_quarters("/")
  tab.press("l")
  pencil_in(tab, presses)
  tab.click("Done")
  tab.click("Resume")
  tab
}

// The stamp is all that a player has to aim by, since the pointer is hidden over the desk.
import random
import test_tabs { BrowserTab, becomes_true, css, wait }
import ../helpers/playing {
  click_in_place, open_by_quarters, pm, point_at, point_in_window, steer_for_a_moment, tap_at,
  use_up_ink, wait_until,
}
import ../helpers/reading { desk_box, impressions, ink_spent, middle_of, offset, pixel_at }

with test_tabs

fn open_window(address: Str, width: Int = 1440, height: Int = 800) -> BrowserTab {
  tab = open_by_quarters(address)
  tab.resize(width, height)
  tab
}

fn point_mouse(tab: BrowserTab, point: (Int, Int)) -> Pixel {
  point_at(tab, point)
  pixel_at(tab, point)
}

fn stamp(tab: BrowserTab) -> (Int, Int) { offset(tab, ".stamp") }

fn is_stamp_under(tab: BrowserTab, mouse: Pixel) -> Bool {
  dot = middle_of(tab, css(".sight .dot"))
  (dot.x - mouse.x).abs() <= 1.0 and (dot.y - mouse.y).abs() <= 1.0
}

// Where the marks of the latest press lie on the desk, whether it's real or in pencil.
fn latest_marks(tab: BrowserTab) -> List<(Int, Int)> {
  latest = "{ink_spent(tab)}"
  var points = List<(Int, Int)>()
  for form, marks in impressions(tab) {
    (left, top) = offset(tab, ".sheet.form-{form}")
    for (serial, (x, y)) in marks {
      if serial == latest { points.push((left + x, top + y)) }
    }
  }

  if tab.texts(css(".blotter .serial")).last() == latest {
    points.push(offset(tab, ".blotter .impression:last-child"))
  }

  points
}

// Clicks without moving the mouse, and expects a press just where the stamp was shown.
fn expect_true_click(tab: BrowserTab) {
  (shown, spent) = (stamp(tab), ink_spent(tab))
  click_in_place(tab)
  expect ink_spent(tab) == spent + 1
  marks = latest_marks(tab)
  expect not marks.is_empty() and marks.all(mark => mark == shown)
}

test "after leaving the pencil with the mouse still, a click does what the stamp foretold" {
  set_time_limit(120s)
  (width, height) = each((1440, 800), (1920, 950), (1366, 650), (1100, 800))
  tab = open_window("/?case=1&desk=10", width, height)
  tab.press("l")
  for _ in 0..15 { tab.press(".") }
  mouse = point_mouse(tab, (783, 487))
  tab.press("escape")
  expect is_stamp_under(tab, mouse)
  tab.press("p")
  wait_until(tab, pm(3, 45))
  (is_good, is_ruinous) = (tab.count(css(".sight.good")) > 0, tab.count(css(".sight.ruinous")) > 0)
  expect_true_click(tab)
  expect tab.has_text(css(".remark"), "Approved A.") == is_good
  expect tab.has_text(css(".remark"), "red box") == is_ruinous
  if width == 1100 { expect is_good }
}

type Shift = into_pencil | new_desk | clerks_turn | applying_again | scrolling

// Leaves the mouse still while the desk shifts or comes back, and returns where the mouse is.
fn shift_desk(tab: BrowserTab, shift: Shift) -> Pixel {
  mouse = point_mouse(tab, (783, 487))
  match shift {
    :into_pencil => tab.press("l")
    :new_desk | :clerks_turn => {
      tab.press("l")
      expect_true_click(tab)
      tab.press(if shift == :new_desk { "n" } else { "v" })
      expect becomes_true(30s, () => tab.count(css(".banner")) == 0)
    }
    :applying_again => {
      use_up_ink(tab)
      wait(3s)  // The file comes, and slides into its place.
      button = middle_of(tab, "Apply again")
      tab.click("Apply again")
      wait(1s)
      return button
    }
    :scrolling => {
      top = desk_box(tab).y
      middle = point_mouse(tab, (1200, 900))
      tab.scroll_by(css("#surface"), 0.0, 100.0)
      wait(200ms)
      expect desk_box(tab).y < top - 10.0
      return middle
    }
  }

  mouse
}

test "once the desk has shifted under a still mouse, a click is true and a nudge is a nudge" {
  set_time_limit(240s)
  shift = Shift.all[each(0..Shift.all.size)]
  tab = if shift == :scrolling { open_window("/?case=6", 1366, 650) } else { open_window("/") }
  mouse = shift_desk(tab, shift)
  expect is_stamp_under(tab, mouse)
  if each(true, false) { return expect_true_click(tab) }
  before = stamp(tab)
  point_in_window(tab, Pixel { ..mouse, x: mouse.x + 1.0 })
  expect 0 < stamp(tab).0 - before.0 < 10 and (stamp(tab).1 - before.1).abs() < 10
}

test "after a dialog the stamp is under the mouse, and a click is true then or after a reload" {
  set_time_limit(120s)
  tab = open_window("/")
  _ = point_mouse(tab, (300, 300))
  tab.press("?")
  mouse = pixel_at(tab, (200, 1500))
  point_in_window(tab, mouse)
  tab.press("escape")
  expect is_stamp_under(tab, mouse)
  expect_true_click(tab)
  tab.reload()
  expect_true_click(tab)

  // The click has told the page where the mouse is.
  wait(200ms)
  expect is_stamp_under(tab, mouse)
}

test "a stamp that's been steered stays until the mouse moves, and a finger presses where it is" {
  set_time_limit(120s)
  tab = open_window("/")
  mouse = point_mouse(tab, (1200, 900))
  steer_for_a_moment(tab, "left")
  steered = stamp(tab)
  expect steered.0 < 1150
  for key in ["l", "escape", "p"] { tab.press(key) }
  wait(100ms)
  expect stamp(tab) == steered
  expect_true_click(tab)
  wait(600ms)
  expect stamp(tab) == steered
  moved = Pixel { ..mouse, y: mouse.y + 1.0 }
  point_in_window(tab, moved)
  expect is_stamp_under(tab, moved)
  tap_at(tab, (600, 600))
  expect ink_spent(tab) == 2 and latest_marks(tab).first() == (600, 600)
}

test "once the mouse has left the desk, the stamp stays where it was, though the desk shifts" {
  set_time_limit(120s)
  tab = open_window("/?case=1&desk=10")
  point_at(tab, (600, 600))
  tab.hover("Start over")
  expect stamp(tab) == (600, 600)
  for key in ["l", "escape", "p"] {
    tab.press(key)
    wait(200ms)
    expect stamp(tab) == (600, 600)
  }

  tab.press("space")
  expect ink_spent(tab) == 1 and latest_marks(tab).first() == (600, 600)
}

test "the stamp follows a mouse that's over the desk, even where a notice covers it" {
  set_time_limit(120s)
  tab = open_window("/?desk=x", 700, 1000)
  point_at(tab, (1200, 900))
  mouse = middle_of(tab, "Noted")
  tab.hover("Noted")
  expect is_over_desk(tab, mouse) and is_stamp_under(tab, mouse)
}

const keys: List<Text> = ["l", "l", "escape", "escape", "p", "n", "r", "v", "?", "x", "."]
const windows: List<(Int, Int)> = [(1440, 800), (1366, 650), (1920, 950), (844, 390), (700, 1000)]

fn is_over_desk(tab: BrowserTab, mouse: Pixel) -> Bool {
  surface = desk_box(tab)
  surface.x < mouse.x < surface.x + surface.width
    and surface.y < mouse.y < surface.y + surface.height
}

// It may only resume, or find the stamp re-inking. Returns whether it was a press.
fn click_is_true_if_a_press(tab: BrowserTab) -> Bool {
  (shown, spent) = (stamp(tab), ink_spent(tab))
  click_in_place(tab)
  if tab.count(css(".cross.chosen")) > 0 {
    expect offset(tab, ".cross.chosen") == shown
    return true
  }

  if ink_spent(tab) == spent { return false }
  expect latest_marks(tab).first() == shown
  true
}

test "whatever is done, the stamp is under the mouse or where it was steered, and clicks are true" {
  set_time_limit(240s)
  var draws = random.new(each(1, 2, 3, 4))
  tab = open_window("/")
  var mouse = point_mouse(tab, (1200, 900)), window = (1440, 800)
  var steered_to: (Int, Int)? = none, presses = 0
  for _ in 0..60 {
    has_stamp = tab.count(css("dialog, .file, .watching")) == 0
    match draws.below(10) {
      0 | 1 => {
        mouse = Pixel {
          x: F64(window.0 * (15 + draws.below(50)) / 100),
          y: F64(window.1 * (5 + draws.below(90)) / 100),
        }

        point_in_window(tab, mouse)
        steered_to = none
      }
      2 if has_stamp => {
        steer_for_a_moment(tab, if draws.below(2) == 0 { "left" } else { "down" })
        steered_to = stamp(tab)
      }
      3 => {
        window = windows[draws.below(windows.size)]
        tab.resize(window.0, window.1)
      }
      4 | 5 if has_stamp and is_over_desk(tab, mouse) => {
        if click_is_true_if_a_press(tab) { presses += 1 }
      }
      else => tab.press(keys[draws.below(keys.size)])
    }

    wait(200ms)
    if tab.count(css("dialog, .file, .watching")) > 0 { continue }
    if steered_to is some(point) {
      expect stamp(tab) == point
    } else if is_over_desk(tab, mouse) {
      expect is_stamp_under(tab, mouse)
    }
  }

  expect presses > 0
}

import test_tabs { BrowserTab, css, wait }
import ../helpers/playing {
  click_in_place, drawer, open_office, point_at, point_in_window, stamp_at, tap_at, tap_in_window,
  use_up_ink,
}
import ../helpers/reading { desk_box, ink_spent, middle_of, notices, time_of_day }

with test_tabs

test "a double click on a case opens it with all its ink" {
  set_time_limit(120s)
  tab = open_office("/")
  tab.click("Cases")
  tab.double_click(drawer(2))
  expect tab.texts(css(".ink-left")) == ["Ink for 4 presses"]
}

// What can be in the desk's place, and a button that brings the desk back.
table Cover | button: Str {
  cabinet   | "Close"
  guidance  | "Understood"
  offices   | "Close"
  file      | "Apply again"
}

// Clicks that button, and returns the point of the desk that's now where it was.
fn uncover_desk(tab: BrowserTab, cover: Cover, is_finger: Bool) -> (Int, Int) {
  match cover {
    :cabinet => tab.press("c")
    :guidance => tab.press("?")
    :offices => tab.press("s")
    :file => {
      use_up_ink(tab)
      wait(3s)  // The file comes, and slides into its place.
    }
  }

  button = middle_of(tab, cover.button)
  if is_finger { tab.tap(cover.button) } else { tab.click(cover.button) }
  surface = desk_box(tab)
  x = (button.x - surface.x) * 2400.0 / surface.width
  y = (button.y - surface.y) * 1800.0 / surface.height
  (x.round().to_int() else panic("no desk"), y.round().to_int() else panic("no desk"))
}

fn touch_desk(tab: BrowserTab, point: (Int, Int), is_finger: Bool) {
  if is_finger { tap_at(tab, point) } else { stamp_at(tab, point) }
}

fn touch_window(tab: BrowserTab, at: Pixel, is_finger: Bool) {
  if is_finger { return tap_in_window(tab, at) }
  point_in_window(tab, at)
  click_in_place(tab)
}

test "a click on a desk that has just come back is a press, unless it's half of a double click" {
  set_time_limit(240s)
  cover = Cover.all[each(0..Cover.all.size)]
  (is_finger, delay, distance, presses) =
    each((false, 100ms, 0, 0), (true, 300ms, 30, 0), (false, 600ms, 0, 1), (true, 100ms, 200, 1))

  tab = open_office("/?case=2")
  tab.set_frame_rate(10)
  (x, y) = uncover_desk(tab, cover, is_finger)
  wait(delay)
  touch_desk(tab, (x + distance, y), is_finger)
  expect ink_spent(tab) == presses
}

test "two quick clicks on the desk itself are two presses, once the stamp has re-inked" {
  set_time_limit(120s)
  tab = open_office("/")
  tab.press("3")
  for _ in 0..2 {
    stamp_at(tab, (1200, 900))
    wait(300ms)
  }

  expect ink_spent(tab) == 2
}

test "a double click beside a dialog closes it, and doesn't stamp the desk" {
  set_time_limit(120s)
  tab = open_office("/")
  point_at(tab, (200, 900))
  tab.press("c")
  for _ in 0..2 { click_in_place(tab) }
  expect tab.count(css("dialog")) == 0 and ink_spent(tab) == 0
}

test "a double click or tap on \"Noted\" doesn't stamp the desk beneath it" {
  set_time_limit(120s)
  is_finger = each(false, true)
  (delay, presses) = each((100ms, 0), (600ms, 1))
  tab = open_office("/?desk=x")
  tab.resize(700, 1000)
  button = middle_of(tab, "Noted")
  touch_window(tab, button, is_finger)
  wait(delay)
  expect notices(tab) == ""
  touch_window(tab, button, is_finger)
  expect ink_spent(tab) == presses
}

test "a double click or tap on a paused desk only sets it going" {
  set_time_limit(120s)
  is_finger = each(false, true)
  (delay, distance, ink) = each((100ms, 0, 4), (600ms, 0, 3), (100ms, 200, 3))
  tab = open_office("/?case=2")
  tab.resize(1440, 800)
  tab.press("p")
  touch_desk(tab, (1200, 900), is_finger)
  wait(delay)
  touch_desk(tab, (1200 + distance, 900), is_finger)
  before = time_of_day(tab)
  wait(500ms)
  expect tab.texts(css(".ink-left")) == ["Ink for {ink} presses"] and time_of_day(tab) != before
}

test "a click straight after P stamps, and so does a second Space" {
  set_time_limit(120s)
  steps = each("p p click", "p space space", "p space click", "p click space", "p click p p click")
  tab = open_office("/?case=2")
  for step in steps.words() {
    if step == "click" { stamp_at(tab, (1200, 900)) } else { tab.press(step) }
  }

  expect tab.texts(css(".ink-left")) == ["Ink for 3 presses"]
}

// This part of the window has the desk in it, or else the backdrop of a dialog.
const left_of_desk = Pixel { x: 120.0, y: 400.0 }

const keys: List<Text> = ["p", "l", "escape", "?", "h"]

test "whatever state the page is in, a double click costs no more ink than its first half did" {
  set_time_limit(240s)
  is_finger = each(false, true)
  tab = open_office("/?case=2")
  for first in keys {
    for second in keys {
      for key in ["r", first, second] { tab.press(key) }
      spent = List.filled_by(2, _ => {
        touch_window(tab, left_of_desk, is_finger)
        wait(100ms)
        ink_spent(tab)
      })

      expect spent[1] == spent[0]
      wait(500ms)
    }
  }
}

test "a double click costs one drop of ink, and a right click costs none" {
  tab = open_office("/")
  tab.right_click(css("#desk"))
  expect tab.texts(css(".ink-left")) == ["Ink for 6 presses"]
  tab.double_click(css("#desk"))
  expect tab.texts(css(".ink-left")) == ["Ink for 5 presses"]
}

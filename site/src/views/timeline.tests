import test_tabs { BrowserTab, becomes_true, css, wait }
import ../helpers/desks { deal_of }
import ../helpers/playing { drawer, follow_plan, go_to, open_office, pm }
import ../helpers/reading { offset, time_of_day }

with test_tabs

fn is_planning(tab: BrowserTab) -> Bool { tab.count(css(".in-pencil")) == 1 }

test "the timeline shows the sheets at any quarter hour, and leaving returns to the same second" {
  tab = open_office("/")
  wait(1150ms)
  before = offset(tab, ".sheet.form-0")
  tab.click("Plan in pencil")
  wait(2s)
  expect is_planning(tab) and time_of_day(tab) == "Monday 1:15 pm"
  go_to(tab, pm(16, 30))
  for index, form in deal_of(1).paperwork.forms {
    corner = form.sheet.track.position(pm(16, 30))
    expect offset(tab, ".sheet.form-{index}") == (corner.x, corner.y)
  }

  expect tab.attribute(css(".clock .hand"), "transform") == "rotate(135)"
  tab.click("Done")
  wait(2s)
  expect not is_planning(tab) and tab.is_visible("Resume") and tab.is_focused(css("#desk"))
  expect time_of_day(tab) == "Monday 1:09 pm" and offset(tab, ".sheet.form-0") == before
}

test "the timeline is stepped by its buttons, by keys that repeat, and by its own arrows" {
  set_time_limit(120s)
  tab = open_office("/")
  tab.press("l")
  tab.click("Earlier")
  expect time_of_day(tab) == "Monday 12:00 pm"
  tab.click("Later")
  tab.key_down(".")
  tab.key_repeat(".")
  tab.key_up(".")
  expect time_of_day(tab) == "Monday 12:45 pm"
  tab.press(",")
  tab.press_in("Timeline", "left")
  expect time_of_day(tab) == "Monday 12:15 pm" and tab.is_focused("Timeline")
  go_to(tab, pm(36))
  tab.press(".")
  expect time_of_day(tab) == "Wednesday 12:00 am"
}

test "a finger drags the timeline" {
  set_time_limit(120s)
  tab = open_office("/")
  tab.resize(390, 800)
  tab.tap("Plan in pencil")
  scale = tab.bounding_box("Timeline")
  tab.finger_down("Timeline", 8.0, scale.height / 2.0)
  for part in [0.25, 0.5] {
    tab.finger_move("Timeline", scale.width * part, scale.height / 2.0)
  }

  tab.finger_up()
  expect time_of_day(tab) == "Tuesday 6:00 am"
}

test "pause, the clerk's buttons, starting over and a new desk all leave planning first" {
  set_time_limit(120s)
  (button, time) = each(
    ("Pause", "Monday 1:00 pm"),
    ("Ask the clerk", "Monday 1:00 pm"),
    ("Watch the clerk", "Monday 12:00 pm"),
    ("Start over", "Monday 12:00 pm"),
    ("New desk", "Monday 12:00 pm"),
  )

  tab = open_office("/")
  wait(1s)
  tab.press("l")
  go_to(tab, pm(9))
  tab.click(button)
  expect not is_planning(tab) and time_of_day(tab) == time
  expect tab.is_visible("Resume") == (time == "Monday 1:00 pm")
}

test "a dialog leaves planning as it was, and choosing a case leaves it" {
  tab = open_office("/")
  tab.press("l")
  tab.press("?")
  tab.press("escape")
  expect is_planning(tab)
  tab.press("c")
  tab.click(drawer(2))
  expect not is_planning(tab)
}

test "the clerk's advice is hidden while planning, and comes back as it was" {
  tab = open_office("/")
  tab.press("h")
  before = (offset(tab, ".chalk"), tab.texts(css(".hint")))
  tab.press("l")
  go_to(tab, pm(20))
  wait(1s)
  expect tab.count(css(".chalk, .hint")) == 0
  tab.press("escape")
  expect (offset(tab, ".chalk"), tab.texts(css(".hint"))) == before
}

test "there's no planning in the clerk's turn, or once the case is closed" {
  set_time_limit(120s)
  tab = open_office("/")
  tab.set_frame_rate(10)
  tab.press("v")
  tab.press("l")
  expect not is_planning(tab) and tab.is_disabled("Plan in pencil")
  tab.press("r")
  follow_plan(tab, deal_of(1))
  tab.press("l")
  expect not is_planning(tab) and tab.is_disabled("Plan in pencil")
  expect becomes_true(2s, () => tab.is_visible("Granted"))
}

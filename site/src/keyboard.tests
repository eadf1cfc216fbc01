import test_tabs { BrowserTab, css, open_tab, wait }
import ./helpers/playing { open_office, use_up_ink }
import ./helpers/reading { offset }

with test_tabs

fn clock_hand(tab: BrowserTab) -> Int {
  turn = tab.attribute(css(".clock .hand"), "transform") else ""
  turn.replace("rotate(", "").replace(")", "").to_int() else panic("the clock has no hand")
}

test "the arrows steer the stamp as far as the desk's edge, and Space presses it there" {
  set_time_limit(120s)
  tab = open_tab("/")
  for key in ["left", "up"] { tab.key_down(key) }
  wait(3s)
  for key in ["left", "up"] { tab.key_up(key) }
  expect offset(tab, ".stamp") == (0, 0)
  tab.key_down("right")
  wait(100ms)
  tab.key_up("right")
  nudged = offset(tab, ".stamp")
  expect 20 < nudged.0 < 80 and nudged.1 == 0
  wait(1s)
  tab.press("space")
  expect offset(tab, ".blotter .impression") == nudged
}

test "an arrow that's held as a dialog opens doesn't stay stuck" {
  tab = open_office("/")
  tab.key_down("left")
  tab.press("?")
  expect tab.is_visible("Guidance for applicants")
  tab.click("Understood")
  before = offset(tab, ".stamp")
  wait(1s)
  expect offset(tab, ".stamp") == before
}

test "a pause stops the clock, and the press that ends it costs no ink" {
  tab = open_office("/")
  tab.press("p")
  wait(2s)
  expect clock_hand(tab) == 0 and tab.is_visible("Resume")
  tab.press("space")
  wait(1s)
  expect clock_hand(tab) > 0 and tab.is_visible("Ink for 6 presses")
}

test "an office hour lasts a second at the normal pace" {
  (key, degrees) = each(("1", 30), ("2", 60), ("3", 150))
  tab = open_tab("/")
  tab.press(key)
  wait(2s)
  expect degrees - 3 <= clock_hand(tab) <= degrees
}

test "Space works a button that has the focus, and doesn't stamp" {
  tab = open_office("/")
  tab.press_in("Pause", "space")
  expect tab.is_visible("Resume") and tab.is_visible("Ink for 6 presses")
}

test "starting over just as a case closes keeps the file away" {
  tab = open_office("/?case=2")
  use_up_ink(tab)
  tab.press("r")
  wait(3s)
  expect tab.count(css(".file")) == 0 and tab.is_visible("Ink for 4 presses")
}

test "holding Space down presses only once" {
  tab = open_office("/")
  tab.key_down("space")
  wait(1s)
  tab.key_repeat("space")
  expect tab.is_visible("Ink for 5 presses")
}

test "N lays a new desk for the same case, and Enter stamps it" {
  tab = open_office("/?case=2")
  before = offset(tab, ".sheet.form-0")
  tab.press("n")
  expect offset(tab, ".sheet.form-0") != before and tab.address().starts_with("/?case=2&desk=")
  tab.press("enter")
  expect tab.is_visible("Ink for 3 presses")
}

test "starting over ends a pause" {
  tab = open_office("/")
  tab.press("p")
  tab.press("r")
  wait(1s)
  expect clock_hand(tab) > 0
}

test "How to play explains the pencil" {
  tab = open_office("/")
  tab.click("How to play")
  expect tab.is_visible("Planning in pencil") and tab.has_text(css("dialog"), "step the timeline")
}

test "How to play explains a stricter office" {
  tab = open_office("/")
  tab.click("How to play")
  expect tab.is_visible("A stricter office")
    and tab.has_text(css("dialog"), "hours off every permit")
}

import test_tabs { open_tab, wait }
import ../helpers/playing { open_office }
import ../helpers/reading { offset }

with test_tabs

test "the arrows steer the stamp as far as the desk's edge, and Space presses it there" {
  set_time_limit(120s)
  tab = open_tab("/")
  for key in ["left", "up"] { tab.key_down(key) }
  wait(3s)
  for key in ["left", "up"] { tab.key_up(key) }
  expect offset(tab, ".stamp") == (0, 0)
  tab.key_down("right")
  wait(100ms)
  tab.key_up("right")
  nudged = offset(tab, ".stamp")
  expect 20 < nudged.0 < 80 and nudged.1 == 0
  wait(1s)
  tab.press("space")
  expect offset(tab, ".blotter .impression") == nudged
}

test "an arrow that's held as a dialog opens doesn't stay stuck" {
  tab = open_office("/")
  tab.key_down("left")
  tab.press("?")
  expect tab.is_visible("Guidance for applicants")
  tab.click("Understood")
  before = offset(tab, ".stamp")
  wait(1s)
  expect offset(tab, ".stamp") == before
}

import test_tabs { wait }
import ../helpers/playing { open_office }
import ../helpers/reading { offset }

with test_tabs

test "Space works a button that has the focus, and doesn't stamp" {
  tab = open_office("/")
  tab.press_in("Pause", "space")
  expect tab.is_visible("Resume") and tab.is_visible("Ink for 6 presses")
}

test "holding Space down presses only once" {
  tab = open_office("/")
  tab.key_down("space")
  wait(1s)
  tab.key_repeat("space")
  expect tab.is_visible("Ink for 5 presses")
}

test "N lays a new desk for the same case, and Enter stamps it" {
  tab = open_office("/?case=2")
  before = offset(tab, ".sheet.form-0")
  tab.press("n")
  expect offset(tab, ".sheet.form-0") != before and tab.address().starts_with("/?case=2&desk=")
  tab.press("enter")
  expect tab.is_visible("Ink for 3 presses")
}

import test_tabs { css, wait }
import ../helpers/playing { drawer, open_case, open_office }
import ../helpers/reading { case_name, offset }

with test_tabs

test "the cabinet stops the clock, and opens any case" {
  tab = open_office("/")
  tab.click("Cases")
  before = offset(tab, ".sheet.form-0")
  wait(1s)
  expect offset(tab, ".sheet.form-0") == before
  tab.click(drawer(6))
  expect case_name(tab) == "Some peace" and tab.count(css(".sheet")) == 8
  open_case(tab, 1)
  expect tab.count(css(".sheet")) == 4 and tab.count(css("dialog")) == 0
}

test "the keys work the stamp straight after a case is chosen" {
  tab = open_office("/")
  open_case(tab, 2)
  tab.press("space")
  expect tab.is_visible("Ink for 3 presses")
}

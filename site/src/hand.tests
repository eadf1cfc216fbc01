import test_tabs { css }
import ./playing { open_office }

with test_tabs

test "a double click on a case opens it with all its ink" {
  set_time_limit(120s)
  tab = open_office("/")
  tab.click("Cases")
  tab.double_click(css("dialog li:nth-child(2) button"))
  expect tab.texts(css(".ink-left")) == ["Ink for 4 presses"]
}

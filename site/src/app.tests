import test_tabs { css, open_tab, wait }

with test_tabs

test "the first case's forms are on the desk, and they slide" {
  tab = open_tab("/")
  expect tab.texts(css(".sheet .form-letter")) == ["D", "C", "B", "A"]
  expect tab.texts(css(".form-3 .terms")) == ["Needs B + C", "Lasts 24 hours"]
  before = tab.attribute(css(".sheet.form-0"), "transform")
  wait(1s)
  expect tab.attribute(css(".sheet.form-0"), "transform") != before
}

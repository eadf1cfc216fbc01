import test_tabs { css, open_tab, wait }
import ./playing { offset, stamp_at, stamp_box }

with test_tabs

test "the first case's forms are on the desk, and they slide" {
  tab = open_tab("/")
  expect tab.texts(css(".sheet .form-letter")) == ["D", "C", "B", "A"]
  expect tab.texts(css(".form-3 .terms")) == ["Needs B + C", "Lasts 24 hours"]
  before = tab.attribute(css(".sheet.form-0"), "transform")
  wait(1s)
  expect tab.attribute(css(".sheet.form-0"), "transform") != before
}

test "a press marks the sheet beneath it, and the mark rides along with the sheet" {
  tab = open_tab("/")
  (x, y) = offset(tab, ".sheet.form-0")
  stamp_at(tab, (x + 300, y + 150))
  expect offset(tab, ".sheet.form-0 .impression") == (300, 150)
  wait(1s)
  expect offset(tab, ".sheet.form-0 .impression") == (300, 150)
}

test "approving a form lights the boxes that it unlocks" {
  tab = open_tab("/")
  expect tab.texts(css(".lit.useful .sign")) == ["A"]
  stamp_box(tab, 0, "approve")
  expect tab.texts(css(".lit.useful.approve .sign")) == ["C", "B"]
  expect tab.texts(css(".lit.useful.renew .sign")) == ["A"]
}

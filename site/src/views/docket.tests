import test_tabs { css, wait }
import ../helpers/playing { open_office, stamp_box }
import ../helpers/reading { ink_spent, standings }

with test_tabs

test "the docket counts a permit down until it expires" {
  set_time_limit(120s)
  tab = open_office("/")
  tab.set_frame_rate(10)
  expect standings(tab) == ["ready to approve", "needs A", "needs A", "needs B and C"]
  expect tab.is_visible("The clerk does it in 3.")
  stamp_box(tab, 0, "approve")
  expect tab.texts(css(".remark")) == ["Approved A."]
  expect tab.texts(css(".ink-left")) == ["Ink for 5 presses"] and ink_spent(tab) == 1
  wait(9500ms)
  expect standings(tab)[..3] == ["valid for 9 hours", "ready to approve", "ready to approve"]
  expect tab.attribute(css(".valid .time-left"), "style")?.contains("width: 47.") == true
  wait(9s)
  expect standings(tab)[..2] == ["expired, ready to approve", "needs A"]
}

test "the red box cancels a permit, and the page says when the ink can't last" {
  set_time_limit(120s)
  tab = open_office("/")
  for field in ["approve", "cancel", "approve"] {
    stamp_box(tab, 0, field)
    expect not tab.has_text(css(".remark"), "enough ink")
    wait(600ms)
  }

  stamp_box(tab, 0, "cancel")
  expect standings(tab)[0] == "canceled, ready to approve"
  expect tab.has_text(css(".remark"), "There isn’t enough ink left to finish.")
}

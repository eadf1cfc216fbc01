import test_tabs { css }
import ../helpers/playing { open_office }

with test_tabs

test "How to play explains the pencil" {
  tab = open_office("/")
  tab.click("How to play")
  expect tab.is_visible("Planning in pencil") and tab.has_text(css("dialog"), "step the timeline")
}

test "How to play explains a stricter office" {
  tab = open_office("/")
  tab.click("How to play")
  expect tab.is_visible("A stricter office")
    and tab.has_text(css("dialog"), "hours off every permit")
}

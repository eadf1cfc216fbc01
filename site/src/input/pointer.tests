import test_tabs { css }
import ../helpers/playing { open_office, point_at, tap_at }
import ../helpers/reading { box_middle, offset }

with test_tabs

test "a finger stamps where it lands on a small desk" {
  tab = open_office("/")
  tab.resize(390, 800)
  tap_at(tab, box_middle(tab, 0, "approve"))
  expect tab.texts(css(".remark")) == ["Approved A."] and tab.is_visible("Ink for 5 presses")
}

test "a mouse that's dragged off the desk takes the stamp along its edge" {
  set_time_limit(120s)
  tab = open_office("/")
  point_at(tab, (600, 600))
  tab.pointer_down()
  point_at(tab, (2600, 1200))
  expect offset(tab, ".stamp") == (2400, 1200)
}

import test_tabs { css, wait }
import ./helpers/playing { click_in_place, open_office, pm, point_in_window, stamp_box, wait_until }
import ./helpers/reading { middle_of }
import ./rules/office_time { cycle }

with test_tabs

test "the first case is won as README.md says, even if its gold is missed the first time round" {
  set_time_limit(240s)
  late = each(0, cycle)
  tab = open_office("/?case=1&desk=10")
  tab.set_frame_rate(10)
  for key in ["1", "r"] { tab.press(key) }
  wait_until(tab, pm(3, 45))
  stamp_box(tab, 0, "approve")
  expect tab.texts(css(".remark")) == ["Approved A."]
  wait_until(tab, pm(5, 15) + late)
  point_in_window(tab, middle_of(tab, css(".overlap")))
  click_in_place(tab)
  expect tab.texts(css(".remark")) == ["Approved B and C."]
  wait_until(tab, pm(6, 45) + late)
  stamp_box(tab, 3, "approve")
  wait(2s)
  expect tab.texts(css(".file h2")) == ["Granted"] and tab.count(css(".seals .earned")) == 3
}

test "clicking about at random never breaks the page" {
  set_time_limit(180s)
  open_office("/?case=2").run_random_steps(40)
}

test "clicking about at random with a plan on show never breaks the page" {
  set_time_limit(180s)
  tab = open_office("/?case=6")
  tab.press("l")
  for key in ["space", ".", ".", "space"] { tab.press(key) }
  tab.run_random_steps(40)
}

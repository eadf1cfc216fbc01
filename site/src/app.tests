import test_tabs
import ./helpers/playing { open_office }

with test_tabs

test "clicking about at random never breaks the page" {
  set_time_limit(180s)
  open_office("/?case=2").run_random_steps(40)
}

test "clicking about at random with a plan on show never breaks the page" {
  set_time_limit(180s)
  tab = open_office("/?case=6")
  tab.press("l")
  for key in ["space", ".", ".", "space"] { tab.press(key) }
  tab.run_random_steps(40)
}

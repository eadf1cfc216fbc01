import test_tabs { BrowserTab, css }
import ./helpers/playing {
  go_to, open_by_quarters, open_office, pencil_in, pm, shed_plan, stamp_at, wait_until,
}
import ./helpers/reading { impressions, offset, time_of_day }

with test_tabs

// All that the desk and the docket say of the case.
fn readings(tab: BrowserTab) -> List<List<Text>> {
  [
    tab.texts(css(".standing, .ink-left, .time-of-day, .blotter .serial")),
    tab.texts(css(".sign.useful.approve")),
    tab.texts(css(".sign.useful.renew")),
    tab.texts(css(".sign.waiting")),
    ["{tab.count(css(".overlap"))} gold"],
    impressions(tab).flat_map(marks => marks.map(((serial, (x, y))) => "{serial} at {x}, {y}")),
  ]
}

test "pressing exactly as penciled gives just what the pencil showed, moment by moment" {
  set_time_limit(240s)
  presses = shed_plan[..1] + [(pm(4), (686, 487)), (pm(4, 30), (30, 30))] + shed_plan[1..]
  tab = open_by_quarters("/")
  tab.press("l")
  pencil_in(tab, presses.reversed())
  var shown = List<List<List<Text>>>()
  for (moment, _) in presses {
    go_to(tab, moment)
    shown.push(readings(tab))
  }

  expect tab.count(css(".impression")) == tab.count(css(".impression.penciled"))
  expect tab.count(css(".lit.useful")) == 0 and tab.is_visible("Ink for 2 presses")
  tab.press("l")
  expect tab.count(css(".impression")) == 0 and tab.is_visible("Ink for 6 presses")
  tab.press("p")
  for index, (moment, point) in presses {
    wait_until(tab, moment)
    stamp_at(tab, point)
    expect readings(tab) == shown[index]
  }

  expect tab.count(css(".penciled")) == 0
}

test "a moment has the pencil presses up to it, and the sight judges a press in place of its own" {
  set_time_limit(120s)
  tab = open_office("/")
  tab.press("l")
  pencil_in(tab, shed_plan[..2])
  expect tab.texts(css(".sight.good .tally")) == ["×2"] and tab.count(css(".sight.dry")) == 0
  expect tab.count(css(".permits .valid")) == 3 and offset(tab, ".cross.chosen") == (1767, 631)
  tab.press(".")
  expect tab.count(css(".sight.dry")) == 1 and tab.count(css(".cross.chosen")) == 0
  go_to(tab, pm(5))
  expect tab.count(css(".permits .valid")) == 1 and tab.count(css(".overlap")) > 0
  expect tab.texts(css(".cross")) == ["1", "2"]
}

test "the timeline reaches a far pencil press after starting over, until that's rubbed out" {
  set_time_limit(120s)
  tab = open_by_quarters("/")
  wait_until(tab, pm(2))
  tab.press("l")
  pencil_in(tab, [(pm(38), (100, 100))])
  tab.press("r")
  tab.press("l")
  expect tab.texts(css(".ends span")) == ["Monday 12:00 pm", "Wednesday 2:00 am"]
  go_to(tab, pm(38))
  tab.press("x")
  expect tab.texts(css(".ends span")) == ["Monday 12:00 pm", "Wednesday 12:00 am"]
  expect time_of_day(tab) == "Wednesday 12:00 am" and tab.count(css(".cross")) == 0
}

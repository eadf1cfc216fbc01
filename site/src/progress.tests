import test_tabs { BrowserTab, css, open_blank_tab, open_tab, wait }
import ./cases/cases { cases }
import ./helpers/desks { deal_of }
import ./helpers/playing { follow_plan, open_office, stamp_at }
import ./helpers/reading { case_name }
import ./rules/office_time { hour }

with test_tabs

fn seals_in_cabinet(tab: BrowserTab, case: Int) -> Int {
  tab.click("Cases")
  count = tab.count(css(".drawers li:nth-child({case}) .earned"))
  tab.click("Close")
  count
}

test "a grant is remembered, a worse result doesn't replace it, and a return visit moves on" {
  set_time_limit(120s)
  tab = open_office("/")
  follow_plan(tab, deal_of(1))
  wait(2s)
  tab.click("Apply again")
  stamp_at(tab, (5, 5))
  follow_plan(tab, deal_of(1))
  wait(2s)
  expect tab.is_visible("Filed in duplicate")
  expect seals_in_cabinet(tab, 1) == 3 and seals_in_cabinet(tab, 2) == 0
  expect case_name(open_tab("/")) == "A door"
  tab.click("Next: A door")
  expect case_name(tab) == "A door" and tab.is_visible("Ink for 4 presses")
}

test "a damaged save still gives a desk" {
  tab = open_tab(each("/", "/?case=1&desk=10"))
  tab.store(:local, "in-triplicate.progress", `{"seals_by_case": {"A shed": 99}}`)
  tab.reload()
  expect case_name(tab) == "A shed" and seals_in_cabinet(tab, 1) == 0
}

test "two tabs that are played at once keep each other's seals" {
  set_time_limit(120s)
  (shed, door) = (open_office("/?case=1"), open_office("/?case=2"))
  var presses =
    deal_of(1).plan.map(press => (press, shed)) + deal_of(2).plan.map(press => (press, door))
  presses.sort_by(((press, _)) => press.time)
  var time = 0
  for (press, tab) in presses {
    wait(Duration.from_ms((press.time - time) * 1000 / hour))
    time = press.time
    stamp_at(tab, (press.point.x, press.point.y))
  }

  shed.reload()
  expect [1, 2, 3].map(case => seals_in_cabinet(shed, case)) == [3, 3, 0]
}

test "a tab that missed a better result doesn't replace it" {
  set_time_limit(120s)
  tab = open_office("/?case=1")
  tab.store(
    :local,
    "in-triplicate.progress",
    `{"seals_by_case": {"A shed": 3, "A door": 1}}`,
    is_heard: false,
  )
  stamp_at(tab, (5, 5))
  follow_plan(tab, deal_of(1))
  wait(2s)
  expect tab.is_visible("Filed in duplicate")
  tab.reload()
  expect [1, 2].map(case => seals_in_cabinet(tab, case)) == [3, 1]
}

test "a visit opens the first case that has no seal, or the very first once they all have" {
  (missing, expected) = each((4, 4), (6, 0))
  entries = cases[..missing].map(case => "\"{case.name}\": 1")
  tab = open_blank_tab()
  tab.store(:local, "in-triplicate.progress", "\{\"seals_by_case\": \{{entries.join(", ")}}}")
  tab.visit("/")
  expect case_name(tab) == cases[expected].name
}

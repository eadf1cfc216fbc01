// Playing in a stricter office.
import test_tabs { BrowserTab, becomes_true, css, open_tab, wait }
import ./helpers/desks { deal_of }
import ./helpers/playing {
  follow_plan, go_to, open_by_quarters, open_case, open_office, play, pm, shed_plan, stamp_at,
  wait_until,
}
import ./helpers/reading { corners, hours, standings, strictness_lines }
import ./rules/office { Office }

with test_tabs

fn standing_of_a(tab: BrowserTab) -> Text { standings(tab)[0] }

test "in case 2, A runs out at 11:30 pm when it's 3 hours stricter, in play and in pencil" {
  set_time_limit(120s)
  is_penciled = each(false, true)
  (address, standings) = each(
    ("/?case=2&strict=3", ["valid for 6 hours", "valid for 1 hour", "expired, ready to approve"]),
    ("/?case=2", ["valid for 9 hours", "valid for 4 hours", "valid for 3 hours"]),
  )

  tab = open_by_quarters(address)
  if is_penciled { tab.press("l") }
  for step, time in [pm(5, 30), pm(11, 15), pm(11, 30)] {
    if is_penciled { go_to(tab, time) } else { wait_until(tab, time) }
    if step == 0 { stamp_at(tab, (1670, 1045)) }
    expect standing_of_a(tab) == standings[step]
  }
}

test "a renewal gives the shorter time, and the file says so" {
  set_time_limit(120s)
  tab = open_by_quarters("/?case=1&strict=2")
  play(tab, [shed_plan[0], (pm(4, 30), (686, 694))])
  expect tab.texts(css(".remark")) == ["Renewed A."] and standing_of_a(tab) == "valid for 16 hours"
  play(tab, shed_plan[1..])
  wait(2s)
  expect tab.texts(css(".file h2")) == ["Granted"] and tab.count(css(".seals .earned")) == 2
  expect tab.has_text(css(".note:has(.renewed)"), "Good for another 16 hours.")
  expect strictness_lines(tab) == ["The office was 2 hours stricter."]
    and hours(tab) == [16, 12, 12, 22]
  tab.click("Apply again")
  expect strictness_lines(tab) == ["This office is 2 hours stricter."]
    and hours(tab) == [16, 12, 12, 22]
}

test "an address's strictness lasts until a case is opened" {
  set_time_limit(120s)
  strict = [7, 6, 6, 6, 22]
  tab = open_by_quarters("/?case=2&desk=7&strict=2")
  expect hours(tab) == strict
  tab.reload()
  expect hours(tab) == strict and tab.address() == "/?case=2&desk=7&strict=2"
  tab.click("Start over")
  expect hours(tab) == strict
  tab.press("3")
  tab.click("Watch the clerk")
  expect becomes_true(30s, () => tab.texts(css(".remark")) == ["Approved E."])
  expect becomes_true(2s, () => tab.count(css(".banner")) == 0)
  expect hours(tab) == strict
  tab.click("New desk")
  expect hours(tab) == strict and tab.address().ends_with("&strict=2")
  expect not tab.address().contains("desk=7&")
  open_case(tab, 2)
  expect hours(tab) == [9, 8, 8, 8, 24] and tab.address() == "/?case=2&desk=7"
  expect strictness_lines(tab).is_empty()
}

test "each new desk is as strict as the last, though the clerk can't finish them all" {
  set_time_limit(240s)
  tab = open_office("/?case=4&strict=3")
  for _ in 0..30 {
    tab.press("n")
    expect hours(tab) == [3, 5, 6, 6, 3, 3, 21] and tab.address().ends_with("&strict=3")
  }

  expect corners(open_tab(tab.address(), browser: "friend")) == corners(tab)
}

test "the clerk's turn has the extra press that a stricter office takes" {
  set_time_limit(120s)
  tab = open_by_quarters("/?case=3&strict=2")
  expect tab.is_visible("The clerk does it in 5.")
  tab.click("Watch the clerk")
  expect becomes_true(60s, () => standings(tab)[5] == "valid for 22 hours")
  expect tab.is_visible("Ink for 0 presses")
}

test "seals go by the clerk's count in that office, and the next case is in the usual one" {
  set_time_limit(120s)
  tab = open_office("/?case=3&strict=2")
  follow_plan(tab, Office(deal_of(3)).at(2)?.deal else panic("no deal"))
  wait(2s)
  expect tab.texts(css(".figures dd"))[..2] == ["5", "5"] and tab.is_visible("Filed in triplicate")
  tab.click("Next: A cat")
  expect tab.address() == "/?case=4&desk=7" and hours(tab) == [6, 8, 9, 9, 6, 6, 24]
}

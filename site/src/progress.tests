import test_tabs { BrowserTab, css, open_tab, wait }
import ./playing { first_deal, follow_plan, offset, open_office, stamp_at }

with test_tabs

fn heading(tab: BrowserTab) -> List<Text> { tab.texts(css(".docket h2")) }

fn seals_in_cabinet(tab: BrowserTab, case: Int) -> Int {
  tab.click("Cases")
  count = tab.count(css("dialog li:nth-child({case}) .earned"))
  tab.click("Close")
  count
}

test "a grant is remembered, a worse result doesn't replace it, and a return visit moves on" {
  set_time_limit(120s)
  tab = open_office("/")
  follow_plan(tab, first_deal(0))
  wait(2s)
  tab.click("Apply again")
  stamp_at(tab, (5, 5))
  follow_plan(tab, first_deal(0))
  wait(2s)
  expect tab.is_visible("Filed in duplicate")
  expect seals_in_cabinet(tab, 1) == 3 and seals_in_cabinet(tab, 2) == 0
  expect heading(open_tab("/")) == ["A door"]
  tab.click("Next: A door")
  expect heading(tab) == ["A door"] and tab.is_visible("Ink for 4 presses")
}

test "a new desk has new tracks, and its address brings the same ones back" {
  tab = open_office("/?case=3")
  expect heading(tab) == ["A window"]
  first = tab.attribute(css(".rail.tint-0 .rod"), "x1")
  tab.click("New desk")
  second = tab.attribute(css(".rail.tint-0 .rod"), "x1")
  expect second != first
  friend = open_tab(tab.address(), browser: "friend")
  expect heading(friend) == ["A window"]
    and friend.attribute(css(".rail.tint-0 .rod"), "x1") == second
}

test "a damaged address or save still gives a desk" {
  tab = open_tab(each("/?case=0", "/?case=7&desk=x", "/?case=&desk=-9223372036854775808"))
  expect heading(tab) == ["A shed"]
  tab.store(:local, "in-triplicate.progress", `{"seals_by_case": {"A shed": 99}}`)
  tab.reload()
  expect heading(tab) == ["A shed"] and seals_in_cabinet(tab, 1) == 0
}

test "the cabinet stops the clock, and opens any case" {
  tab = open_office("/")
  tab.click("Cases")
  before = offset(tab, ".sheet.form-0")
  wait(1s)
  expect offset(tab, ".sheet.form-0") == before
  tab.click(css("dialog li:nth-child(6) button"))
  expect heading(tab) == ["Some peace"] and tab.count(css(".sheet")) == 8
  tab.click("Cases")
  tab.click(css("dialog li:nth-child(1) button"))
  expect tab.count(css(".sheet")) == 4 and tab.count(css("dialog")) == 0
}

test "the keys work the stamp straight after a case is chosen" {
  tab = open_office("/")
  tab.click("Cases")
  tab.click(css("dialog li:nth-child(2) button"))
  tab.press("space")
  expect tab.is_visible("Ink for 3 presses")
}

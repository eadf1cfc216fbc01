import test_tabs { css, wait }
import ../helpers/desks { deal_of }
import ../helpers/playing {
  follow_plan, open_by_quarters, open_office, play, pm, shed_plan, stamp_at, stamp_box, use_up_ink,
}
import ../helpers/reading { impressions, offset }

with test_tabs

test "a granted file has each finding, and each exhibit is marked where its sheet lay" {
  set_time_limit(120s)
  tab = open_office("/")
  deal = deal_of(1)
  follow_plan(tab, deal)
  (x, y) = offset(tab, ".sheet.form-3")
  wait(2s)
  expect tab.texts(css(".file h2")) == ["Granted"] and tab.is_visible("Filed in triplicate")
  expect tab.count(css(".seals .earned")) == 3
  expect tab.texts(css(".figures dd"))[..2] == ["3", "3"]
  expect tab.texts(css(".figures dd"))[2] == "{tab.count(css(".exhibit .impression"))}"
  expect tab.count(css(".verdict.approved")) == 4
  expect tab.is_visible("The neighbor was consulted while asleep, and raised no objection.")
  last = deal.plan[2].point
  expect offset(tab, ".exhibit.form-3 .impression:last-child") == (last.x - x, last.y - y)
}

test "running out of ink gets a refusal, and applying again gives clean forms" {
  set_time_limit(120s)
  tab = open_office("/")
  start = offset(tab, ".sheet.form-0")
  stamp_at(tab, (5, 5))
  use_up_ink(tab)
  wait(2s)
  expect tab.texts(css(".file h2")) == ["Refused"] and tab.count(css(".seals .earned")) == 0
  expect tab.texts(css(".figures dd")) == ["6", "3", "0", "0"]
  expect tab.count(css(".minutes li")) == 6
  tab.click("Apply again")
  expect tab.is_visible("Ink for 6 presses") and tab.count(css(".impression")) == 0
  expect offset(tab, ".sheet.form-0") == start
}

test "the minutes name each form that counted, and a renewal is a useful mark" {
  set_time_limit(120s)
  tab = open_office("/?case=3")
  follow_plan(tab, deal_of(3))
  wait(2s)
  expect tab.texts(css(".note:has(.approved, .renewed) .form-name")) == [
    "Proof of Having Eyes",
    "Declaration of Darkness",
    "Proof of Having Eyes",
    "Lease of Daylight",
    "Consent of the View",
    "Permit for a Hole",
    "Permit for a Window",
  ]
  expect tab.count(css(".verdict.renewed")) == 1 and tab.texts(css(".figures dd"))[3] == "7"
}

test "a file gives each mistake its own verdict, and its exhibits keep every mark" {
  set_time_limit(120s)
  tab = open_office("/")
  tab.set_frame_rate(10)
  wait(4s)
  for (form, field) in [(0, "renew"), (3, "approve"), (0, "approve"), (0, "renew"), (0, "cancel")] {
    stamp_box(tab, form, field)
    wait(600ms)
  }

  stamp_at(tab, (5, 5))
  on_the_desk = impressions(tab)
  wait(2s)
  expect tab.count(css(".exhibit")) == 4 and impressions(tab) == on_the_desk
  expect tab.texts(css(".note:not(:has(.in_margin)) :is(.letter, .verdict)"))
    == ["A", "Not renewed", "D", "Refused", "A", "Approved", "A", "Renewed", "A", "Cancels all"]
  expect tab.texts(css(".when"))
    == ["4:00", "4:36", "5:12", "5:48", "6:24", "7:00"].map(it => "Monday {it} pm")
  expect tab.texts(css(".figures dd")) == ["6", "3", "{on_the_desk.sum(it => it.size)}", "2"]
}

test "starting over just as a case closes keeps the file away" {
  tab = open_office("/?case=2")
  use_up_ink(tab)
  tab.press("r")
  wait(3s)
  expect tab.count(css(".file")) == 0 and tab.is_visible("Ink for 4 presses")
}

test "two presses more than the clerk's earn one seal" {
  set_time_limit(120s)
  tab = open_by_quarters("/?case=1&desk=10")
  play(tab, [(pm(1), (30, 30)), (pm(2), (30, 30))] + shed_plan)
  wait(2s)
  expect tab.texts(css(".file h2")) == ["Granted"] and tab.is_visible("Filed once, reluctantly")
  expect tab.count(css(".seals .earned")) == 1
  expect tab.texts(css(".figures dd")) == ["5", "3", "4", "4"]
}

test "the last case's file has its ending, and no next case" {
  set_time_limit(120s)
  tab = open_by_quarters("/?case=6&desk=8")
  play(tab, [(pm(6), (1663, 1315)), (pm(10), (1028, 1316))])
  play(tab, [(pm(15), (1449, 646)), (pm(16, 30), (452, 1053))])
  wait(2s)
  expect tab.is_visible("You may stop applying. This permit must be applied for daily.")
  expect tab.count(css(".seals .earned")) == 3
  expect tab.texts(css(".file button")) == ["Apply again", "New desk", "Strictness", "Print"]
}

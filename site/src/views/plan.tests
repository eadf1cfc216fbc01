import test_tabs { BrowserTab, css, wait }
import ../helpers/playing {
  go_to, open_by_quarters, open_office, pencil_in, pm, shed_plan, stamp_at, steer_for_a_moment,
  tap_at, wait_until,
}
import ../helpers/reading { impressions, offset, outcomes, standings, time_of_day, verdict }

with test_tabs

fn planned(address: Str, presses: [(Int, (Int, Int))]) -> BrowserTab {
  tab = open_office(address)
  tab.click("Plan in pencil")
  pencil_in(tab, presses)
  tab
}

fn refused(forms: Str) -> Text { "Refused {forms}, for want of a valid prerequisite." }

test "the shed plan, penciled backward, wins with 30 units of room and changes nothing real" {
  set_time_limit(120s)
  tab = open_office("/")
  tab.set_frame_rate(60)
  wait(175ms)
  expect time_of_day(tab) == "Monday 12:10 pm"
  tab.click("Plan in pencil")
  expect tab.texts(css(".ends span")) == ["Monday 12:15 pm", "Wednesday 12:15 am"]
  expect verdict(tab) == "Choose a moment, and press the desk."
  pencil_in(tab, shed_plan.reversed())
  expect tab.texts(css(".ordinal, .when"))
    == ["1", "Monday 3:45 pm", "2", "Monday 5:15 pm", "3", "Monday 6:45 pm"]
  expect outcomes(tab) == ["Approved A.", "Approved B and C.", "Approved D."]
  expect verdict(tab) == "The plan wins in 3 presses, with 30 units of room."
  expect tab.count(css(".blame")) == 0
  go_to(tab, pm(5))
  expect standings(tab)[0] == "valid for 17 hours" and tab.is_visible("Ink for 5 presses")
  tab.click(css(".plan li:nth-child(3) .choose"))
  expect time_of_day(tab) == "Monday 6:45 pm" and standings(tab)[3] == "valid for 24 hours"
  wait(2s)
  tab.click("Done")
  expect time_of_day(tab) == "Monday 12:10 pm" and tab.is_visible("Resume")
  expect tab.is_visible("Ink for 6 presses") and tab.count(css(".impression, .valid")) == 0
  expect tab.stored(:local, "in-triplicate.progress") is none
}

test "a first press that's nearer the edge has 12 units of room, or none, and is pointed out" {
  set_time_limit(120s)
  tab = planned("/", shed_plan)
  tab.click("Rub out press 1")
  expect outcomes(tab) == [refused("B and C"), refused("D")]
  expect verdict(tab) == "The plan doesn’t win."
  pencil_in(tab, [(pm(3, 45), (830, 487))])
  expect verdict(tab) == "The plan wins in 3 presses, with 12 units of room."
  expect tab.texts(css(".blamed .ordinal")) == ["1"] and tab.count(css(".blame")) == 1
  stamp_at(tab, (870, 487))
  expect outcomes(tab).size == 3 and verdict(tab) == "The plan wins in 3 presses, with no room."
  expect tab.texts(css(".blamed .ordinal")) == ["1"]
}

// One at the first press's moment moves it, and any other is added.
test "a plan that wins with no room says which press is to blame, and why" {
  set_time_limit(120s)
  (change, blamed, reason) = each(
    ((pm(3, 45), (870, 487)), "1", "a slip could miss a box, or a permit’s time."),
    ((pm(3, 45), (700, 487)), "1", "a slip could hit a red box."),
    ((pm(4, 30), (30, 30)), "2", "it’s too soon after the press before."),
    ((pm(4), (686, 487)), "2", "it could be made if the press before came early."),
  )

  tab = planned("/?case=1&desk=10", shed_plan + [change])
  presses = if change.0 == pm(4, 30) { 4 } else { 3 }
  expect verdict(tab) == "The plan wins in {presses} presses, with no room."
  expect tab.texts(css(".blamed .ordinal, .blame")) == [blamed, "To blame: {reason}"]
}

test "presses that find the stamp re-inking or the case closed do nothing" {
  set_time_limit(120s)
  tab = planned("/", shed_plan + [(pm(4), (100, 100)), (pm(7, 30), (100, 100))])
  expect outcomes(tab) == [
    "Approved A.",
    "Can’t be made: the stamp is re-inking.",
    "Approved B and C.",
    "Approved D.",
    "Can’t be made: the case is closed.",
  ]
  expect verdict(tab) == "The plan wins in 3 presses, with 30 units of room."
}

test "a fifth press has no ink in case 2, until the first is rubbed out" {
  set_time_limit(120s)
  door_plan = [(pm(5, 30), (1670, 1045)), (pm(7), (814, 562)), (pm(8, 30), (1192, 1215))]
  tab = planned("/?case=2", [(pm(1), (30, 30)), (pm(2), (30, 30))] + door_plan)
  expect outcomes(tab)[4] == "Can’t be made: there’s no ink."
  expect verdict(tab) == "The plan doesn’t win."
  tab.click("Rub out press 1")
  expect verdict(tab).starts_with("The plan wins in 4 presses")
}

test "a permit expires in pencil, and can be approved again" {
  set_time_limit(120s)
  presses = [(pm(5, 30), (1670, 1045)), (pm(19), (814, 562)), (pm(20, 30), (1192, 1215))]
  tab = planned("/?case=2", presses)
  go_to(tab, pm(14, 15))
  expect time_of_day(tab) == "Tuesday 2:15 am" and standings(tab)[0] == "valid for 1 hour"
  tab.click("Later")
  expect standings(tab)[0] == "expired, ready to approve"
  expect outcomes(tab) == ["Approved A.", refused("B, C and D"), refused("E")]
  pencil_in(tab, [(pm(17, 30), (1670, 1045))])
  expect verdict(tab).starts_with("The plan wins in 4 presses")
}

test "a plan goes on from a real press, and a red box in pencil cancels nothing real" {
  set_time_limit(120s)
  tab = open_by_quarters("/")
  wait_until(tab, pm(3, 45))
  stamp_at(tab, (783, 487))
  tab.press("l")
  expect tab.texts(css(".ends span"))[0] == "Monday 3:45 pm"
  pencil_in(tab, shed_plan[1..])
  expect verdict(tab) == "The plan wins in 3 presses, with 30 units of room."
  pencil_in(tab, [(pm(4, 30), (686, 487))])
  expect outcomes(tab)
    == ["That hit the red box on A. Every permit is canceled.", refused("B and C"), refused("D")]
  expect standings(tab)[0] == "canceled, ready to approve"
  expect tab.count(css(".form-0 .impression")) == 2 and tab.count(css(".form-0 .penciled")) == 1
  tab.press("escape")
  expect standings(tab)[0] == "valid for 18 hours" and impressions(tab)[0].size == 1
  expect tab.is_visible("Ink for 5 presses")
}

test "a double click rubs out one press" {
  set_time_limit(120s)
  tab = planned("/", [(pm(1), (30, 30)), (pm(2), (30, 30)), (pm(3), (30, 30))])
  tab.double_click("Rub out press 1")
  expect tab.texts(css(".when")) == ["Monday 2:00 pm", "Monday 3:00 pm"]
}

const too_many = "A plan holds only eight presses. Rub one out first."

test "keys alone put down eight presses, have a ninth refused, move one and rub one out" {
  set_time_limit(120s)
  tab = open_office("/?case=6")
  tab.press("l")
  for _ in 0..12 { tab.press(".") }
  expect time_of_day(tab) == "Monday 3:00 pm"
  for count in 1..=9 {
    tab.press("space")
    expect outcomes(tab).size == min(count, 8) and tab.is_visible(too_many) == (count == 9)
    tab.press(".")
  }

  for _ in 0..2 { tab.press(",") }
  before = offset(tab, ".cross.chosen")
  steer_for_a_moment(tab, "left")
  tab.press("enter")
  expect offset(tab, ".cross.chosen").0 < before.0 and outcomes(tab).size == 8
  tab.press("x")
  tab.press_in("Rub out press 1", "enter")
  expect tab.texts(css(".when")).first() == "Monday 3:15 pm" and outcomes(tab).size == 6
  tab.press("escape")
  expect tab.is_visible("Resume") and tab.is_visible("Ink for 6 presses")
}

test "so does a finger on a phone, held either way" {
  set_time_limit(240s)
  (width, height) = each((390, 800), (844, 390))
  tab = open_office("/?case=6")
  tab.resize(width, height)
  tab.tap("Plan in pencil")
  for count in 1..=9 {
    tab.tap("Later")
    tap_at(tab, (600, 900))
    expect outcomes(tab).size == min(count, 8) and tab.is_visible(too_many) == (count == 9)
  }

  tab.tap(css(".plan li:nth-child(2) .choose"))
  tap_at(tab, (1200, 900))
  expect (offset(tab, ".cross.chosen").0 - 1200).abs() < 8 and outcomes(tab).size == 8
  tab.tap("Rub out press 8")
  tab.tap("Done")
  expect outcomes(tab).size == 7
    and tab.is_visible("Resume")
    and tab.is_visible("Ink for 6 presses")
}

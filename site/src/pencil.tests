// Following a plan in play.
import test_tabs { BrowserTab, becomes_true, css, wait }
import ./cases/minutes { timestamp }
import ./helpers/playing { open_with_plan, pm, shed_plan, stamp_at, wait_until }
import ./helpers/reading { number, offset, outcomes, time_of_day, verdict }

with test_tabs

const roomy_win = "The plan wins in 3 presses, with 30 units of room."

fn crossed_out(tab: BrowserTab) -> List<Text> { tab.texts(css(".crossed-out .ordinal")) }

fn is_now(tab: BrowserTab) -> Bool { tab.texts(css(".pencil-ring text")) == ["pencil: now"] }

test "a wasted press uses one up, the next is missed, and starting over has them all waiting" {
  set_time_limit(120s)
  tab = open_with_plan(shed_plan)
  wait_until(tab, pm(3, 45))
  expect verdict(tab) == roomy_win and tab.count(css(".banner")) == 0
  stamp_at(tab, (100, 100))
  expect crossed_out(tab) == ["1"]
    and outcomes(tab) == [
      "Used up by a real press.",
      "Refused B and C, for want of a valid prerequisite.",
      "Refused D, for want of a valid prerequisite.",
    ]
  expect verdict(tab) == "The plan no longer wins." and tab.texts(css(".banner")) == [verdict(tab)]
  wait_until(tab, pm(5, 30))
  expect crossed_out(tab) == ["1"] and offset(tab, ".pencil-ring") == (1767, 631)
  wait_until(tab, pm(5, 45))
  expect crossed_out(tab) == ["1", "2"] and outcomes(tab)[1] == "Missed."
  expect offset(tab, ".pencil-ring") == (1254, 1422) and tab.is_visible("Ink for 5 presses")
  tab.click("Start over")
  expect crossed_out(tab).is_empty() and verdict(tab) == roomy_win
  tab.click("New desk")
  expect tab.count(css(".plan, .pencil-ring")) == 0
}

test "after watching the clerk, following the rings unsteadily earns three seals" {
  set_time_limit(240s)
  late_turn = each(0, 1)
  tab = open_with_plan(shed_plan)
  tab.click("Watch the clerk")
  expect tab.count(css(".plan, .pencil-ring")) == 0
  expect becomes_true(30s, () => tab.count(css(".banner")) == 0)
  expect crossed_out(tab).is_empty() and verdict(tab) == roomy_win
  for done, (time, point) in shed_plan {
    expect becomes_true(15s, () => is_now(tab))
    if done % 2 == late_turn { wait(200ms) }
    expect time_of_day(tab) == timestamp(time + pm(0, if done % 2 == late_turn { 15 } else { -15 }))
    expect is_now(tab) and offset(tab, ".pencil-ring") == point
    expect number(tab, ".pencil-ring .spot", "r") == 30
    (across, down) = [(30, 30), (-30, 30), (30, -30)][done]
    way = 1 - 2 * late_turn
    stamp_at(tab, (point.0 + across * way, point.1 + down * way))
  }

  expect verdict(tab) == "The plan wins in 3 presses." and tab.count(css(".pencil-ring")) == 0
  wait(2s)
  expect tab.texts(css(".file h2")) == ["Granted"] and tab.count(css(".seals .earned")) == 3
  expect tab.count(css(".minutes li")) == 3 and tab.count(css(".penciled, .cross, .plan")) == 0
  tab.click("Apply again")
  expect crossed_out(tab).is_empty() and verdict(tab) == roomy_win
}

test "the spot is as large as the room, or a dot, and its ring closes beside the clerk's chalk" {
  set_time_limit(120s)
  (x, radius) = each((783, 30), (830, 12), (870, 5), (100, 5))
  tab = open_with_plan([(pm(3, 45), (x, 487))] + shed_plan[1..])
  expect number(tab, ".pencil-ring .spot", "r") == radius
  tab.press("h")
  expect offset(tab, ".chalk") == (783, 487) and number(tab, ".chalk .spot", "r") == 30
  wait_until(tab, pm(2, 45))
  expect number(tab, ".pencil-ring .edge .closing", "r") == 146 and not is_now(tab)
  wait_until(tab, pm(3, 45))
  expect number(tab, ".pencil-ring .edge .closing", "r") == 76 and is_now(tab)
}

test "the pencil never stamps, a press that doesn't land uses nothing up, and a reload clears it" {
  set_time_limit(120s)
  tab = open_with_plan([(pm(1), (30, 30)), (pm(1, 15), (60, 60)), (pm(2), (90, 90))])
  wait_until(tab, pm(1))
  tab.press("p")
  stamp_at(tab, (1200, 900))  // It's far enough from the next not to make a double click.
  expect crossed_out(tab).is_empty()
  for _ in 0..2 { stamp_at(tab, (30, 30)) }

  // The second can't be made, so the ring passes over it.
  expect crossed_out(tab) == ["1"] and offset(tab, ".pencil-ring") == (90, 90)
  wait_until(tab, pm(3))
  expect crossed_out(tab) == ["1", "2", "3"] and tab.is_visible("Ink for 5 presses")
  expect verdict(tab) == "The plan doesn’t win."
  tab.reload()
  expect tab.count(css(".plan")) == 0
}

test "choosing a press in play goes to its moment, unless it's past" {
  set_time_limit(120s)
  tab = open_with_plan(shed_plan)
  wait_until(tab, pm(4))
  expect tab.is_disabled(css(".plan li:nth-child(1) .choose"))
  tab.click(css(".plan li:nth-child(2) .choose"))
  wait(1s)
  expect time_of_day(tab) == "Monday 5:15 pm" and tab.count(css(".pencil-ring")) == 0
  tab.click("Done")
  expect time_of_day(tab) == "Monday 4:00 pm"
}

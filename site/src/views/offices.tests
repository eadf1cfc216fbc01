import test_tabs { BrowserTab, css, wait }
import ../helpers/playing {
  ask_for, drawer, open_by_quarters, open_office, pencil_in, play, pm, shed_plan, stamp_at,
  wait_until,
}
import ../helpers/reading { corners, desk_box, hours, outcomes, time_of_day, verdict }

with test_tabs

test "case 1 is the same desk when it's 3 hours stricter, and the shed plan earns three seals" {
  set_time_limit(120s)
  tab = open_by_quarters("/")
  at_noon = corners(tab)
  wait_until(tab, pm(3, 45))
  later = corners(tab)
  ask_for(tab, 3)
  expect tab.address() == "/?case=1&desk=10&strict=3" and hours(tab) == [15, 11, 11, 21]
  expect tab.is_visible("Ink for 6 presses") and corners(tab) == at_noon
  expect tab.is_visible("This office is 3 hours stricter.")
  wait_until(tab, pm(3, 45))
  expect corners(tab) == later
  play(tab, shed_plan)
  wait(2s)
  expect tab.texts(css(".file h2")) == ["Granted"] and tab.count(css(".seals .earned")) == 3
  expect tab.is_visible("The office was 3 hours stricter.")
  expect tab.stored(:local, "in-triplicate.progress")?.contains(`{"A shed":3}`) == true

  // The file has the button too.
  ask_for(tab, 3)
  expect tab.is_visible("Granted")
  ask_for(tab, 1)
  expect tab.is_visible("This office is 1 hour stricter.") and hours(tab) == [17, 13, 13, 23]
}

test "a change ends planning and keeps the pencil presses, which are judged by the new times" {
  set_time_limit(120s)
  tab = open_office("/")
  wait(1s)
  tab.press("l")
  pencil_in(tab, shed_plan[..2] + [(pm(18, 45), (1254, 1422))])
  expect verdict(tab).starts_with("The plan wins in 3 presses")
  ask_for(tab, 0)
  expect time_of_day(tab) == "Tuesday 6:45 am" and tab.address() == "/"
  ask_for(tab, 1)
  expect time_of_day(tab) == "Monday 12:00 pm" and tab.count(css(".timeline")) == 0
  expect outcomes(tab)
    == ["Approved A.", "Approved B and C.", "Refused D, for want of a valid prerequisite."]
  expect verdict(tab) == "The plan doesn’t win."
  ask_for(tab, 0)
  expect verdict(tab).starts_with("The plan wins in 3 presses")
  expect tab.address() == "/?case=1&desk=10" and tab.count(css(".strictness")) == 0
}

test "a pencil press is missed as late as ever, and a change has it waiting again" {
  set_time_limit(120s)
  tab = open_by_quarters("/")
  ask_for(tab, 1)
  tab.press("l")
  pencil_in(tab, shed_plan)
  tab.click("Done")
  tab.click("Resume")
  wait_until(tab, pm(4))
  expect verdict(tab).starts_with("The plan wins in 3 presses")
  wait_until(tab, pm(4, 15))
  expect outcomes(tab)[0] == "Missed." and verdict(tab) == "The plan no longer wins."
  wait_until(tab, pm(5, 15))
  stamp_at(tab, (5, 5))
  expect outcomes(tab)[1] == "Used up by a real press."
  ask_for(tab, 2)
  expect outcomes(tab) == ["Approved A.", "Approved B and C.", "Approved D."]
}

type Means = mouse | keys | finger(width: Int, height: Int)

fn ask_by(tab: BrowserTab, means: Means, strictness: Int) {
  match means {
    :mouse => ask_for(tab, strictness)
    :finger(_, _) => {
      tab.tap("Strictness")
      tab.tap(drawer(strictness + 1))
    }
    :keys => {
      tab.press("s")
      expect tab.is_focused(css("dialog [aria-current]"))
      for _ in 0..strictness {
        if not tab.is_focused(drawer(strictness + 1)) { tab.press("tab") }
      }

      tab.press("enter")
    }
  }
}

test "asking for the same strictness changes nothing, and another starts over, by any means" {
  set_time_limit(240s)
  means = each(Means.mouse, :keys, :finger(390, 800), :finger(844, 390))
  tab = open_by_quarters("/")
  if means is :finger(width, height) { tab.resize(width, height) }
  ask_by(tab, means, 1)
  play(tab, shed_plan[..1])
  ask_by(tab, means, 1)
  expect tab.count(css("dialog")) == 0 and time_of_day(tab) == "Monday 3:45 pm"
  expect tab.texts(css(".valid .standing")) == ["valid for 17 hours"]
  expect tab.is_visible("Ink for 5 presses")
  ask_by(tab, means, 2)
  expect time_of_day(tab) == "Monday 12:00 pm" and tab.count(css(".impression, .valid")) == 0
  expect tab.is_visible("Ink for 6 presses") and hours(tab) == [16, 12, 12, 22]

  // The desk is on the screen, and has the keys.
  expect tab.is_focused(css("#desk")) and desk_box(tab).y >= 0.0
}

test "an office where the clerk finds no way can't be chosen, and looking changes nothing" {
  set_time_limit(120s)
  tab = open_office("/?case=6")
  tab.press("space")
  tab.press("s")
  expect tab.texts(css("dialog li :is(b, small)")) == [
    "The usual office",
    "The clerk does it in 4.",
    "1 hour stricter",
    "The clerk does it in 4.",
    "2 hours stricter",
    "The clerk does it in 5.",
    "3 hours stricter",
    "The clerk can’t find a way.",
  ]
  expect tab.is_disabled(drawer(4)) and tab.count(css("dialog :disabled")) == 1
  wait(1s)
  tab.press("escape")
  expect time_of_day(tab) == "Monday 12:00 pm" and tab.is_visible("Ink for 5 presses")
}

test "a change takes the stamp back from the clerk, and forgets its advice" {
  set_time_limit(120s)
  tab = open_office("/?case=3")
  tab.press(each("v", "h"))
  expect tab.count(css(".banner, .chalk")) == 1
  ask_for(tab, 2)
  expect tab.count(css(".banner, .chalk")) == 0 and tab.is_visible("The clerk does it in 5.")
}

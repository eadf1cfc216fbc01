// The page's clock: its pace, what stops it, and what it does to a press or a permit.
import test_tabs { BrowserTab, css, open_tab, wait }
import ./helpers/playing {
  open_by_quarters, open_case, open_office, point_at, stamp_and_read_back, stamp_at, stamp_box,
}
import ./helpers/reading { box_middle, corners, impressions, standings, time_of_day }

with test_tabs

type Stop = pause | cabinet | guidance

fn stop_for(tab: BrowserTab, stop: Stop, time: Duration) {
  match stop {
    :pause => tab.press("p")
    :cabinet => tab.press("c")
    :guidance => tab.press("?")
  }

  wait(time)
  match stop {
    :pause => stamp_at(tab, (1200, 900))
    :cabinet | :guidance => tab.press("escape")
  }
}

test "a change of pace moves no sheet or mark, and the next press lands where it's drawn" {
  set_time_limit(120s)
  tab = open_office("/?case=6")
  wait(1700ms)
  for key in ["3", "1", "2"] {
    before = (corners(tab), impressions(tab))
    tab.press(key)
    expect (corners(tab), impressions(tab)) == before
    expect stamp_and_read_back(tab, (1200, 900)) > 0
    wait(1300ms)
  }
}

test "after a pause or a dialog the desk is as it was left, and a press lands where it's drawn" {
  set_time_limit(120s)
  stop = each(Stop.pause, :cabinet, :guidance)
  tab = open_office("/?case=6")
  wait(1700ms)
  expect stamp_and_read_back(tab, (1000, 900)) > 0
  wait(700ms)
  before = (corners(tab), impressions(tab))
  stop_for(tab, stop, 5s)
  expect (corners(tab), impressions(tab)) == before
  expect stamp_and_read_back(tab, (1300, 1100)) > 0
  wait(700ms)
  expect corners(tab) != before.0
  expect stamp_and_read_back(tab, (1200, 900)) > 0
}

// Ten frames a second make a frame six office minutes long. A is approved at an hour that has its
// permit expire while no red box is over B's green one.
fn approve_first_form(tab: BrowserTab) {
  tab.set_frame_rate(10)
  wait(4s)
  stamp_box(tab, 0, "approve")
  expect standings(tab)[0] == "valid for 18 hours"
}

test "a permit counts on its last frame, and not on the next" {
  set_time_limit(240s)
  (form, field, in_time, too_late) = each(
    (1, "approve", "Approved B.", "Refused B, for want of a valid prerequisite."),
    (0, "renew", "Renewed A.", "Couldn’t renew A without a valid permit."),
  )

  is_late = each(false, true)
  tab = open_office("/")
  approve_first_form(tab)
  wait(if is_late { 18s } else { 17900ms })
  expect standings(tab)[0] == if is_late { "expired, ready to approve" } else { "valid for 1 hour" }
  expect tab.count(css(".lit.useful.form-{form}.{field}")) == if is_late { 0 } else { 1 }
  (x, y) = box_middle(tab, form, field)
  point_at(tab, (x, y))
  expect tab.count(css(".permits .valid, .sight.good")) == if is_late { 0 } else { 2 }
  stamp_at(tab, (x, y))
  expect tab.texts(css(".remark")) == [if is_late { too_late } else { in_time }]
}

test "a permit doesn't run out while the desk is stopped" {
  set_time_limit(120s)
  stop = each(Stop.pause, :cabinet, :guidance)
  tab = open_office("/")
  approve_first_form(tab)
  stop_for(tab, stop, 30s)
  wait(1500ms)
  expect standings(tab)[0] == "valid for 17 hours"
}

test "however long a tab was hidden, the desk moves on by only a tenth of a second" {
  (watched, hidden) = (open_office("/"), open_office("/"))
  wait(1s)
  hidden.hide()
  wait(100ms)
  expected = corners(watched)
  watched.close()
  wait(30s)
  hidden.show()
  expect corners(hidden) == expected
}

test "the day and time are printed beside the clock" {
  tab = open_by_quarters("/")
  expect time_of_day(tab) == "Monday 12:00 pm"
  wait(5s)
  expect time_of_day(tab) == "Tuesday 12:30 am"
}

fn clock_hand(tab: BrowserTab) -> Int {
  turn = tab.attribute(css(".clock .hand"), "transform") else ""
  turn.replace("rotate(", "").replace(")", "").to_int() else panic("the clock has no hand")
}

test "an office hour lasts a second at the normal pace" {
  (key, degrees) = each(("1", 30), ("2", 60), ("3", 150))
  tab = open_tab("/")
  tab.press(key)
  wait(2s)
  expect degrees - 3 <= clock_hand(tab) <= degrees
}

fn chosen_pace(tab: BrowserTab) -> List<Text> { tab.texts(css(".segmented [aria-pressed=true]")) }

test "the pace that's chosen lasts until a reload" {
  set_time_limit(120s)
  tab = open_office("/?case=1&desk=10")
  for button in ["Fast", "Start over", "New desk"] {
    tab.click(button)
    expect chosen_pace(tab) == ["Fast"]
  }

  open_case(tab, 2)
  expect chosen_pace(tab) == ["Fast"]
  tab.reload()
  expect chosen_pace(tab) == ["Normal"]
}

test "a pause stops the clock, and the press that ends it costs no ink" {
  tab = open_office("/")
  tab.press("p")
  wait(2s)
  expect clock_hand(tab) == 0 and tab.is_visible("Resume")
  tab.press("space")
  wait(1s)
  expect clock_hand(tab) > 0 and tab.is_visible("Ink for 6 presses")
}

test "starting over ends a pause" {
  tab = open_office("/")
  tab.press("p")
  tab.press("r")
  wait(1s)
  expect clock_hand(tab) > 0
}

// What the page makes of its address. The desks themselves are in cases/recorded_desks.tests.
import random
import test_tabs { css, open_tab, wait }
import ./helpers/desks { deal_of }
import ./helpers/playing { ask_for, drawer, open_case, open_office }
import ./helpers/reading { case_name, corners, hours, notices, offset, strictness_lines }
import ./input/keyboard { commands }

with test_tabs

const damaged = "Part of the address couldn’t be used"

test "the page lays the desk that its address names, and gives the clerk's count" {
  (case, desk, presses) = each((1, 142, 3), (4, 85, 5))
  tab = open_office("/?case={case}&desk={desk}")
  expect tab.is_visible("The clerk does it in {presses}.")
  for index, form in deal_of(case, desk).paperwork.forms {
    corner = form.sheet.track.position(0)
    expect offset(tab, ".sheet.form-{index}") == (corner.x, corner.y)
  }
}

test "a new desk has new tracks, and its address brings the same ones back" {
  tab = open_office("/?case=3")
  expect case_name(tab) == "A window"
  first = tab.attribute(css(".rail.tint-0 .rod"), "x1")
  tab.click("New desk")
  second = tab.attribute(css(".rail.tint-0 .rod"), "x1")
  expect second != first
  friend = open_tab(tab.address(), browser: "friend")
  expect case_name(friend) == "A window"
    and friend.attribute(css(".rail.tint-0 .rod"), "x1") == second
}

test "a damaged address is corrected, with a notice, and then names the same desk" {
  set_time_limit(120s)
  (given, corrected) = each(
    ("/?case=2&desk=8.", "/?case=2&desk=7"),
    ("/?case=2&desk=8%20", "/?case=2&desk=7"),
    ("/?case=2&desk=", "/?case=2&desk=7"),
    ("/?case=7&desk=8", "/?case=1&desk=8"),
    ("/?case=2&desk=x&strict=2", "/?case=2&desk=7&strict=2"),
    ("/?case=2&desk=8&strict=2.", "/?case=2&desk=8"),
    ("/?case=2&desk=8&strict=4", "/?case=2&desk=8"),
  )

  tab = open_tab(given)
  expect tab.address() == corrected and notices(tab).contains(damaged)
  laid = (corners(tab), hours(tab))
  tab.reload()
  expect (corners(tab), hours(tab)) == laid and notices(tab) == ""
}

test "a part that's left out needs no notice, and nor does strict=0" {
  (given, kept) =
    each(("/", "/"), ("/?case=2", "/?case=2"), ("/?case=2&desk=8&strict=0", "/?case=2&desk=8"))

  tab = open_tab(given)
  expect tab.address() == kept and notices(tab) == ""
}

test "a part that isn't the page's own is left alone, until the page writes the address" {
  set_time_limit(120s)
  tab = open_office("/?case=2&desk=8&from=friend")
  expect notices(tab) == "" and tab.address() == "/?case=2&desk=8&from=friend"
  ask_for(tab, 1)
  expect tab.address() == "/?case=2&desk=8&strict=1"
}

test "a case that can't be used gives the first, whatever the desk" {
  tab = open_tab(each("/?case=0", "/?case=7&desk=x", "/?case=&desk=-9223372036854775808"))
  expect case_name(tab) == "A shed"
  tab.reload()
  expect case_name(tab) == "A shed"
}

test "a strict that can't be used gives the usual office, at the desk that's named" {
  desk = each(7, 12)
  strict = each("0", "4", "-1", "x", "", "1.5", "99999999999999999999")
  tab = open_tab("/?case=2&desk={desk}&strict={strict}")
  expect hours(tab) == [9, 8, 8, 8, 24] and strictness_lines(tab).is_empty()
  expect tab.address() == "/?case=2&desk={desk}"
  expect tab.count(css(".toast")) == if strict == "0" { 0 } else { 1 }
  expect corners(tab) == corners(open_tab("/?case=2&desk={desk}"))
}

test "so does one at which the clerk finds no way, and the page says why" {
  set_time_limit(120s)
  usual = each("/?case=4&desk=10", "/?case=5&desk=5", "/?case=6&desk=8")
  tab = open_tab("{usual}&strict=3")
  expect tab.address() == usual and strictness_lines(tab).is_empty() and hours(tab).last() == 24
  expect tab.has_text(css(".toast"), "can’t find a way through this desk 3 hours stricter")
  expect corners(tab) == corners(open_tab(usual))
}

test "an address that's both damaged and too strict gets both reasons" {
  tab = open_tab("/?case=6&desk=8.&strict=3")
  expect tab.address() == "/?case=6&desk=8" and notices(tab).contains(damaged)
  expect notices(tab).contains("can’t find a way through this desk 3 hours stricter")
}

// One way to write a part of an address. `used` is the number that the page should take from it.
data Part { written: List<Text>, used: Int? = none, is_good: Bool = false }

// The first three are good. The rest are contradicted, damaged or out of range.
fn ways_to_write(name: Str, good: Int, out_of_range: [Str]) -> List<Part> {
  bad = ["{good}.", "{good}%20", "+{good}", "{good}%", "%E0", "", "1.5", "99999999999999999999"]
  [
    Part { written: [], is_good: true },
    Part { written: ["{name}={good}"], used: good, is_good: true },
    Part { written: ["{name}=0{good}", "{name}={good}"], used: good, is_good: true },
    Part { written: ["{name}={good}", "{name}=1"], used: good },
    Part { written: [name] },
  ]
    + bad.map(value => Part { written: ["{name}={value}"] })
    + out_of_range.map(value => Part { written: ["{name}={value}"] })
}

test "however an address is written, what it names once the page has opened is what's played" {
  set_time_limit(240s)
  var draws = random.new(each(0..60))
  parts = [
    ways_to_write("case", 2, ["0", "7", "-1"]),
    ways_to_write("desk", 8, ["9223372036854775808"]),
    ways_to_write("strict", 2, ["4", "-1"]),
  ].map(ways => ways[draws.below(if draws.below(2) == 0 { 3 } else { ways.size })])

  case = parts[0].used else 1
  desk = parts[1].used else (if case == 1 { 10 } else { 7 })
  strict = if parts[2].used is some(hours) { "&strict={hours}" } else { "" }
  whole = "/?case={case}&desk={desk}{strict}"

  given = "/?" + parts.flat_map(part => part.written).join("&")
  tab = open_tab(given)
  friend = open_tab(whole, browser: "friend")
  expect corners(tab) == corners(friend) and hours(tab) == hours(friend)
  if parts.all(part => part.is_good) {
    expect tab.address() == given and notices(tab) == ""
  } else {
    expect tab.address() == whole and notices(tab).contains(damaged)
  }
}

test "going back past a fragment doesn't bring back the address of an earlier desk" {
  tab = open_tab("/?case=2&desk=8")
  tab.visit("/?case=2&desk=8#desk")
  tab.press("n")
  tab.back()
  friend = open_tab(tab.address(), browser: "friend")
  expect corners(tab) == corners(friend)
}

test "the notice leaves Strictness free, and goes once another office is chosen" {
  set_time_limit(120s)
  (width, height) = each((1366, 768), (1280, 720))
  tab = open_office("/?case=6&strict=3")
  tab.resize(width, height)
  expect notices(tab).contains("The clerk can’t find a way")
  expect not tab.bounding_box(css(".toast")).overlaps(tab.bounding_box("Strictness"))
  ask_for(tab, 2)
  expect tab.is_visible("This office is 2 hours stricter.")
  expect not tab.screen().contains("so this is the usual office")
}

test "\"Noted\" takes the notice away, and gives the keys back to the desk" {
  set_time_limit(120s)
  tab = open_office("/?case=2&desk=8.")
  expect notices(tab).contains(damaged)
  tab.click("Noted")
  expect notices(tab) == "" and tab.address() == "/?case=2&desk=7"
  expect tab.is_visible("Ink for 4 presses")
  tab.press("space")
  expect tab.is_visible("Ink for 3 presses")
}

test "the notice goes with a new desk, or another case" {
  tab = open_office("/?case=6&strict=3")
  expect notices(tab).contains("so this is the usual office")
  if each(true, false) { tab.click("New desk") } else { open_case(tab, 1) }

  expect notices(tab) == ""
}

test "whatever key is pressed, the notice stays for just as long as the address is the same" {
  set_time_limit(240s)
  keys = commands[each(0..commands.size)].keys
  tab = open_office("/?case=6&desk=x&strict=3")
  opened = tab.address()
  tab.press(keys)
  if tab.count(css(".drawer")) > 0 { tab.click(drawer(2)) }
  expect tab.count(css(".toast")) == if tab.address() == opened { 1 } else { 0 }
}

test "the notice lasts ten seconds, and doesn't come back with the desk that it was about" {
  set_time_limit(120s)
  tab = open_office("/?case=2&desk=x")
  tab.press("p")
  wait(9s)
  expect notices(tab).contains(damaged)
  if each(true, false) {
    wait(2s)
  } else {
    for key in ["n", "c"] { tab.press(key) }
    tab.click(drawer(2))
  }

  expect tab.address() == "/?case=2&desk=7" and notices(tab) == ""
}

// What the page makes of the address that it's opened at.
import random
import test_tabs { css, open_tab, wait }
import ./helpers/playing { ask_for, drawer, open_case, open_office }
import ./helpers/reading { corners, hours, notices }
import ./keyboard { commands }

with test_tabs

const damaged = "Part of the address couldn’t be used"

test "a damaged address is corrected, with a notice, and then names the same desk" {
  set_time_limit(120s)
  (given, corrected) = each(
    ("/?case=2&desk=8.", "/?case=2&desk=7"),
    ("/?case=2&desk=8%20", "/?case=2&desk=7"),
    ("/?case=2&desk=", "/?case=2&desk=7"),
    ("/?case=7&desk=8", "/?case=1&desk=8"),
    ("/?case=2&desk=x&strict=2", "/?case=2&desk=7&strict=2"),
    ("/?case=2&desk=8&strict=2.", "/?case=2&desk=8"),
    ("/?case=2&desk=8&strict=4", "/?case=2&desk=8"),
  )

  tab = open_tab(given)
  expect tab.address() == corrected and notices(tab).contains(damaged)
  laid = (corners(tab), hours(tab))
  tab.reload()
  expect (corners(tab), hours(tab)) == laid and notices(tab) == ""
}

test "a part that's left out needs no notice, and nor does strict=0" {
  (given, kept) =
    each(("/", "/"), ("/?case=2", "/?case=2"), ("/?case=2&desk=8&strict=0", "/?case=2&desk=8"))

  tab = open_tab(given)
  expect tab.address() == kept and notices(tab) == ""
}

test "an address that's both damaged and too strict gets both reasons" {
  tab = open_tab("/?case=6&desk=8.&strict=3")
  expect tab.address() == "/?case=6&desk=8" and notices(tab).contains(damaged)
  expect notices(tab).contains("can’t find a way through this desk 3 hours stricter")
}

// One way to write a part of an address. `used` is the number that the page should take from it.
data Part { written: List<Text>, used: Int? = none, is_good: Bool = false }

// The first three are good. The rest are contradicted, damaged or out of range.
fn ways_to_write(name: Str, good: Int, out_of_range: [Str]) -> List<Part> {
  bad = ["{good}.", "{good}%20", "+{good}", "{good}%", "%E0", "", "1.5", "99999999999999999999"]
  [
    Part { written: [], is_good: true },
    Part { written: ["{name}={good}"], used: good, is_good: true },
    Part { written: ["{name}=0{good}", "{name}={good}"], used: good, is_good: true },
    Part { written: ["{name}={good}", "{name}=1"], used: good },
    Part { written: [name] },
  ]
    + bad.map(value => Part { written: ["{name}={value}"] })
    + out_of_range.map(value => Part { written: ["{name}={value}"] })
}

test "however an address is written, what it names once the page has opened is what's played" {
  set_time_limit(240s)
  var draws = random.new(each(0..60))
  parts = [
    ways_to_write("case", 2, ["0", "7", "-1"]),
    ways_to_write("desk", 8, ["9223372036854775808"]),
    ways_to_write("strict", 2, ["4", "-1"]),
  ].map(ways => ways[draws.below(if draws.below(2) == 0 { 3 } else { ways.size })])

  case = parts[0].used else 1
  desk = parts[1].used else (if case == 1 { 10 } else { 7 })
  strict = if parts[2].used is some(hours) { "&strict={hours}" } else { "" }
  whole = "/?case={case}&desk={desk}{strict}"

  given = "/?" + parts.flat_map(part => part.written).join("&")
  tab = open_tab(given)
  friend = open_tab(whole, browser: "friend")
  expect corners(tab) == corners(friend) and hours(tab) == hours(friend)
  if parts.all(part => part.is_good) {
    expect tab.address() == given and notices(tab) == ""
  } else {
    expect tab.address() == whole and notices(tab).contains(damaged)
  }
}

test "going back past a fragment doesn't bring back the address of an earlier desk" {
  tab = open_tab("/?case=2&desk=8")
  tab.visit("/?case=2&desk=8#desk")
  tab.press("n")
  tab.back()
  friend = open_tab(tab.address(), browser: "friend")
  expect corners(tab) == corners(friend)
}

test "the notice leaves Strictness free, and goes once another office is chosen" {
  set_time_limit(120s)
  (width, height) = each((1366, 768), (1280, 720))
  tab = open_office("/?case=6&strict=3")
  tab.resize(width, height)
  expect notices(tab).contains("The clerk can’t find a way")
  expect not tab.bounding_box(css(".toast")).overlaps(tab.bounding_box("Strictness"))
  ask_for(tab, 2)
  expect tab.is_visible("This office is 2 hours stricter.")
  expect not tab.screen().contains("so this is the usual office")
}

test "the notice goes with a new desk, or another case" {
  tab = open_office("/?case=6&strict=3")
  expect notices(tab).contains("so this is the usual office")
  if each(true, false) { tab.click("New desk") } else { open_case(tab, 1) }

  expect notices(tab) == ""
}

test "whatever key is pressed, the notice stays for just as long as the address is the same" {
  set_time_limit(240s)
  keys = commands[each(0..commands.size)].keys
  tab = open_office("/?case=6&desk=x&strict=3")
  opened = tab.address()
  tab.press(keys)
  if tab.count(css(".drawer")) > 0 { tab.click(drawer(2)) }
  expect tab.count(css(".toast")) == if tab.address() == opened { 1 } else { 0 }
}

test "the notice lasts ten seconds, and doesn't come back with the desk that it was about" {
  set_time_limit(120s)
  tab = open_office("/?case=2&desk=x")
  tab.press("p")
  wait(9s)
  expect notices(tab).contains(damaged)
  if each(true, false) {
    wait(2s)
  } else {
    for key in ["n", "c"] { tab.press(key) }
    tab.click(drawer(2))
  }

  expect tab.address() == "/?case=2&desk=7" and notices(tab) == ""
}

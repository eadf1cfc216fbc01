import test_tabs { BrowserTab, becomes_true, css, wait }
import ./helpers/desks { deal_of }
import ./helpers/playing { follow_plan, open_by_quarters, open_office, stamp_at }
import ./helpers/reading { impressions, ink_spent, number, offset }
import ./rules/application { Application }
import ./rules/geometry { Point }
import ./rules/slips { is_sound }

with test_tabs

fn wait_for_chalk(tab: BrowserTab) {
  expect becomes_true(15s, () => tab.texts(css(".chalk text")) == ["now"])
}

fn wait_for_grant(tab: BrowserTab) {
  expect becomes_true(30s, () => tab.count(css(".permits li.valid:last-child")) == 1)
}

fn obey(tab: BrowserTab) {
  wait_for_chalk(tab)
  stamp_at(tab, offset(tab, ".chalk"))
}

test "doing as the clerk says wins the last case, even after a wasted press, for two seals" {
  set_time_limit(120s)
  tab = open_office("/?case=6")
  tab.set_frame_rate(10)
  stamp_at(tab, (5, 5))
  tab.click("Ask the clerk")
  for _ in 0..4 { obey(tab) }
  wait(2s)
  expect tab.is_visible("Granted") and tab.count(css(".seals .earned")) == 2
}

test "a missed ring moves on, and starting over sends the clerk away" {
  set_time_limit(120s)
  tab = open_office("/")
  tab.press("h")
  first = tab.texts(css(".hint"))
  expect first[0].starts_with("The clerk says to press on the chalk spot")
  wait(14s)
  expect tab.texts(css(".hint")) != first and tab.count(css(".chalk")) == 1
  tab.click("Start over")
  expect tab.count(css(".chalk")) == 0 and not tab.is_disabled("Ask the clerk")
}

test "the clerk admits to seeing no way" {
  tab = open_office("/?case=2")
  tab.press("h")
  for _ in 0..2 {
    tab.press("space")
    wait(600ms)
  }

  expect tab.has_text(css(".hint"), "can’t see a way") and tab.count(css(".chalk")) == 0
}

test "the clerk finishes every case on screen, and hands back a clean desk and no seals" {
  set_time_limit(120s)
  number = each(1..=6)
  tab = open_by_quarters("/?case={number}")
  tab.click("Watch the clerk")
  ink = tab.texts(css(".ink-left"))
  tab.press("space")
  expect tab.texts(css(".ink-left")) == ink
  wait_for_grant(tab)
  wait(2s)
  expect tab.count(css(".impression")) == 0 and tab.count(css(".banner")) == 0
  tab.click("Cases")
  expect tab.count(css(".earned")) == 0
}

test "a dialog that's opened as the clerk finishes stays open" {
  set_time_limit(120s)
  tab = open_office("/")
  tab.press("3")
  tab.press("v")
  wait_for_grant(tab)
  tab.click("How to play")
  wait(3s)
  tab.click("Understood")
  wait(2s)
  expect tab.is_visible("Ink for 6 presses")
}

test "the ring says \"now\" for no longer than the half second that the clerk allows for" {
  set_time_limit(120s)
  tab = open_office("/")
  tab.press("h")
  wait_for_chalk(tab)
  wait(600ms)
  expect tab.count(css(".chalk")) == 1 and tab.texts(css(".chalk text")) != ["now"]
}

test "asking the clerk once a case is won costs no seal" {
  set_time_limit(120s)
  tab = open_office("/")
  follow_plan(tab, deal_of(1))
  tab.press("h")
  wait(2s)
  expect tab.is_visible("Filed in triplicate")
}

test "the ring doesn't say \"now\" while the stamp is still re-inking" {
  set_time_limit(120s)
  tab = open_office("/")
  tab.press("h")

  // The clerk's first press is at 3.75 seconds, and the stamp takes half a second to re-ink.
  wait(3200ms)
  tab.press("space")
  obey(tab)
  expect tab.texts(css(".remark")) == ["Approved A."]
}

// The radius of the smallest thing that's chalked, which is what a player aims for.
fn target_radius(tab: BrowserTab) -> Int {
  radii = List.filled_by(100, it => it).filter(it => tab.count(css(".chalk [r='{it}']")) > 0)
  radii.first() else panic("nothing is chalked")
}

test "a press that's well inside the clerk's target doesn't hit a red box" {
  set_time_limit(120s)
  tab = open_office("/?case=6&desk=2")
  tab.press("h")
  off_center = target_radius(tab) * 2 / 3
  wait_for_chalk(tab)
  (x, y) = offset(tab, ".chalk")
  stamp_at(tab, (x, y + off_center))
  expect tab.texts(css(".remark")) == ["Approved A and B. Couldn’t renew D without a valid permit."]
}

test "the whole of the clerk's target is good, out to each of its edges" {
  set_time_limit(240s)
  (case, across, down) = each((2, -1, 0), (3, 0, -1), (5, 1, 0), (6, 0, 1))
  tab = open_by_quarters("/?case={case}")
  tab.press("h")
  radius = target_radius(tab)
  for _ in deal_of(case).plan {
    wait_for_chalk(tab)
    (x, y) = offset(tab, ".chalk")
    stamp_at(tab, (x + across * radius, y + down * radius))
  }

  wait(2s)
  expect tab.texts(css(".file h2")) == ["Granted"]
}

fn spot_radius(tab: BrowserTab) -> Int { number(tab, ".chalk .spot", "r") }

// Presses off the spot's center both across and down, toward each corner in turn, and on the first
// and the last frame of "now" by turns. At the fast pace and ten frames a second, that's the
// whole quarter of an office hour early or late.
fn follow_unsteadily(tab: BrowserTab, presses: Int, radius: Int) {
  for done in 0..presses {
    wait_for_chalk(tab)
    if done % 2 == 1 { wait(200ms) }
    expect tab.texts(css(".chalk text")) == ["now"] and spot_radius(tab) == radius
    (x, y) = offset(tab, ".chalk")
    (across, down) = [(1, 1), (-1, 1), (-1, -1), (1, -1)][done % 4]
    stamp_at(tab, (x + across * radius, y + down * radius))
  }
}

test "every spot is as large as its room, and pressing that far off, early or late, earns two seals" {
  set_time_limit(240s)
  (address, presses, radius) = each(
    ("/?case=1", 3, 30),
    ("/?case=2", 3, 30),
    ("/?case=3", 4, 30),
    ("/?case=4", 5, 30),
    ("/?case=5", 4, 30),
    ("/?case=6", 4, 30),
    ("/?case=6&desk=2", 4, 30),
    ("/?case=3&desk=3056", 4, 12),
  )

  tab = open_by_quarters(address)
  tab.press("h")
  follow_unsteadily(tab, presses, radius)
  wait(2s)
  expect tab.texts(css(".file h2")) == ["Granted"] and tab.count(css(".seals .earned")) == 2
}

test "on its own turn the clerk has 30 units of room at every press" {
  set_time_limit(120s)
  tab = open_by_quarters("/?case=6")
  tab.click("Watch the clerk")
  wait_for_grant(tab)
  expect ink_spent(tab) == 4
  deal = deal_of(6)
  expect is_sound(Application(deal.paperwork), deal.plan, :ample)

  // The marks on show are the ones that this plan makes.
  for form, marks in impressions(tab) {
    for (serial, (x, y)) in marks {
      press = deal.plan[(serial.to_int() else panic("no serial")) - 1]
      expect deal.paperwork.forms[form].sheet.mark(press) == Point { x, y }
    }
  }
}

test "a player who has watched the clerk can still earn three seals" {
  set_time_limit(120s)
  tab = open_office("/")
  tab.set_frame_rate(10)
  tab.click("Watch the clerk")
  expect becomes_true(30s, () => tab.count(css(".banner")) == 0)
  follow_plan(tab, deal_of(1))
  wait(2s)
  expect tab.texts(css(".file h2")) == ["Granted"] and tab.count(css(".seals .earned")) == 3
}

// What the page makes of the address that it's opened at.
import test_tabs { BrowserTab, css, open_tab }
import ./playing { corners, hours }

with test_tabs

const damaged = "Part of the address couldn’t be used"

fn notices(tab: BrowserTab) -> Text { tab.texts(css(".toast")).join(" ") }

test "a damaged address is corrected, with a notice, and then names the same desk" {
  set_time_limit(120s)
  (given, corrected) = each(
    ("/?case=2&desk=8.", "/?case=2&desk=7"),
    ("/?case=2&desk=8%20", "/?case=2&desk=7"),
    ("/?case=2&desk=", "/?case=2&desk=7"),
    ("/?case=7&desk=8", "/?case=1&desk=8"),
    ("/?case=2&desk=x&strict=2", "/?case=2&desk=7&strict=2"),
    ("/?case=2&desk=8&strict=2.", "/?case=2&desk=8"),
    ("/?case=2&desk=8&strict=4", "/?case=2&desk=8"),
  )

  tab = open_tab(given)
  expect tab.address() == corrected and notices(tab).contains(damaged)
  laid = (corners(tab), hours(tab))
  tab.reload()
  expect (corners(tab), hours(tab)) == laid and notices(tab) == ""
}

test "a part that's left out needs no notice, and nor does strict=0" {
  (given, kept) =
    each(("/", "/"), ("/?case=2", "/?case=2"), ("/?case=2&desk=8&strict=0", "/?case=2&desk=8"))

  tab = open_tab(given)
  expect tab.address() == kept and notices(tab) == ""
}

test "an address that's both damaged and too strict gets both reasons" {
  tab = open_tab("/?case=6&desk=8.&strict=3")
  expect tab.address() == "/?case=6&desk=8" and notices(tab).contains(damaged)
  expect notices(tab).contains("can’t find a way through this desk 3 hours stricter")
}

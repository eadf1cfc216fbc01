// Players send addresses to their friends, so the desks here are fixed for good. If one of these
// tests fails, undo the change to the dealer, the clerk's search or the case. Don't record it anew.
import fnv
import ../helpers/desks { deal_of }
import ../rules/deal { Deal }
import ../rules/office { Office }
import ./cases { cases }

// Each sheet's layout, the two ends of its track and its lead.
fn sheets_of(deal: Deal) -> List<Text> {
  deal.paperwork.forms.map(form => {
    (start, end) = (form.sheet.track.start, form.sheet.track.end)
    "{form.sheet.layout.name} {start.x},{start.y} {end.x},{end.y} {form.sheet.track.lead}"
  })
}

// A hash of the desks' sheets, terms and ink, and of how many presses the clerk takes on each.
fn fingerprint(case: Int, desks: [Int]) -> u32 {
  lines = desks.map(desk => {
    deal = deal_of(case, desk)
    terms = deal.paperwork.forms.map(
      form => form.needs.map(need => "{need} ").join("") + "{form.lifetime}"
    )
    "{sheets_of(deal).join(";")}|{terms.join(";")}|{deal.paperwork.ink}|{deal.plan.size}"
  })

  fnv.hash_32(lines.join("\n"))
}

test "the desks numbered 0 to 199 are the ones that they always were" {
  set_time_limit(120s)
  (case, recorded) = each(
    (1, 3193570984),
    (2, 93467420),
    (3, 2498075085),
    (4, 3787802747),
    (5, 630066657),
    (6, 2301641068),
  )

  expect fingerprint(case, List.filled_by(200, desk => desk)) == recorded
}

test "so are each case's first desk, and desks with large or negative numbers" {
  (case, recorded) = each(
    (1, 3159371708),
    (2, 599616592),
    (3, 3848302482),
    (4, 525225806),
    (5, 3483934102),
    (6, 3031831789),
  )

  desks = [
    cases[case - 1].first_seed,
    54_321,
    500_000,
    999_999,
    1_000_000,
    -1,
    Int.min_value(),
    Int.max_value(),
  ]
  expect fingerprint(case, desks) == recorded
}

// For each desk, the clerk's count when it's 1, 2 and 3 hours stricter, or a dash for no way.
fn strict_counts(case: Int) -> Text {
  List
    .filled_by(16, desk => {
      usual = Office(deal_of(case, desk))
      [1, 2, 3].map(hours => usual.at(hours).map(it => "{it.deal.plan.size}") else "-").join("")
    })
    .join(" ")
}

test "the desks numbered 0 to 15 can be had at the same strictnesses, with the same counts" {
  set_time_limit(120s)
  (case, recorded) = each(
    (1, "333 333 333 333 333 333 333 333 333 333 333 333 333 333 333 333"),
    (2, "333 333 333 333 333 333 333 333 333 333 333 333 333 333 333 333"),
    (3, "455 455 445 445 445 445 444 445 455 445 445 445 445 445 455 445"),
    (4, "566 555 556 566 566 556 566 556 556 566 56- 566 556 555 56- 556"),
    (5, "456 444 456 444 455 45- 455 456 455 445 445 445 456 456 445 455"),
    (6, "44- 45- 45- 55- 44- 45- 55- 45- 45- 45- 45- 45- 45- 45- 45- 45-"),
  )

  expect strict_counts(case) == recorded
}

test "case 1, desk 142 and case 4, desk 85 have the same sheets on the same tracks" {
  expect sheets_of(deal_of(1, 142)) == [
    "right_page 269,78 1149,738 4500",
    "right_slip 649,947 1529,287 12600",
    "right_page 495,857 1695,857 6300",
    "right_page 197,44 197,1044 17100",
  ]
  expect sheets_of(deal_of(4, 85)) == [
    "right_page 21,51 21,1051 5400",
    "high_trap 626,579 1826,579 33300",
    "high_trap 943,29 1823,689 39600",
    "left_page 646,1031 1526,371 4500",
    "left_page 197,389 1297,389 39600",
    "right_slip 32,891 912,231 36900",
    "right_slip 1119,54 1119,1054 32400",
  ]
}

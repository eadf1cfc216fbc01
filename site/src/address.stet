// The page's address, which names the desk so that a reload keeps it and a friend can be sent it.
//
// If a part can't be used, the game opens as it would without that part. A notice says why, and the
// address is rewritten to name what was laid.
import router
import url
import widgets/toasts
import ./cases/cases { cases }
import ./cases/remarks
import ./game
import ./rules/office { Strictness }

// What an address asks for. A part is none if it's left out, unreadable or out of range. If it's
// given twice, the first counts.
pub data Request {
  case_index: Int?,
  seed: Int?,
  strictness: Strictness?,
  // Whether any value that's given for one of those parts couldn't be used.
  is_damaged: Bool,
}

pub live request = request_in(router.url)

fn request_in(address: Str) -> Request {
  parts = url.parse_query(address.cut('#').0.cut('?').1 else "")
  (case, seed, strictness) = (case_in(parts), first_number(parts, "desk"), strictness_in(parts))
  is_damaged = has_unused(parts, "case", case)
    or has_unused(parts, "desk", seed)
    or has_unused(parts, "strict", strictness)

  Request { case_index: case.map(number => number - 1), seed, strictness, is_damaged }
}

fn case_in(parts: [url.Param]) -> Int? {
  number = try first_number(parts, "case")
  if 1 <= number <= cases.size { number } else { none }
}

fn strictness_in(parts: [url.Param]) -> Strictness? {
  Strictness.of(try first_number(parts, "strict"))
}

fn first_number(parts: [url.Param], name: Str) -> Int? {
  parts.first_where(part => part.name == name)?.value.to_int()
}

fn has_unused(parts: [url.Param], name: Str, used: Int?) -> Bool {
  parts.any(part => part.name == name and (used is none or part.value.to_int() != used))
}

// Names the desk that's being played. The usual office's address has no `strict`.
pub fn write() {
  if game.office.strictness == 0 {
    router.replace("?case={game.case_index + 1}&desk={game.seed}")
  } else {
    router.replace("?case={game.case_index + 1}&desk={game.seed}&strict={game.office.strictness}")
  }
}

// This runs as the page opens, and again if Back brings an earlier desk's address, as it can once a
// fragment has been added. An address that only leaves parts out stays as it is.
task correct {
  restart on router.url

  names_another = (@request.case_index else game.case_index) != game.case_index
    or (@request.seed else game.seed) != game.seed
    or (@request.strictness else game.office.strictness) != game.office.strictness

  if @request.is_damaged or names_another or @request.strictness == 0 { write() }
}

// What the page was first asked for, until any notice about that has been shown.
var opening_request: Request? = @request

// The notice is only about the desk that the page opened with, so it goes when that does. Unlike a
// plain toast, one that has a button goes when its task is stopped.
task show_notice {
  restart on game.case_index, game.seed, game.office.strictness

  asked = @opening_request.take() else return
  var reasons = List<Text>()
  if asked.is_damaged { reasons.push(remarks.damaged_address) }
  if asked.strictness is some(hours) and hours != game.office.strictness {
    reasons.push(remarks.too_strict(hours))
  }

  if reasons.is_empty() { return }
  _ = await toasts.show_with_button(reasons.join(" "), "Noted", duration: 10s)
}

// The short things that the office says while a case is being played.
import ../rules/application { Application, Entry }
import ../rules/office { Strictness }
import ../rules/office_time { hour }
import ./case { letter }

// Such as "A", "A and B" or "A, B and C".
pub fn listed(forms: [Size]) -> Text {
  letters = forms.map(form => letter(form))
  if letters.size < 2 { return letters.join("") }
  "{letters[..letters.size - 1].join(", ")} and {letters[letters.size - 1]}"
}

// A word or two on a press.
pub fn headline(entry: Entry) -> Text {
  match entry.successes() {
    0 if entry.has(:cancels) => "All canceled!"
    0 if entry.has(:premature) => "Not allowed yet"
    0 if entry.has(:nothing_to_renew) => "Nothing to renew"
    0 if entry.has(:in_margin) => "Missed the box"
    0 => "That’s the desk"
    1 if entry.has(:renewed) => "Renewed"
    1 => "Approved"
    2 => "In duplicate!"
    3 => "In triplicate!"
    else => "In multiplicate!"
  }
}

// What a press did, in a sentence or two.
pub fn summary(entry: Entry) -> Text {
  if entry.has(:cancels) {
    return "That hit the red box on {listed(entry.forms_ruled(:cancels))}. Every permit is canceled."
  }

  sentences = [
    sentence("Approved", entry.forms_ruled(:approved), ""),
    sentence("Renewed", entry.forms_ruled(:renewed), ""),
    sentence("Refused", entry.forms_ruled(:premature), ", for want of a valid prerequisite"),
    sentence("Couldn’t renew", entry.forms_ruled(:nothing_to_renew), " without a valid permit"),
  ].filter_map(it => it)
  if sentences.is_empty() {
    "That mark is in no box, and counts for nothing."
  } else {
    sentences.join(" ")
  }
}

fn sentence(verb: Str, forms: [Size], reason: Str) -> Text? {
  if forms.is_empty() { none } else { "{verb} {listed(forms)}{reason}." }
}

pub fn stricter(hours: Strictness) -> Text { "{hours.with_noun("hour", "hours")} stricter" }

pub const damaged_address = "Part of the address couldn’t be used, so it’s been corrected."

pub fn too_strict(hours: Strictness) -> Text {
  "The clerk can’t find a way through this desk {stricter(hours)}, so this is the usual office."
}

// Where one permit stands.
pub fn standing(application: Application, form: Size, time: Int) -> Text {
  needs = application.paperwork.forms[form].needs
  missing = needs.filter(need => not application.permits[need].is_valid(time))
  next = if missing.is_empty() { "ready to approve" } else { "needs {listed(missing)}" }
  match application.permits[form] {
    :issued(until) if time < until =>
      "valid for {(until - time).ceil_div(hour).with_noun("hour", "hours")}"
    :issued(_) => "expired, {next}"
    :canceled => "canceled, {next}"
    :unissued => next
  }
}

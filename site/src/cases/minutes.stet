// The office's written account of an application.
import ../rules/application { Application, Entry }
import ../rules/office_time { hour, minute }
import ../rules/paperwork { Form }
import ../rules/permit { Mark, Ruling }
import ./case { Case, letter }
import ./remarks { listed }

// What one sheet got from a press.
pub data Note { form: Size, ruling: Ruling, text: Text }

// A press or an expiry.
pub data Minute { time: Int, heading: Text, notes: List<Note> = [], aside: Text = "" }

pub fn minutes(case: Case, application: Application) -> List<Minute> {
  var found = List<Minute>()
  for index, entry in application.entries {
    if index > 0 {
      found.append(expiries(case, entry, application.entries[index - 1].press.time))
    }

    found.push(press_minute(case, application.paperwork.forms, application.entries[..index], entry))
  }

  found
}

// The permits that ran out between the previous press and this one.
fn expiries(case: Case, entry: Entry, since: Int) -> List<Minute> {
  var found = List<Minute>()
  for form, permit in entry.before {
    :issued(until) = permit else continue
    if not (since < until <= entry.press.time) { continue }
    aside = "{case.forms[form].title} {pick(last_words, form + until / hour)}"
    found.push(Minute { time: until, heading: "Permit {letter(form)} expired", aside })
  }

  found.sorted_by(it => it.time)
}

fn press_minute(case: Case, forms: [Form], earlier: [Entry], entry: Entry) -> Minute {
  var notes = List<Note>()
  for form, marked in entry.marks {
    mark = marked else continue
    notes.push(Note {
      form,
      ruling: mark.ruling,
      text: note(case, forms, earlier, entry, form, mark),
    })
  }

  Minute {
    time: entry.press.time,
    heading: "Press {earlier.size + 1}, through {notes.size.with_noun("sheet", "sheets")}",
    notes,
    aside: if notes.is_empty() { pick(desk_remarks, earlier.size) } else { "" },
  }
}

fn note(case: Case, forms: [Form], earlier: [Entry], entry: Entry, form: Size, mark: Mark) -> Text {
  match mark.ruling {
    :approved if earlier.any(it => it.marks[form]?.ruling == :approved) =>
      "Approved again. The office has no recollection of the last time."
    :approved => case.forms[form].finding
    :premature => refusal(case, entry, form)
    :renewed =>
      "Good for another {forms[form].hours()} hours. {pick(renewal_remarks, earlier.size + form)}"
    :nothing_to_renew => "There was no valid permit to renew. Its absence has been extended."
    :cancels => "The applicant asked for everything to be canceled. This was dealt with at once."
    :overruled => "This was in a box, and would have been read, had everything not been canceled."
    :in_margin => pick(margin_remarks, earlier.size * 3 + form)
  }
}

fn refusal(case: Case, entry: Entry, form: Size) -> Text {
  missing = case.forms[form].needs.filter(need => not entry.before[need].is_valid(entry.press.time))
  just_missed = missing.filter(need => entry.marks[need]?.ruling == :approved)
  excuse = if just_missed.is_empty() {
    "The applicant’s enthusiasm has been noted against them."
  } else {
    "The same press approved {listed(just_missed)}, too late by the thickness of a sheet of paper."
  }

  "This needed {listed(missing)} to be valid already. {excuse}"
}

pub table verdict(ruling: Ruling) -> Str {
  :in_margin        => "No box"
  :approved         => "Approved"
  :premature        => "Refused"
  :renewed          => "Renewed"
  :nothing_to_renew => "Not renewed"
  :cancels          => "Cancels all"
  :overruled        => "Overruled"
}

// The office opens at noon on Monday, when the hand of its clock is at the top.
pub fn timestamp(time: Int) -> Text {
  hours = time / hour + 12
  half = if hours % 24 < 12 { "am" } else { "pm" }
  "{pick(days, hours / 24)} {(hours + 11) % 12 + 1}:{(time % hour / minute).zero_pad(2)} {half}"
}

fn pick(choices: [Text], turn: Int) -> Text { choices[turn % choices.size] }

const days: List<Text> = [
  "Monday", "Tuesday", "Wednesday", "Thursday", "Friday", "Saturday", "Sunday",
]

const last_words: List<Text> = [
  "passed away peacefully, surrounded by its copies.",
  "ran out while the applicant was looking at something else.",
  "has lapsed. No flowers, please, without a Permit for Flowers.",
  "is no longer with us. It is survived by a staple.",
]

const renewal_remarks: List<Text> = [
  "The facts were found to be much as they were.",
  "The office is disappointed to see it again.",
  "A new photograph of the old photograph was supplied.",
]

const margin_remarks: List<Text> = [
  "The mark has been referred to the Subcommittee on Margins.",
  "That space was reserved for official use, and has now been used.",
  "The form was only passing, and is said to be shaken.",
  "The mark means nothing, and will be kept for ninety years.",
  "A copy of the smudge has been sent to the applicant’s last school.",
  "This area was intentionally left blank. The intention is withdrawn.",
  "The mark was measured, found to be round, and released without charge.",
]

const desk_remarks: List<Text> = [
  "The applicant stamped the desk. It is now an official document, and may not be leaned on.",
  "The applicant stamped the desk, which has been granted the afternoon off.",
  "The applicant stamped the desk. Attempts to file it continue.",
]

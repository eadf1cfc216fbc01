// A case is a recipe for the dealer, with the words that go on its forms.
import ../rules/chances { Target }
import ../rules/dealer { Blank, Meeting, Recipe }
import ../rules/layout { Layout }

// `finding` is what goes in the file when the form is first approved.
pub data Wording { title: Text, finding: Text, small_print: Text, needs: List<Size>, hours: Int }

pub data Case {
  name: Text,
  story: Text,
  // It's printed under the desk, until the clerk is asked for advice.
  tip: Text,
  happy_ending: Text,
  sad_ending: Text,
  forms: List<Wording>,
  meetings: List<Meeting>,
  layouts: List<Layout>,
  ink: Size,
  // The seed of the desk that a new player gets.
  first_seed: Int,
}

pub fn Case.recipe(self) -> Recipe {
  claim result.ink == @ink and result.blanks.size == @forms.size
  claim every index, blank in result.blanks {
    blank.needs == @forms[index].needs and blank.hours == @forms[index].hours
  }

  blanks = @forms.map(form => Blank { needs: form.needs, hours: form.hours })
  Recipe { blanks, meetings: @meetings, layouts: @layouts, ink: @ink }
}

const letters = "ABCDEFGH"

pub fn letter(form: Size) -> Text { letters[form..form + 1] }

pub fn meeting(hours: Int, approve: List<Size>, renew: List<Size> = []) -> Meeting {
  renewals = renew.map(form => Target { form, field: :renew })
  Meeting { hours, targets: renewals + approve.map(form => Target { form, field: :approve }) }
}

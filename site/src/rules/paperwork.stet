import ./office_time { hour }
import ./sheet { Sheet }

// A form is known by its place in the paperwork. `needs` has the places of its prerequisites, and
// `lifetime` is how long its permit lasts.
pub data Form { sheet: Sheet, needs: List<Size>, lifetime: Int } where lifetime > 0

// The lifetime as it's printed. The dealer gives only whole hours.
pub fn Form.hours(self) -> Int {
  claim if @lifetime % hour == 0 { result * hour == @lifetime }

  @lifetime / hour
}

// The forms are stacked with the first on top. The last is the permit that the applicant came for.
// `ink` is how many times the stamp can be pressed.
pub data Paperwork { forms: List<Form>, ink: Size } where is_in_order(forms)

// There's at least one form, and each needs only forms that come before it.
fn is_in_order(forms: [Form]) -> Bool {
  forms.size > 0 and every index, form in forms { form.needs.all(need => need < index) }
}

pub fn Paperwork.goal(self) -> Size { @forms.size - 1 }

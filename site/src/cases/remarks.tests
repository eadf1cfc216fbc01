import ../rules/geometry { Point }
import ../rules/permit { Mark, Ruling }
import ../rules/samples { press }

fn entry(rulings: List<Ruling?>) -> Entry {
  marks = rulings.map(it => it.map(ruling => Mark { spot: Point { x: 0, y: 0 }, ruling }))
  Entry { press: press(0, 0, 0), before: [], marks }
}

test "a press is summed up by everything that it did" {
  mixed = entry([:renewed, :approved, :in_margin, :approved, :premature, :nothing_to_renew])
  expect headline(mixed) == "In triplicate!"
  expect summary(mixed)
    == "Approved B and D. Renewed A. Refused E, for want of a valid prerequisite. "
      + "Couldn’t renew F without a valid permit."
  expect summary(entry([:approved, :approved, :approved])) == "Approved A, B and C."
  expect summary(entry([:overruled, :cancels]))
    == "That hit the red box on B. Every permit is canceled."
  expect summary(entry([:in_margin])) == "That mark is in no box, and counts for nothing."
}

test "a headline gives the most important thing" {
  expect headline(entry([:approved, :premature])) == "Approved"
  expect headline(entry([:renewed, none])) == "Renewed"
  expect headline(entry([:renewed, :approved])) == "In duplicate!"
  expect headline(entry([:overruled, :cancels])) == "All canceled!"
  expect headline(entry([:in_margin, :premature])) == "Not allowed yet"
  expect headline(entry([:in_margin])) == "Missed the box"
  expect headline(entry([none])) == "That’s the desk"
}

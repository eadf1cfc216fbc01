import ../cases/cases { cases }

test "every title fits on two lines of every layout" (layout: Layout) {
  for case in cases {
    for form in case.forms { expect title_lines(form.title, layout).size <= 2 }
  }
}

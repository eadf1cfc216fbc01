fn approve(form: Size) -> Target { Target { form, field: :approve } }

// Two forms and then a third that needs both, with ink for two presses.
fn pair_then_goal(hours: Int) -> Recipe {
  Recipe {
    blanks: [
      Blank { needs: [], hours },
      Blank { needs: [], hours },
      Blank { needs: [0, 1], hours },
    ],
    meetings: [
      Meeting { hours: 0, targets: [approve(0), approve(1)] },
      Meeting { hours: 2, targets: [approve(2)] },
    ],
    layouts: Layout.all.map(layout => layout),
    ink: 2,
  }
}

test "a seed always gives the same deal, and another seed gives another" {
  recipe = pair_then_goal(5)
  expect deal(recipe, 7)?.plan.size == 2
  expect deal(recipe, 7) == deal(recipe, 7) and deal(recipe, 7) != deal(recipe, 8)
}

test "nothing is dealt when the permits expire faster than a hand can move" {
  expect deal(pair_then_goal(1), 7) is none
}

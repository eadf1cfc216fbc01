import ./samples { press, still_form }

test "paperwork is dealt only with a plan that works" {
  forms = [still_form(0, 0, hours: 3), still_form(1000, 0, needs: [0])]
  paperwork = Paperwork { forms, ink: 2 }
  expect Deal.of(paperwork, [press(0, 100, 300), press(2, 1100, 300)]) is not none

  expect Deal.of(paperwork, []) is none
  expect Deal.of(paperwork, [press(0, 100, 300)]) is none

  // These come too late, too soon, in the wrong order and without enough ink.
  expect Deal.of(paperwork, [press(0, 100, 300), press(3, 1100, 300)]) is none
  expect Deal.of(paperwork, [press(0, 100, 300), press(0, 1100, 300)]) is none
  expect Deal.of(paperwork, [press(2, 100, 300), press(1, 1100, 300)]) is none
  expect Deal.of(paperwork, [press(0, 100, 300), press(1, 100, 300), press(2, 1100, 300)]) is none
}

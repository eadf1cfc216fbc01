import test_tabs { css, open_tab, wait }
import ../cases/cases { cases }
import ../helpers/desks { deal_of }
import ../helpers/playing {
  follow_plan, open_by_quarters, open_office, play, pm, point_at, stamp_and_read_back, stamp_at,
  stamp_box,
}
import ../helpers/reading { box_middle, desk_box, drawn_area, number, offset, time_of_day }
import ../rules/layout { Field }
import ../rules/office_time { hour }

with test_tabs

test "the first case's forms are on the desk, and they slide" {
  tab = open_office("/")
  expect tab.texts(css(".sheet .form-letter")) == ["D", "C", "B", "A"]
  expect tab.texts(css(".form-3 .terms")) == ["Needs B + C", "Lasts 24 hours"]
  before = tab.attribute(css(".sheet.form-0"), "transform")
  wait(1s)
  expect tab.attribute(css(".sheet.form-0"), "transform") != before
}

test "a press marks the sheet beneath it, and the mark rides along with the sheet" {
  tab = open_tab("/")
  (x, y) = offset(tab, ".sheet.form-0")
  stamp_at(tab, (x + 300, y + 150))
  expect offset(tab, ".sheet.form-0 .impression") == (300, 150)
  wait(1s)
  expect offset(tab, ".sheet.form-0 .impression") == (300, 150)
}

test "every sheet beneath a press is marked where it was drawn, and no other is" {
  set_time_limit(120s)
  tab = open_office("/?case=6")
  var marks = 0
  for point in [(1000, 900), (1300, 1100), (800, 700), (1500, 800)] {
    wait(1700ms)
    marks += stamp_and_read_back(tab, point)
  }

  expect marks >= 8
}

// The other tests read attributes, so they'd miss a style or a viewBox that moved the drawing.
test "on the screen itself, each new mark is beneath the pointer and the stamp's dot" {
  set_time_limit(120s)
  (width, height) = each((1280, 800), (390, 800), (1600, 600))
  tab = open_office("/?case=6")
  tab.resize(width, height)
  wait(1700ms)
  surface = desk_box(tab)
  expect (surface.width * 0.75 - surface.height).abs() < 0.5
  stamp_at(tab, (1000, 900))
  dots = tab.bounding_boxes(css(".impression .center, .sight .dot"))
  expect dots.size >= 3
  for dot in dots {
    expect (dot.x + dot.width / 2.0 - surface.x - surface.width * 1000.0 / 2400.0).abs() < 1.0
    expect (dot.y + dot.height / 2.0 - surface.y - surface.height * 900.0 / 1800.0).abs() < 1.0
  }
}

test "presses on the bare desk are numbered, and just enough ink isn't called too little" {
  set_time_limit(120s)
  tab = open_office("/")
  for press in 1..=4 {
    stamp_at(tab, (5, 5))
    expect tab.has_text(css(".remark"), "enough ink") == (press == 4)
    wait(600ms)
  }

  expect tab.texts(css(".blotter .serial")) == ["1", "2", "3", "4"]
}

test "every form prints its own title, the terms that the rules apply, and what each box does" {
  set_time_limit(120s)
  case = each(1..=cases.size)
  tab = open_office("/?case={case}")
  for index, form in deal_of(case).paperwork.forms {
    title = cases[case - 1].forms[index].title
    expect tab.texts(css(".form-{index} .form-title")).join(" ") == title
    needs = form.needs.map(need => "{Char(u8(65 + need))}").join(" + ")
    expect tab.texts(css(".form-{index} .terms")) == [
      if needs.is_empty() { "Needs nothing" } else { "Needs {needs}" },
      "Lasts {form.lifetime / hour} hours",
    ]
  }

  captions = Field.all.map(field => tab.texts(css(".form-0 .printed.{field.name}")).join(""))
  expect captions == ["APPROVE", "RENEW", "CANCEL ALL"]
}

test "every box is printed and lit just where the rules look for it" {
  tab = open_office("/?case=6")
  tab.press("r")
  for index, form in deal_of(6).paperwork.forms {
    for field in Field.all {
      area = form.sheet.box_at(field, 0)
      expect drawn_area(tab, ".sheet.form-{index}", ".printed.{field.name} rect") == area
      if field != :renew {
        expect drawn_area(tab, ".lit.form-{index}.{field.name}", "rect") == area
      }
    }
  }
}

test "on the screen itself, each box is printed and lit where the rules have it" {
  set_time_limit(120s)
  tab = open_office("/")
  tab.press("r")
  surface = desk_box(tab)
  scale = 2400.0 / surface.width
  for index, form in deal_of(1).paperwork.forms {
    for field in Field.all {
      middle = form.sheet.box_at(field, 0).center()
      shapes = ".form-{index} .printed.{field.name} rect, .lit.form-{index}.{field.name} rect"
      for box in tab.bounding_boxes(css(shapes)) {
        expect ((box.x + box.width / 2.0 - surface.x) * scale - F64(middle.x)).abs() < 1.0
        expect ((box.y + box.height / 2.0 - surface.y) * scale - F64(middle.y)).abs() < 1.0
      }
    }
  }
}

test "approving a form lights the boxes that it unlocks" {
  tab = open_office("/")
  expect tab.texts(css(".sign.useful")) == ["A"]
  stamp_box(tab, 0, "approve")
  expect tab.texts(css(".sign.useful.approve")) == ["C", "B"]
  expect tab.texts(css(".sign.useful.renew")) == ["A"]
}

test "in case 6 at 3:00 pm, no letter is on another, and each is in its own box" {
  set_time_limit(120s)
  tab = open_office("/?case=6")
  wait(3s)
  expect time_of_day(tab) == "Monday 3:00 pm"
  for form, name in ["A", "B", "C", "D", "E", "F", "G", "H"] {
    sign = tab.bounding_box(css(".sign", text: name))
    box = tab.bounding_box(css(".lit.form-{form}.approve rect"))
    expect box.x <= sign.x + sign.width / 2.0 <= box.x + box.width and sign.overlaps(box)
    expect tab.bounding_boxes(css(".sign.approve")).count(other => other.overlaps(sign)) == 1
  }
}

test "after a grant, no box is lit as useful, and nor is the stamp's ring" {
  set_time_limit(120s)
  tab = open_office("/")
  follow_plan(tab, deal_of(1))
  point_at(tab, box_middle(tab, 3, "renew"))
  expect tab.texts(css(".remark")) == ["Approved D."]
  expect tab.count(css(".lit.useful, .sight.good")) == 0 and tab.count(css(".lit.dangerous")) == 4
}

test "the ring says what a press would do, and gold shows where it would do two things" {
  set_time_limit(120s)
  tab = open_office("/?case=3")
  point_at(tab, box_middle(tab, 0, "cancel"))
  expect tab.count(css(".sight.ruinous")) == 1 and tab.count(css(".sight.good")) == 0
  press = deal_of(3).plan[0]
  point_at(tab, (press.point.x, press.point.y))
  wait(Duration.from_ms(press.time * 1000 / hour))
  expect tab.texts(css(".sight.good .tally")) == ["×2"]
  (left, top) = (number(tab, ".overlap", "x"), number(tab, ".overlap", "y"))
  expect left <= press.point.x <= left + number(tab, ".overlap", "width")
  expect top <= press.point.y <= top + number(tab, ".overlap", "height")
  tab.press("space")
  expect tab.texts(css(".remark")) == ["Approved A and B."]
  expect tab.texts(css(".callout")) == ["In duplicate!"] and tab.count(css(".form-1 .carbon")) == 1
}

test "a renewal of a permit that was never issued says so, over the press and under the desk" {
  set_time_limit(120s)
  tab = open_by_quarters("/?case=1&desk=10")
  play(tab, [(pm(4, 30), (686, 694))])
  expect tab.texts(css(".callout")) == ["Nothing to renew"]
  expect tab.texts(css(".remark")) == ["Couldn’t renew A without a valid permit."]
}

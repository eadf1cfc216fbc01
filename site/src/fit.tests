// Whether the page fits the window, at any width from 320 up.
import test_tabs { BrowserTab, becomes_true, css, open_blank_tab }
import ./helpers/playing { open_office, open_with_plan, shed_plan, use_up_ink }
import ./helpers/reading { desk_box }
import ./input/keyboard { commands }

with test_tabs

type Screen = play | pencil | file

// A touch screen's buttons are larger than a mouse's.
fn open_screen(screen: Screen, has_touch_screen: Bool) -> BrowserTab {
  tab = open_blank_tab()
  if has_touch_screen { tab.add_touch_screen() }
  tab.visit("/?case=2&strict=1")
  tab.set_frame_rate(10)
  match screen {
    :play => {}
    :pencil => for key in ["l", "space"] { tab.press(key) }
    :file => {
      use_up_ink(tab)
      expect becomes_true(2s, () => tab.count(css(".file")) == 1)
    }
  }

  tab
}

test "on a small phone, the page doesn't scroll sideways, and the whole Sound button shows" {
  set_time_limit(120s)
  tab = open_screen(Screen.all[each(0..Screen.all.size)], true)
  for (width, height) in [(650, 375), (667, 375), (675, 375), (320, 568), (640, 360), (844, 390)] {
    tab.resize(width, height)
    expect not tab.overflows_horizontally(css("html"))
    button = tab.bounding_box("Sound")
    expect button.x >= 0.0 and button.x + button.width <= F64(width)
  }
}

// A layout is tightest at the pixel after its style changes, such as 641.
test "at any width, nothing scrolls sideways and every button is whole" {
  set_time_limit(300s)
  tab = open_screen(Screen.all[each(0..Screen.all.size)], each(true, false))
  for width in 320..=1200 by 20 {
    for (wider, height) in [(0, 800), (1, 375)] {
      tab.resize(width + wider, height)
      expect not tab.overflows_horizontally(css("html, button"))
    }
  }
}

test "the biggest case fits a phone's width and a laptop's height" {
  set_time_limit(120s)
  tab = open_office("/?case=6")
  tab.resize(360, 740)
  expect not tab.overflows_horizontally(css("html"))
  tab.resize(1366, 700)
  docket = tab.bounding_box(css(".docket"))
  expect docket.y + docket.height <= 700.0
}

test "in a stricter office, the biggest case fits a small phone's width and a laptop's height" {
  set_time_limit(120s)
  tab = open_office("/?case=6&strict=2")
  tab.resize(320, 640)
  expect not tab.overflows_horizontally(css("html, .controls button"))
  tab.resize(1366, 700)
  docket = tab.bounding_box(css(".docket"))
  expect docket.y + docket.height <= 700.0
  expect not tab.overflows_horizontally(css(".controls button"))
}

test "a small phone that's held sideways shows the bottom of the desk" {
  set_time_limit(120s)
  tab = open_office("/")
  tab.resize(640, 360)
  surface = desk_box(tab)
  expect surface.y + surface.height <= 360.0
}

// A touch on the desk is a press, so it can't also be the way to scroll to the rest of it.
test "the whole desk shows, at a size that can be played, in a window of any shape" {
  set_time_limit(240s)
  tab = open_office("/?case=6")
  for width in [320, 568, 640, 667, 844, 1000, 1366, 2560] {
    for height in [280, 360, 500, 700, 1024, 1440] {
      tab.resize(width, height)
      surface = desk_box(tab)
      expect surface.x >= 0.0 and surface.x + surface.width <= F64(width)
      expect surface.y >= 0.0 and surface.y + surface.height <= F64(height)
      expect surface.width >= 240.0
    }
  }
}

test "the desk and the timeline show together, in a window of any shape" {
  set_time_limit(240s)
  tab = open_office("/?case=6")
  tab.press("l")
  for width in [320, 390, 568, 667, 844, 1000, 1366, 2560] {
    for height in [360, 500, 550, 700, 1024] {
      tab.resize(width, height)
      boxes = tab.bounding_boxes(css("#surface, .timeline"))
      expect boxes[0].width >= 230.0 and not boxes[0].overlaps(boxes[1])
      for box in boxes {
        expect box.x >= 0.0 and box.x + box.width <= F64(width)
        expect box.y >= 0.0 and box.y + box.height <= F64(height)
      }

      expect not tab.overflows_horizontally(css("html"))
    }
  }
}

test "in play, the plan never pushes the docket down" {
  set_time_limit(120s)
  tab = open_with_plan(shed_plan)
  for (width, height) in [(390, 700), (844, 390), (1024, 768), (1366, 700)] {
    tab.resize(width, height)
    (plan, docket) = (tab.bounding_box(css(".plan")), tab.bounding_box(css(".docket")))
    expect docket.y <= plan.y and not docket.overlaps(plan)
  }
}

test "all four offices show on a phone, held either way" {
  set_time_limit(120s)
  (width, height) = each((320, 568), (844, 390), (640, 360))
  tab = open_office("/?case=6")
  tab.resize(width, height)
  tab.tap("Strictness")
  for box in tab.bounding_boxes(css(".drawer")) {
    expect box.y >= 0.0 and box.y + box.height <= F64(height)
  }
}

test "? lists the keys in a window that's half of a laptop's screen" {
  tab = open_office("/")
  tab.resize(683, 700)
  tab.press("?")
  expect tab.is_visible("Slow pace")
}

test "every key is listed at any width, and the list fits its dialog" {
  set_time_limit(120s)
  tab = open_office("/")
  tab.press("?")
  for width in [1280, 760, 500, 320] {
    tab.resize(width, 800)
    for command in commands { expect tab.has_text(css("dialog"), command.label) }
    expect not tab.overflows_horizontally(css("dialog, dialog div"))
  }
}

test "How to play fits a laptop's screen, down to its button" {
  tab = open_office("/")
  tab.resize(1366, 700)
  tab.press("?")
  button = tab.bounding_box("Understood")
  expect button.y + button.height <= 700.0
}

test "the longest notice hides no button, in a window of any shape" {
  set_time_limit(240s)
  tab = open_blank_tab()
  if each(false, true) { tab.add_touch_screen() }
  tab.visit("/?case=6&desk=x&strict=3")
  for width in [320, 390, 568, 667, 844, 1000, 1024, 1280, 1366, 1920] {
    for height in [320, 390, 568, 720, 768, 1024] {
      tab.resize(width, height)
      notice = tab.bounding_box(css(".toast"))
      expect notice.x >= 0.0 and notice.x + notice.width <= F64(width)
      buttons = tab.bounding_boxes(css(".masthead button, .docket button"))
      expect not buttons.any(button => button.overlaps(notice))
    }
  }
}

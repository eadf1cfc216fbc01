// The page fits any width from 320 up.
import test_tabs { BrowserTab, becomes_true, css, open_blank_tab }
import ./helpers/playing { use_up_ink }

with test_tabs

type Screen = play | pencil | file

// A touch screen's buttons are larger than a mouse's.
fn open_screen(screen: Screen, has_touch_screen: Bool) -> BrowserTab {
  tab = open_blank_tab()
  if has_touch_screen { tab.add_touch_screen() }
  tab.visit("/?case=2&strict=1")
  tab.set_frame_rate(10)
  match screen {
    :play => {}
    :pencil => for key in ["l", "space"] { tab.press(key) }
    :file => {
      use_up_ink(tab)
      expect becomes_true(2s, () => tab.count(css(".file")) == 1)
    }
  }

  tab
}

test "on a small phone, the page doesn't scroll sideways, and the whole Sound button shows" {
  set_time_limit(120s)
  tab = open_screen(Screen.all[each(0..Screen.all.size)], true)
  for (width, height) in [(650, 375), (667, 375), (675, 375), (320, 568), (640, 360), (844, 390)] {
    tab.resize(width, height)
    expect not tab.overflows_horizontally(css("html"))
    button = tab.bounding_box("Sound")
    expect button.x >= 0.0 and button.x + button.width <= F64(width)
  }
}

// A layout is tightest at the pixel after its style changes, such as 641.
test "at any width, nothing scrolls sideways and every button is whole" {
  set_time_limit(300s)
  tab = open_screen(Screen.all[each(0..Screen.all.size)], each(true, false))
  for width in 320..=1200 by 20 {
    for (wider, height) in [(0, 800), (1, 375)] {
      tab.resize(width + wider, height)
      expect not tab.overflows_horizontally(css("html, button"))
    }
  }
}

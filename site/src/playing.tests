// Helpers that play the page as a person would, by what it draws and not by what the rules know.
import test_tabs { BrowserTab, css, wait }

pub const desk = "#desk"

pub fn number(tab: BrowserTab, selector: Str, attribute: Str) -> Int {
  tab.attribute(css(selector), attribute)?.to_int() else panic("{selector} has no {attribute}")
}

// The numbers in an element's `transform="translate(x y)"`.
pub fn offset(tab: BrowserTab, selector: Str) -> (Int, Int) {
  transform = tab.attribute(css(selector), "transform") else panic("{selector} isn't placed")
  numbers = transform
    .replace("translate(", "")
    .replace(")", "")
    .split(' ')
    .list()
    .filter_map(it => it.to_int())
  (numbers[0], numbers[1])
}

// The middle of a printed box, on the desk.
pub fn box_middle(tab: BrowserTab, form: Int, field: Str) -> (Int, Int) {
  (x, y) = offset(tab, ".sheet.form-{form}")
  box = ".sheet.form-{form} .printed.{field} rect"
  (
    x + number(tab, box, "x") + number(tab, box, "width") / 2,
    y + number(tab, box, "y") + number(tab, box, "height") / 2,
  )
}

pub fn stamp_at(tab: BrowserTab, point: (Int, Int)) {
  tab.point_at(css(desk), F64(point.0), F64(point.1))
  tab.pointer_down()
  tab.pointer_up()
}

pub fn stamp_box(tab: BrowserTab, form: Int, field: Str) {
  stamp_at(tab, box_middle(tab, form, field))
}

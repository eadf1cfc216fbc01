// Reads the page by what it draws, and not by what the rules know.
import test_tabs { BoundingBox, BrowserTab, css }
import ../input/pixel { Pixel }
import ../rules/geometry { Rect, rect }

pub fn number(tab: BrowserTab, selector: Str, attribute: Str) -> Int {
  tab.attribute(css(selector), attribute)?.to_int() else panic("{selector} has no {attribute}")
}

// The numbers in an element's `transform="translate(x y)"`.
pub fn offset(tab: BrowserTab, selector: Str) -> (Int, Int) {
  transform = tab.attribute(css(selector), "transform") else panic("{selector} isn't placed")
  numbers = transform
    .replace("translate(", "")
    .replace(")", "")
    .split(' ')
    .list()
    .filter_map(it => it.to_int())
  (numbers[0], numbers[1])
}

// Where a <rect> lies on the desk, given the group that carries it.
pub fn drawn_area(tab: BrowserTab, group: Str, shape: Str) -> Rect {
  (x, y) = offset(tab, group)
  selector = "{group} {shape}"
  rect(
    x + number(tab, selector, "x"),
    y + number(tab, selector, "y"),
    number(tab, selector, "width"),
    number(tab, selector, "height"),
  )
}

// The middle of a printed box, on the desk.
pub fn box_middle(tab: BrowserTab, form: Int, field: Str) -> (Int, Int) {
  middle = drawn_area(tab, ".sheet.form-{form}", ".printed.{field} rect").center()
  (middle.x, middle.y)
}

pub fn corners(tab: BrowserTab) -> List<(Int, Int)> {
  List.filled_by(tab.count(css(".sheet")), form => offset(tab, ".sheet.form-{form}"))
}

// The hours that are printed on the forms, from A on.
pub fn hours(tab: BrowserTab) -> List<Int> {
  List.filled_by(tab.count(css(".paper")), form => {
    terms = tab.texts(css(".form-{form} .terms"))[1]
    terms.strip_prefix("Lasts ")?.strip_suffix(" hours")?.to_int() else panic("no hours: {terms}")
  })
}

// The marks on each sheet or exhibit, each as its number and its place on the paper.
pub fn impressions(tab: BrowserTab) -> List<List<(Text, (Int, Int))>> {
  List.filled_by(tab.count(css(".paper")), form => {
    serials = tab.texts(css(".form-{form} .serial"))
    List.filled_by(serials.size, index => {
      (serials[index], offset(tab, ".form-{form} .impression:nth-child({index + 1})"))
    })
  })
}

pub fn time_of_day(tab: BrowserTab) -> Text { tab.texts(css(".time-of-day")).join("") }

pub fn outcomes(tab: BrowserTab) -> List<Text> { tab.texts(css(".plan .outcome")) }

pub fn verdict(tab: BrowserTab) -> Text { tab.texts(css(".plan-verdict")).join("") }

pub fn ink_spent(tab: BrowserTab) -> Int { tab.count(css(".drops .spent")) }

// What the docket says of each permit, from A on.
pub fn standings(tab: BrowserTab) -> List<Text> { tab.texts(css(".standing")) }

// What the page says about its address, or "" if it says nothing.
pub fn notices(tab: BrowserTab) -> Text { tab.texts(css(".toast")).join(" ") }

// Where the desk is in the window.
pub fn desk_box(tab: BrowserTab) -> BoundingBox { tab.bounding_box(css("#surface")) }

pub fn pixel_at(tab: BrowserTab, point: (Int, Int)) -> Pixel {
  surface = desk_box(tab)
  scale = surface.width / 2400.0
  Pixel { x: surface.x + F64(point.0) * scale, y: surface.y + F64(point.1) * scale }
}

pub fn middle_of(tab: BrowserTab, target: Str) -> Pixel {
  box = tab.bounding_box(target)
  Pixel { x: box.x + box.width / 2.0, y: box.y + box.height / 2.0 }
}

pub fn case_name(tab: BrowserTab) -> Text { tab.texts(css(".docket h2")).join("") }

// What the docket or the file says of a stricter office.
pub fn strictness_lines(tab: BrowserTab) -> List<Text> { tab.texts(css(".strictness")) }

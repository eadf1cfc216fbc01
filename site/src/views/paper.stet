// A printed form, drawn from its own top left corner.
import ../cases/case { Wording, letter }
import ../rules/application { Entry }
import ../rules/geometry { Point, Rect }
import ../rules/layout { Field, Layout }
import ../rules/paperwork { Form }
import ../rules/sheet { stamp_radius }
import ./wrap { wrap }

// The average width of a letter in a title.
const letter_width = 25

fn title_lines(title: Str, layout: Layout) -> List<Text> {
  wrap(title, (layout.width - 50) / letter_width)
}

// Any entries after the first `inked` are in pencil.
pub view Paper(index: Size, wording: Wording, form: Form, entries: [Entry], inked: Size) {
  layout = form.sheet.layout

  <g class="paper tint-{index}">
    <rect class="stock" width={layout.width} height={layout.height} rx="6"/>
    <line class="perforation" x1="8" y1="12" x2={layout.width - 8} y2="12"/>
    <rect class="letter-plate" x="25" y="30" width="72" height="72" rx="8"/>
    <text class="form-letter" x="61" y="86">{letter(index)}</text>
    <text class="terms" x="115" y="60">{needs_line(form.needs)}</text>
    <text class="terms" x="115" y="97">"Lasts {form.hours()} hours"</text>
    for row, line in title_lines(wording.title, layout) key row {
      <text class="form-title" x="25" y={160 + row * 52}>{line}</text>
    }
    for field in Field.all {
      <PrintedBox field={field} area={layout.box(field)}/>
    }
    <text class="small-print" x="25" y={layout.height - 19}>{wording.small_print}</text>
    // An inner <svg> cuts off whatever part of a mark missed the paper.
    <svg width={layout.width} height={layout.height}>
      for number, entry in entries key number {
        mark = entry.marks[index] else continue
        is_carbon = entry.marks[..index].any(upper => upper is not none)
        <Impression
          spot={mark.spot}
          number={number + 1}
          is_carbon={is_carbon}
          is_penciled={number >= inked}
        />
      }
    </svg>
  </g>
}

fn needs_line(needs: [Size]) -> Text {
  if needs.is_empty() { return "Needs nothing" }
  "Needs {needs.map(need => letter(need)).join(" + ")}"
}

view PrintedBox(field: Field, area: Rect) {
  <g class="printed {field.name}">
    <Area area={area}/>
    <text class="caption" x={area.center().x} y={area.bottom - 18}>{caption(field)}</text>
  </g>
}

pub table caption(field: Field) -> Str {
  :approve => "APPROVE"
  :renew   => "RENEW"
  :cancel  => "CANCEL ALL"
}

pub view Area(area: Rect, ...rect) {
  <rect x={area.left} y={area.top} width={area.width()} height={area.height()} .../>
}

// The mark of one press. The top sheet takes the ink, and those beneath get it in carbon.
pub view Impression(spot: Point, number: Int, is_penciled: Bool, is_carbon: Bool = false) {
  <g
    class="impression"
    class.carbon={is_carbon}
    class.penciled={is_penciled}
    transform="translate({spot.x} {spot.y})"
  >
    <g transform="rotate({number * 23 % 50 - 30})">
      <circle class="rim" r={stamp_radius - 4}/>
      <circle class="inner-rim" r={stamp_radius - 14}/>
      <circle class="center" r="5"/>
      <text class="seen" y="-10">"SEEN"</text>
      <text class="serial" y="39">{number}</text>
    </g>
  </g>
}

// Where the boxes are printed on a sheet, measured from its top left corner.
import ./geometry { Point, Rect, rect }

pub type Field = approve | renew | cancel

// A slip has its boxes in a row, and a page has them in two rows. On a trap, the box that cancels
// everything takes up a whole row.
pub table Layout | width: Int | height: Int | approve: Rect            | renew: Rect              | cancel: Rect {
  left_slip      | 720        | 480         | rect(25, 235, 210, 190)  | rect(255, 235, 210, 190) | rect(485, 235, 210, 190)
  middle_slip    | 720        | 480         | rect(255, 235, 210, 190) | rect(25, 235, 210, 190)  | rect(485, 235, 210, 190)
  right_slip     | 720        | 480         | rect(485, 235, 210, 190) | rect(25, 235, 210, 190)  | rect(255, 235, 210, 190)
  left_page      | 500        | 720         | rect(25, 270, 215, 190)  | rect(260, 270, 215, 190) | rect(260, 480, 215, 185)
  right_page     | 500        | 720         | rect(260, 270, 215, 190) | rect(25, 480, 215, 185)  | rect(25, 270, 215, 190)
  high_trap      | 500        | 720         | rect(260, 475, 215, 190) | rect(25, 475, 215, 190)  | rect(25, 270, 450, 185)
  low_trap       | 500        | 720         | rect(25, 270, 215, 190)  | rect(260, 270, 215, 190) | rect(25, 480, 450, 185)
}

claim every layout: Layout {
  every field: Field { layout.paper().encloses(layout.box(field)) }
}

pub fn Layout.paper(self) -> Rect { rect(0, 0, @width, @height) }

pub fn Layout.box(self, field: Field) -> Rect {
  match field {
    :approve => @approve
    :renew => @renew
    :cancel => @cancel
  }
}

pub fn Layout.field_at(self, spot: Point) -> Field? {
  // This also says that no spot is in two boxes.
  claim every field: Field { (result == field) == @box(field).has(spot) }

  if @approve.has(spot) { return :approve }
  if @renew.has(spot) { return :renew }
  if @cancel.has(spot) { return :cancel }
  none
}

// Points and rectangles. They're in whole units, so that nothing is ever rounded into a box.

pub data Point { x: Int, y: Int }

pub fn Point.plus(self, other: Point) -> Point { Point { x: @x + other.x, y: @y + other.y } }

pub fn Point.minus(self, other: Point) -> Point { Point { x: @x - other.x, y: @y - other.y } }

pub fn Point.is_within(self, distance: Int, other: Point) -> Bool {
  claim result == (squared(@x - other.x) + squared(@y - other.y) <= squared(distance))

  gap = @minus(other)
  gap.x * gap.x + gap.y * gap.y <= distance * distance
}

// A rectangle includes its edges.
pub data Rect { left: Int, top: Int, right: Int, bottom: Int }

pub fn rect(left: Int, top: Int, width: Int, height: Int) -> Rect {
  Rect { left, top, right: left + width, bottom: top + height }
}

pub fn Rect.width(self) -> Int { @right - @left }

pub fn Rect.height(self) -> Int { @bottom - @top }

pub fn Rect.center(self) -> Point { Point { x: (@left + @right) / 2, y: (@top + @bottom) / 2 } }

pub fn Rect.has(self, point: Point) -> Bool {
  @left <= point.x <= @right and @top <= point.y <= @bottom
}

pub fn Rect.encloses(self, other: Rect) -> Bool {
  @left <= other.left and other.right <= @right and @top <= other.top and other.bottom <= @bottom
}

pub fn Rect.moved(self, by: Point) -> Rect {
  Rect { left: @left + by.x, top: @top + by.y, right: @right + by.x, bottom: @bottom + by.y }
}

// A negative margin shrinks it, and may leave it with no points at all.
pub fn Rect.grown(self, margin: Int) -> Rect {
  Rect {
    left: @left - margin,
    top: @top - margin,
    right: @right + margin,
    bottom: @bottom + margin,
  }
}

// The smallest rectangle round both.
pub fn Rect.joined(self, other: Rect) -> Rect {
  Rect {
    left: min(@left, other.left),
    top: min(@top, other.top),
    right: max(@right, other.right),
    bottom: max(@bottom, other.bottom),
  }
}

// The part that two rectangles share, if there is one.
pub fn Rect.overlap(self, other: Rect) -> Rect? {
  claim every point: Point {
    (@has(point) and other.has(point)) == (result is some(shared) and shared.has(point))
  }

  shared = Rect {
    left: max(@left, other.left),
    top: max(@top, other.top),
    right: min(@right, other.right),
    bottom: min(@bottom, other.bottom),
  }

  if shared.left <= shared.right and shared.top <= shared.bottom { shared } else { none }
}

pub fn Rect.nearest_to(self, point: Point) -> Point {
  claim every other: Point {
    if @has(other) {
      squared(result.x - point.x) <= squared(other.x - point.x)
        and squared(result.y - point.y) <= squared(other.y - point.y)
    }
  }

  Point { x: max(@left, min(point.x, @right)), y: max(@top, min(point.y, @bottom)) }
}

spec fn squared(number: Int) -> Int {
  opaque

  number * number
}

proof fn squares_grow(small: Int, large: Int) {
  about squared(small), squared(large)
  claim if small.abs() <= large.abs() { squared(small) <= squared(large) }
}

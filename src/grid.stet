// Positions on the sheet of squared paper that a house is drawn on, and lengths in feet and inches.
import json { Json }

pub const inches_per_square = 6

// The sheet reaches 250 feet each way from its middle.
pub const sheet_edge = 500

// One square. x grows to the east, and y to the south.
pub data Point is Json { x: Int, y: Int }

pub table Side | dx: Int | dy: Int {
  north        | 0       | -1
  east         | 1       | 0
  south        | 0       | 1
  west         | -1      | 0
}

pub table Side.turned_right(self) -> Side {
  :north => :east
  :east  => :south
  :south => :west
  :west  => :north
}

pub fn Side.turned_left(self) -> Side { @turned_right().turned_right().turned_right() }

pub fn Point.step(self, side: Side, squares: Int = 1) -> Point {
  Point { x: @x + side.dx * squares, y: @y + side.dy * squares }
}

// The distance by the grid's lines, which is how cable runs.
pub fn Point.squares_to(self, other: Point) -> Int { (@x - other.x).abs() + (@y - other.y).abs() }

// Whether the two squares share a side or a corner.
pub fn Point.touches(self, other: Point) -> Bool {
  (@x - other.x).abs() <= 1 and (@y - other.y).abs() <= 1
}

pub fn Point.is_on_sheet(self) -> Bool {
  -sheet_edge <= @x <= sheet_edge and -sheet_edge <= @y <= sheet_edge
}

// A rectangle of squares, which includes all four of its edges.
pub data Area { left: Int, top: Int, right: Int, bottom: Int }

pub fn Area.between(a: Point, b: Point) -> Area {
  Area { left: min(a.x, b.x), top: min(a.y, b.y), right: max(a.x, b.x), bottom: max(a.y, b.y) }
}

pub fn Area.width(self) -> Int { @right - @left + 1 }
pub fn Area.height(self) -> Int { @bottom - @top + 1 }
pub fn Area.is_line(self) -> Bool { @width() == 1 or @height() == 1 }

pub fn Area.has(self, point: Point) -> Bool {
  @left <= point.x <= @right and @top <= point.y <= @bottom
}

pub fn Area.has_on_edge(self, point: Point) -> Bool {
  @has(point) and (point.x == @left or point.x == @right or point.y == @top or point.y == @bottom)
}

pub fn Area.with_border(self) -> Area {
  Area { left: @left - 1, top: @top - 1, right: @right + 1, bottom: @bottom + 1 }
}

// Returns the smallest area that holds both.
pub fn Area.joined(self, other: Area) -> Area {
  Area {
    left: min(@left, other.left),
    top: min(@top, other.top),
    right: max(@right, other.right),
    bottom: max(@bottom, other.bottom),
  }
}

pub fn feet_and_inches(inches: Int) -> Text {
  sign = if inches < 0 { "-" } else { "" }
  "{sign}{inches.abs() / 12}'{inches.abs() % 12}\""
}

pub fn squares_as_length(squares: Int) -> Text { feet_and_inches(squares * inches_per_square) }

expect feet_and_inches(75) == `6'3"`
expect squares_as_length(-1) == `-0'6"`

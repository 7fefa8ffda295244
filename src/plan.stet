// The walls and doorways of one floor.
import json { Json }
import ./grid { Area, Point, sheet_edge }

pub table Square | mark: Char {
  floor          | ' '
  wall           | '#'
  doorway        | 'D'
}

type Row = Text
  where it.bytes.all(byte => byte is ' ' | '#' | 'D'),
    "may hold only spaces, # for a wall and D for a doorway"

// The rows are a picture of the plan, so that a saved one can be read and edited by hand. `corner`
// is where the first row begins. Everything beyond the rows is floor.
pub type Plan { corner: Point = Point { x: 0, y: 0 }, rows: List<Row> = [] }
  where fits_on_sheet(corner, rows), "must stay within 250 feet of the middle of the sheet"

pub Plan is Json, Equal

fn fits_on_sheet(corner: Point, rows: [Row]) -> Bool {
  corner.is_on_sheet()
    and corner.y + rows.size <= sheet_edge + 1
    and rows.all(row => corner.x + row.size <= sheet_edge + 1)
}

pub fn Plan.new() -> Plan { Plan {} }

pub fn Plan.at(self, point: Point) -> Square {
  claim result == square_at(self, point.x, point.y)

  row = @rows.get(point.y - @corner.y) else return :floor
  match row.get(point.x - @corner.x) {
    some('#') => :wall
    some('D') => :doorway
    else => :floor
  }
}

pub spec fn square_at(plan: Plan, x: Int, y: Int) -> Square {
  (column, row) = (x - plan.corner.x, y - plan.corner.y)
  if not (0 <= row < plan.rows.size and 0 <= column < plan.rows[row].size) { return :floor }
  mark = plan.rows[row][column]
  if mark == '#' { :wall } else if mark == 'D' { :doorway } else { :floor }
}

// Returns an area that holds every wall and doorway, or none if there aren't any.
pub fn Plan.bounds(self) -> Area? {
  claim every x: Int, y: Int {
    square_at(self, x, y) is :floor
      or (result is some(area) and area.left <= x <= area.right and area.top <= y <= area.bottom)
  }

  width = try @rows.map(row => row.size).max()
  if width == 0 { return none }
  Area.between(@corner, Point { x: @corner.x + width - 1, y: @corner.y + @rows.size - 1 })
}

// Builds walls around the edge of the area, which is one straight wall if the area is a line. Only
// a straight wall fills a doorway.
pub fn Plan.build_walls(edit self, area: Area) {
  @repaint(area, (point, square) => {
    if area.has_on_edge(point) and (square is :floor or area.is_line()) { :wall } else { square }
  })
}

pub fn Plan.open_doorway(edit self, area: Area) {
  @repaint(area, (_, square) => if square is :wall { :doorway } else { square })
}

pub fn Plan.erase(edit self, area: Area) { @repaint(area, (_, _) => :floor) }

fn Plan.repaint(edit self, area: Area, paint: fn(Point, Square) -> Square) {
  whole = area.joined(@bounds() else area)
  var rows = List<Text>()
  for y in whole.top..=whole.bottom {
    var row = ""
    for x in whole.left..=whole.right {
      point = Point { x, y }
      row.push_char((if area.has(point) { paint(point, @at(point)) } else { @at(point) }).mark)
    }

    rows.push(row.trim_end())
  }

  self = Plan.trimmed(Point { x: whole.left, y: whole.top }, rows)
}

// Leaves out the blank margins, so that the same walls always make the same Plan.
fn Plan.trimmed(corner: Point, rows: [Text]) -> Plan {
  top = rows.find_where(row => not row.is_empty()) else return Plan {}
  bottom = rows.find_last_where(row => not row.is_empty()) else top
  left = rows.filter_map(row => row.bytes.find_where(byte => byte != ' ')).min() else 0
  Plan {
    corner: Point { x: corner.x + left, y: corner.y + top },
    rows: rows[top..=bottom].map(row => if row.is_empty() { "" } else { row[left..] }),
  }
}

// Draws the floor plan on a frame of terminal cells.
import extra/tui { Color, Frame, Style, display_width }
import ./app { App }
import ./flags { Flag }
import ./grid { Area, Point, Side }
import ./job { CircuitNumber, Job, WiringBox, group_letter }
import ./plan { Plan, Square }
import ./routes { squares_through }
import ./spacing { Gap }

// A cell is about twice as tall as it's wide, so both of these keep a square square.
pub table Zoom | columns_per_square: Int | squares_per_row: Int {
  close        | 2                       | 1
  far          | 1                       | 2
}

// The part of the sheet that's on the screen. `corner` is its top left square.
pub data Viewport { corner: Point = Point { x: -4, y: -2 }, zoom: Zoom = :close }

// Where two marks share a cell, the one whose layer comes later here is shown.
type Layer =
  | bare     // A wall, a doorway or floor.
  | route    // A run, or the line that a tool trails.
  | shading  // A gap, or the squares that a stroke covers.
  | box_or_panel

// What's shown on a square. The far zoom has room for only `first`.
data Mark { layer: Layer, first: Char, second: Char = ' ', style: Style }

// How many squares are kept in sight beyond the cursor.
const margin = 2

const gap_style = Style { color: :red, bold: true }
const flagged_style = Style { color: :red, bold: true, underline: true }
const tool_style = Style { color: :cyan }
const cursor_style = Style { color: :cyan, reverse: true, bold: true }

// Red is kept for what's wrong, and cyan for the cursor.
const circuit_colors: List<Color> = [
  :green,
  :yellow,
  :magenta,
  :blue,
  :numbered(208),
  :numbered(141),
]

pub fn circuit_color(circuit: CircuitNumber) -> Color {
  circuit_colors[(circuit - 1) % circuit_colors.size]
}

fn Viewport.area(self, columns: Size, rows: Size) -> Area {
  Area {
    left: @corner.x,
    top: @corner.y,
    right: @corner.x + columns / @zoom.columns_per_square - 1,
    bottom: @corner.y + rows * @zoom.squares_per_row - 1,
  }
}

// Shows the house from its top left corner, so that as much of it as possible is in sight.
pub fn Viewport.of(plan: Plan, zoom: Zoom) -> Viewport {
  bounds = plan.bounds() else return Viewport { zoom }
  Viewport { corner: Point { x: bounds.left - margin, y: bounds.top - margin }, zoom }
}

// Scrolls as little as it takes to show the cursor.
pub fn Viewport.follow(edit self, cursor: Point, columns: Size, rows: Size) {
  area = @area(columns, rows)
  if area.width() < 1 or area.height() < 1 { return }
  @corner = Point {
    x: scrolled(area.left, area.width(), cursor.x),
    y: scrolled(area.top, area.height(), cursor.y),
  }
}

fn scrolled(start: Int, size: Int, target: Int) -> Int {
  spare = min(margin, (size - 1) / 2)
  max(min(start, target - spare), target + spare - (size - 1))
}

pub fn draw(edit frame: Frame, app: App, viewport: Viewport) {
  area = viewport.area(frame.columns, frame.rows)
  var marks = Map<Point, Mark>()
  mark_runs(edit marks, app, area)
  mark_gaps(edit marks, app.takeoff.coverage.gaps)
  mark_tool(edit marks, app, area)
  mark_boxes(edit marks, app.job.value, app.takeoff.flags)

  zoom = viewport.zoom
  draw_labels(edit frame, app, marks, area, zoom)
  for row in 0..frame.rows {
    for x in area.left..=area.right {
      point = Point { x, y: area.top + row * zoom.squares_per_row }
      (text, style) = match zoom {
        :close => close_cells(app, marks, point)
        :far => far_cell(app, marks, point)
      }

      // Bare floor is left alone, so that the labels show through.
      if text.is_blank() { continue }
      frame.put((x - area.left) * zoom.columns_per_square, row, text, style)
    }
  }
}

// A name needs a blank column between it and any box or the panel. For that it moves a row up or
// down within its room, or else is left off.
fn draw_labels(edit frame: Frame, app: App, marks: Map<Point, Mark>, area: Area, zoom: Zoom) {
  for label in app.job.labels {
    own_row = (label.at.y - area.top).floor_div(zoom.squares_per_row)
    if own_row < -1 or own_row > frame.rows { continue }

    text = if label.is_exempt and not label.name.is_empty() { "({label.name})" } else { label.name }
    width = display_width(text)
    column = (label.at.x - area.left) * zoom.columns_per_square - width / 2
    for row in [own_row, own_row - 1, own_row + 1] {
      nearby = squares_under(area, zoom, row, column - 1, width + 2)
      if nearby.any(square => marks.get(square)?.layer == :box_or_panel) { continue }

      covered = squares_under(area, zoom, row, column, width)
      if row == own_row or covered.all(square => share_a_room(app, square, label.at)) {
        frame.put(column, row, text, Style { dim: true, italic: true })
        break
      }
    }
  }
}

// Returns the squares that are shown in `width` cells of a row, from `column` on.
fn squares_under(area: Area, zoom: Zoom, row: Int, column: Int, width: Size) -> List<Point> {
  var squares = List<Point>()
  top = area.top + row * zoom.squares_per_row
  for cell in column..column + width {
    x = area.left + cell.floor_div(zoom.columns_per_square)
    for y in top..top + zoom.squares_per_row { squares.push(Point { x, y }) }
  }

  squares
}

// A room that isn't closed yet is part of the outdoors, which counts as one room.
fn share_a_room(app: App, a: Point, b: Point) -> Bool {
  (plan, rooms) = (app.job.plan, app.takeoff.coverage.rooms)
  plan.at(a) is :floor and plan.at(b) is :floor and rooms.at(a) == rooms.at(b)
}

fn close_cells(app: App, marks: Map<Point, Mark>, point: Point) -> (Text, Style) {
  mark = marks.get(point) else bare_mark(app.job.plan.at(point))
  if point != app.cursor { return ("{mark.first}{mark.second}", mark.style) }
  text = if mark.layer is :bare { "[]" } else { "{mark.first}{mark.second}" }
  (text, cursor_style)
}

table bare_mark(square: Square) -> Mark {
  :floor   => Mark { layer: :bare, first: ' ', style: Style {} }
  :wall    => Mark { layer: :bare, first: '█', second: '█', style: Style {} }
  :doorway => Mark { layer: :bare, first: '░', second: '░', style: Style { dim: true } }
}

// One cell shows two squares, `upper` and the one below it.
fn far_cell(app: App, marks: Map<Point, Mark>, upper: Point) -> (Text, Style) {
  lower = upper.step(:south)
  (top, bottom) = (app.job.plan.at(upper), app.job.plan.at(lower))
  if app.cursor == upper or app.cursor == lower {
    if marks.get(app.cursor) is some(mark) and mark.layer is :box_or_panel {
      return ("{mark.first}", cursor_style)
    }

    return (if app.cursor == upper { "▀" } else { "▄" }, tool_style)
  }

  has_wall = top is :wall or bottom is :wall
  shown = [upper, lower]
    .filter_map(point => marks.get(point))
    .filter(mark => not (has_wall and mark.layer is :route))
    .max_by(mark => Int(mark.layer))
  mark = shown else return (half_blocks(top, bottom), Style { dim: not has_wall })

  // A mark that shares its cell with a wall fills the cell, so that the wall has no hole in it.
  ("{mark.first}", Style { ..mark.style, reverse: mark.style.reverse or has_wall })
}

table half_blocks(top: Square, bottom: Square) -> Str {
  :wall  | :wall  => "█"
  :wall  | _      => "▀"
  _      | :wall  => "▄"
  :floor | :floor => " "
  _      | _      => "░"
}

// The runs of the box under the cursor are bold, and go on top.
fn mark_runs(edit marks: Map<Point, Mark>, app: App, visible: Area) {
  selected = app.job.end_at(app.cursor)
  for is_top in [false, true] {
    for cable in app.takeoff.cables {
      if (selected == cable.from or selected == cable.to) != is_top { continue }
      style = Style { color: circuit_color(cable.circuit), bold: is_top }
      mark_route(edit marks, app.job.plan, cable.route, style, visible)
    }
  }
}

fn mark_route(
  edit marks: Map<Point, Mark>,
  plan: Plan,
  route: [Point],
  style: Style,
  visible: Area,
) {
  for index in 1..route.size - 1 {
    point = route[index]
    if not visible.has(point) { continue }
    neighbors = [route[index - 1], route[index + 1]]
    (north, south) = (neighbors.has(point.step(:north)), neighbors.has(point.step(:south)))
    (east, west) = (neighbors.has(point.step(:east)), neighbors.has(point.step(:west)))
    piece = line_piece(north, east, south, west)
    under = marks.get(point) else bare_mark(:floor)
    marks[point] = Mark {
      layer: :route,
      first: if (piece, under.first) is ('│', '─') | ('─', '│') { '┼' } else { piece },
      second: if east or under.second == '─' { '─' } else { ' ' },
      style: Style { ..style, reverse: plan.at(point) is :wall },
    }
  }
}

table line_piece(north: Bool, east: Bool, south: Bool, west: Bool) -> Char {
  true  | true | _     | _    => '└'
  true  | _    | _     | true => '┘'
  _     | true | true  | _    => '┌'
  _     | _    | true  | true => '┐'
  false | _    | false | _    => '─'
  _     | _    | _     | _    => '│'
}

fn mark_gaps(edit marks: Map<Point, Mark>, gaps: [Gap]) {
  for gap in gaps {
    for face in gap.faces {
      marks[face.at] = Mark { layer: :shading, first: '×', second: '×', style: gap_style }
    }
  }
}

fn mark_boxes(edit marks: Map<Point, Mark>, job: Job, flags: [Flag]) {
  flagged = Set.of(flags.filter_map(flag => flag.box()))
  for index, box in job.boxes {
    color = circuit_color(box.circuit)
    style = if flagged.has(index) { flagged_style } else { Style { color, bold: true } }
    marks[box.at] = Mark {
      layer: :box_or_panel,
      first: box.device.letter(),
      second: box_detail(box),
      style,
    }
  }

  if job.panel is some(panel) {
    marks[panel] = Mark {
      layer: :box_or_panel,
      first: 'P',
      second: 'P',
      style: Style { bold: true, reverse: true },
    }
  }
}

// An outlet or an appliance points at its wall. A lamp or a switch shows its group, if there's
// room.
fn box_detail(box: WiringBox) -> Char {
  if box.device is :outlet(wall) | :appliance(wall, _) { return arrow(wall) }
  match box.device.groups().flat_map(group => group_letter(group).char_list()) {
    [] => ' '
    [letter] => letter
    else => '+'
  }
}

table arrow(side: Side) -> Char {
  :north => '↑'
  :east  => '→'
  :south => '↓'
  :west  => '←'
}

// Shows what the tool in hand would do if it were finished here.
fn mark_tool(edit marks: Map<Point, Mark>, app: App, visible: Area) {
  match app.tool {
    :idle => {}
    :run(from, bends) => {
      mark_route(
        edit marks,
        app.job.plan,
        squares_through(from, bends, app.cursor),
        tool_style,
        visible,
      )
    }
    :move(from) => mark_route(
      edit marks,
      app.job.plan,
      squares_through(from, [], app.cursor),
      tool_style,
      visible,
    )
    :stroke(stroke, from) => {
      area = Area.between(from, app.cursor)
      for y in max(area.top, visible.top)..=min(area.bottom, visible.bottom) {
        for x in max(area.left, visible.left)..=min(area.right, visible.right) {
          point = Point { x, y }
          if stroke is :walls and not area.has_on_edge(point) { continue }
          marks[point] = Mark { layer: :shading, first: '▒', second: '▒', style: tool_style }
        }
      }
    }
  }
}

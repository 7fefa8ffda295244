import ./job { RoomLabel }
import ./samples { Patch, generated_plan, wired }

// The claims end at the takeoff's gaps. This follows them on to the screen.
test "the plan has a cross on each square of a gap that has no box, and on no other" (
  patches: [Patch; 30],
  picks: [u8; 3],
  extra_reach: u8,
  zoom: Zoom,
) {
  var job = Job { plan: generated_plan(patches) }
  job.limits.reach = 12 + extra_reach % 40
  job.limits.shortest_wall = 0
  for pick in picks {
    at = Point { x: 1 + pick % 6, y: 1 + pick / 6 % 5 }
    if job.plan.at(at) is not :floor or job.box_at(at) is not none { continue }
    side = Side.all.first_where(side => job.plan.at(at.step(side)) is :wall) else continue
    job.boxes.push(WiringBox { number: job.boxes.size + 1, at, circuit: 1, device: :outlet(side) })
  }

  app = App.new(job)
  in_gaps = Set.of(app.takeoff.coverage.gaps.flat_map(gap => gap.faces).map(face => face.at))
  var frame = Frame.new((16, 8))
  draw(edit frame, app, Viewport { corner: Point { x: 0, y: 0 }, zoom })
  lines = frame.text().lines().map(line => line.char_list())

  for row in 0..8 / zoom.squares_per_row {
    for x in 0..8 {
      squares =
        List.filled_by(zoom.squares_per_row, i => Point { x, y: row * zoom.squares_per_row + i })
      is_crossed = lines.get(row)?.get(x * zoom.columns_per_square) == '×'
      expect is_crossed
        == (squares.any(square => in_gaps.has(square))
          and squares.all(square => job.box_at(square) is none))
    }
  }
}

test "a box that's flagged stands out on the plan" {
  job = wired(List.filled(3, (1, :junction)), [(0, 1), (1, 3)])
  var marks = Map<Point, Mark>()
  mark_boxes(edit marks, job, App.new(job).takeoff.flags)
  expect job.boxes.map(box => marks[box.at].style == flagged_style) == [false, true, false]
}

type Near = Int where 0 <= it <= 4
type NameLength = Int where 1 <= it <= 8

fn cells_of(job: Job, viewport: Viewport) -> List<List<Char>> {
  var frame = Frame.new((40, 18))
  draw(edit frame, App.new(job), viewport)
  lines = frame.text().lines()
  List.filled_by(18, row => (lines.get(row) else "").pad_end(40).char_list())
}

// This goes by the cells of the same plan with no name on it.
test "a name is on the first of its three rows that's clear of boxes and in its room, or on none" (
  boxes: [(Near, Near); 3],
  partition: (Near, Near),
  place: (Near, Near),
  length: NameLength,
  scroll: Near,
  zoom: Zoom,
) {
  var job = Job {}
  job.limits.shortest_wall = 1200  // So there are no gaps to mark.
  job.plan.build_walls(Area { left: 0, top: 0, right: 14, bottom: 12 })
  job.plan.build_walls(Area { left: 0, top: 0, right: 3 * partition.0, bottom: 1 + partition.1 })
  anchor = Point { x: 4 + place.0, y: 3 + 2 * place.1 }
  for (x, y) in boxes {
    at = Point { x: anchor.x + 2 * x - 4 + y % 2, y: anchor.y + y - 2 }
    if job.plan.at(at) is not :floor or job.end_at(at) is not none { continue }
    if job.panel is none {
      job.panel = at
    } else {
      job.boxes.push(WiringBox { number: job.boxes.size + 1, at, circuit: 1, device: :lamp(1) })
    }
  }

  viewport = Viewport { corner: Point { x: -1 - scroll, y: -scroll }, zoom }
  var cells = cells_of(job, viewport)
  rooms = App.new(job).takeoff.coverage.rooms
  own_row = (anchor.y + scroll) / zoom.squares_per_row
  first = (anchor.x + 1 + scroll) * zoom.columns_per_square - length / 2
  for row in [own_row, own_row - 1, own_row + 1] {
    if cells[row][first - 1..=first + length].any(cell => cell is 'L' | 'a' | 'P') { continue }
    is_in_room = List.filled_by(length, i => first + i).all(column => {
      x = column / zoom.columns_per_square - 1 - scroll
      room = rooms.at(Point { x, y: row * zoom.squares_per_row - scroll })
      cells[row][column] == ' ' and room is not none and room == rooms.at(anchor)
    })

    if row != own_row and not is_in_room { continue }
    for edit cell in cells[row][first..first + length] {
      if cell == ' ' { cell = 'n' }
    }

    break
  }

  job.labels.push(RoomLabel { at: anchor, name: "n".repeat(length) })
  expect cells_of(job, viewport) == cells
}

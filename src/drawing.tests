import ./samples { Patch, generated_plan, wired }

// The claims end at the takeoff's gaps. This follows them on to the screen.
test "the plan has a cross on each square of a gap that has no box, and on no other" (
  patches: [Patch; 30],
  picks: [u8; 3],
  extra_reach: u8,
  zoom: Zoom,
) {
  var job = Job { plan: generated_plan(patches) }
  job.limits.reach = 12 + extra_reach % 40
  job.limits.shortest_wall = 0
  for pick in picks {
    at = Point { x: 1 + pick % 6, y: 1 + pick / 6 % 5 }
    if job.plan.at(at) is not :floor or job.box_at(at) is not none { continue }
    side = Side.all.first_where(side => job.plan.at(at.step(side)) is :wall) else continue
    job.boxes.push(WiringBox { number: job.boxes.size + 1, at, circuit: 1, device: :outlet(side) })
  }

  app = App.new(job)
  in_gaps = Set.of(app.takeoff.coverage.gaps.flat_map(gap => gap.faces).map(face => face.at))
  var frame = Frame.new((16, 8))
  draw(edit frame, app, Viewport { corner: Point { x: 0, y: 0 }, zoom })
  lines = frame.text().lines().map(line => line.char_list())

  for row in 0..8 / zoom.squares_per_row {
    for x in 0..8 {
      squares =
        List.filled_by(zoom.squares_per_row, i => Point { x, y: row * zoom.squares_per_row + i })
      is_crossed = lines.get(row)?.get(x * zoom.columns_per_square) == '×'
      expect is_crossed
        == (squares.any(square => in_gaps.has(square))
          and squares.all(square => job.box_at(square) is none))
    }
  }
}

test "a box that's flagged stands out on the plan" {
  job = wired(List.filled(3, (1, :junction)), [(0, 1), (1, 3)])
  var marks = Map<Point, Mark>()
  mark_boxes(edit marks, job, App.new(job).takeoff.flags)
  expect job.boxes.map(box => marks[box.at].style == flagged_style) == [false, true, false]
}

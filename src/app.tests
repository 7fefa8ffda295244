import ./samples { Patch, generated_plan }

// These reach a square beyond the house on each side.
type Near = Int where -1 <= it <= 8

type Square { x: Near, y: Near }

fn point(square: Square) -> Point { Point { x: square.x, y: square.y } }

fn App.squares_where(self, is_wanted: fn(Point) -> Bool) -> Set<Point> {
  Set.of(List.filled_by(100, i => Point { x: i % 10 - 1, y: i / 10 - 1 }).filter(is_wanted))
}

fn App.is_exempt(self, at: Point) -> Bool { @takeoff.coverage.room_at(at)?.is_measured == false }

// The claims take the labels as given, so they can't say which rooms the user chose to exempt.
test "drawing exempts no floor that wasn't exempt, and leaves an untouched room exempt" (
  patches: [Patch; 30],
  steps: [(Bool, Stroke, Square, Square, Square); 6],
) {
  var app = App.new(Job { plan: generated_plan(patches) })
  for (is_naming, stroke, labeled, from, to) in steps {
    app.go_to(point(labeled))
    app.perform(if is_naming { :name_room("Den") } else { :toggle_exemption })
    before = copy app

    app.go_to(point(from))
    app.start_stroke(stroke)
    app.go_to(point(to))
    app.finish_tool()
    for square in app.squares_where(square => app.is_exempt(square)) {
      expect before.is_exempt(square) or before.job.plan.at(square) is not :floor
    }

    reached = Area.between(point(from), point(to)).with_border()
    rooms = before.takeoff.coverage.rooms
    touched =
      Set.of(app.squares_where(square => reached.has(square)).map(square => rooms.at(square)))
    for square in app.squares_where(square => before.is_exempt(square)) {
      expect app.is_exempt(square) or touched.has(rooms.at(square))
    }
  }
}

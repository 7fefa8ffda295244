import ./job { BoxNumber, Device, Supply }
import ./limits { Volume }
import ./samples { Patch, freezer, generated_plan, wired }

// These reach a square beyond the house on each side.
type Near = Int where -1 <= it <= 8

type Square { x: Near, y: Near }

fn point(square: Square) -> Point { Point { x: square.x, y: square.y } }

fn App.squares_where(self, is_wanted: fn(Point) -> Bool) -> Set<Point> {
  Set.of(List.filled_by(100, i => Point { x: i % 10 - 1, y: i / 10 - 1 }).filter(is_wanted))
}

fn App.is_exempt(self, at: Point) -> Bool { @takeoff.coverage.room_at(at)?.is_measured == false }

// The claims take the labels as given, so they can't say which rooms the user chose to exempt.
test "drawing exempts no floor that wasn't exempt, and leaves an untouched room exempt" (
  patches: [Patch; 30],
  steps: [(Bool, Stroke, Square, Square, Square); 6],
) {
  var app = App.new(Job { plan: generated_plan(patches) })
  for (is_naming, stroke, labeled, from, to) in steps {
    app.go_to(point(labeled))
    app.perform(if is_naming { :name_room("Den") } else { :toggle_exemption })
    before = copy app

    app.go_to(point(from))
    app.start_stroke(stroke)
    app.go_to(point(to))
    app.finish_tool()
    for square in app.squares_where(square => app.is_exempt(square)) {
      expect before.is_exempt(square) or before.job.plan.at(square) is not :floor
    }

    reached = Area.between(point(from), point(to)).with_border()
    rooms = before.takeoff.coverage.rooms
    touched =
      Set.of(app.squares_where(square => reached.has(square)).map(square => rooms.at(square)))
    for square in app.squares_where(square => before.is_exempt(square)) {
      expect app.is_exempt(square) or touched.has(rooms.at(square))
    }
  }
}

// The claims take the plan as given too.
test "a doorway goes just when it's erased, or one straight wall is drawn over it" (
  patches: [Patch; 30],
  steps: [(Stroke, Square, Square); 6],
) {
  var app = App.new(Job { plan: generated_plan(patches) })
  for (stroke, from, to) in steps {
    doorways = app.squares_where(square => app.job.plan.at(square) is :doorway)
    app.go_to(point(from))
    app.start_stroke(stroke)
    app.go_to(point(to))
    app.finish_tool()

    closes = stroke is :erase or (stroke is :walls and (from.x == to.x or from.y == to.y))
    covered = Area.between(point(from), point(to))
    for square in doorways {
      expect (app.job.plan.at(square) is :doorway) == not (closes and covered.has(square))
    }
  }
}

type Edit = pick(is_deep: Bool) | hand_back | perform(Command) | move | stock(Limit, has_deep: Bool)

// The stocks that the boxes below can come from. Each starts with 50 and 70 cubic inches.
const stocks: List<Limit> = [:one_gang_boxes, :two_gang_boxes, :ceiling_boxes, :appliance_boxes]

fn stock_of(device: Device) -> Limit? {
  match device {
    :lamp(_) => :ceiling_boxes
    :appliance(_, appliance) if appliance.supply != :volts_120 => :appliance_boxes
    :switches(_, groups) if groups.size > 1 => if groups.size == 2 { :two_gang_boxes } else { none }
    :junction => none
    else => :one_gang_boxes
  }
}

fn any_edit(choice: u8) -> Edit {
  commands: List<Command> = [:switch, :remove, :turn, :set_circuit, :set_group]
    + Supply.all.map(supply => Command.appliance(Appliance { name: "", load: 1, supply }))
  edits: List<Edit> = [Edit.pick(false), :pick(true), :pick(true), :hand_back, :move]
    + commands.map(command => Edit.perform(command))
    + stocks.flat_map(limit => [Edit.stock(limit, false), :stock(limit, true)])
  edits[choice % edits.size]
}

test "a box has its last pick, unless it has since changed kind or lost that size" (
  steps: [(u8, u8); 40],
) {
  var job = wired([(1, :switches(:north, [1])), (1, :lamp(1)), (1, freezer)], [(0, 1), (1, 2)])
  job.plan.build_walls(Area { left: 0, top: 2, right: 12, bottom: 2 })  // To turn to.
  for limit in stocks { limit.enter("50 70", edit job.limits) }
  var app = App.new(job), without_deep = Set<Limit>()

  // Each pick is kept with the stock that it came from.
  var picks = Map<BoxNumber, (Limit, Volume)>()
  for (choice, place) in steps {
    if app.job.boxes.is_empty() { return }
    before = copy app.job.value
    box = before.boxes[place % before.boxes.size]
    app.go_to(box.at)
    app.step_circuit(1)
    app.step_group(1)
    match any_edit(choice) {
      :pick(is_deep) => {
        _ = app.pick_size(if is_deep { "70" } else { "50" })
        if stock_of(box.device) is some(limit) and not (is_deep and without_deep.has(limit)) {
          picks[box.number] = (limit, if is_deep { 70 } else { 50 })
        }
      }
      :hand_back => {
        expect app.pick_size("")
        _ = picks.swap_remove(box.number)
      }
      :perform(command) => app.perform(command)
      :move => {
        app.start_move()
        app.move_cursor(:west, 1)
        app.finish_tool()
      }
      :stock(limit, has_deep) => {
        expect app.enter_limit(limit, if has_deep { "70 50" } else { "50" })
        if has_deep { _ = without_deep.swap_remove(limit) } else { without_deep.add(limit) }
      }
    }

    picks.retain((number, (limit, size)) => {
      app.job.boxes.any(each => each.number == number and stock_of(each.device) == limit)
        and not (size == 70 and without_deep.has(limit))
    })

    for each in app.job.boxes { expect each.pick == picks.get(each.number)?.1 }
    if app.job.value != before {
      var undone = copy app
      undone.undo()
      expect undone.job.value == before
    }
  }
}

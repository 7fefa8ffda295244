// The page with the floor plan, where the markup is drawn.
part of view

// Each direction's arrow, and the key that takes a long step that way, as Shift and the arrow do.
const moves: List<(Side, Key, Key)> = [
  (:north, :up, :page_up),
  (:south, :down, :page_down),
  (:west, :left, :home),
  (:east, :right, :end),
]

const long_step = 4

// So that a very long name doesn't crowd out the plan or the box's figures.
const most_description_rows = 3

const commands: List<(Char, Command)> = [
  ('o', :outlet),
  ('s', :switch),
  ('l', :lamp),
  ('j', :junction),
  ('p', :panel),
  ('h', :home_run),
  ('r', :turn),
  ('a', :set_circuit),
  ('g', :set_group),
  ('x', :remove),
  ('X', :clear_wiring),
  ('k', :toggle_exemption),
]

fn plan_page(edit screen: Screen) {
  ui.with_size((columns, rows) => {
    // The bar and the hints take a row each. Details that don't fit are left out, since the
    // ellipsis of a screen that's too full could land on a figure.
    room = max(rows - 2, 0)
    var details = detail_rows(screen.app, columns)
    details.truncate(room)

    screen.viewport.follow(screen.app.cursor, columns, room - details.size)
    ui.canvas((edit frame) => drawing.draw(edit frame, screen.app, screen.viewport))
    status_bar(screen.app)
    for row in details { ui.label(row.text, style: row.style) }
    hint_line(screen.app, key_hints(screen.app))
  })

  if is_typed('z') {
    zoom = if screen.viewport.zoom is :close { Zoom.far } else { :close }
    screen.viewport = Viewport.of(screen.app.job.plan, zoom)
  }

  cursor_keys(edit screen.app)
  if screen.app.tool is :idle {
    question_keys(edit screen)
    command_keys(edit screen.app)
  } else {
    tool_keys(edit screen.app)
  }
}

fn question_keys(edit screen: Screen) {
  if is_typed('n') { screen.ask(:room_name) }
  if is_typed('f') { screen.ask_about_appliance() }
  if is_typed('b') { screen.ask_for_size() }
}

fn Screen.ask_for_size(edit self) {
  match @app.job.box_at(@app.cursor) {
    some(box) => @ask(:box_size(box))
    none => @app.notice = "There's no box here to pick a size for."
  }
}

fn status_bar(app: App) {
  ui.row(gap: 2, style: Style { reverse: true }, () => {
    color = drawing.circuit_color(app.circuit)
    ui.label(" [ Circuit {app.circuit} ] ", style: Style { color })
    ui.label("< Group {group_letter(app.group)} >")
    ui.label(room_summary(app), width: :fill)
    ui.label("x {squares_as_length(app.cursor.x)}  y {squares_as_length(app.cursor.y)} ")
  })
}

fn room_summary(app: App) -> Text {
  room = app.takeoff.coverage.room_at(app.cursor) else return ""
  if room.is_measured { room.name } else { "{room.name} (exempt)" }
}

fn detail_rows(app: App, columns: Size) -> List<Run> {
  if app.job.boxes.find_where(box => box.at == app.cursor) is some(index) {
    rows = describe_box(app.job.boxes[index], app.takeoff.fills[index], columns)
    return rows.map(text => Run { text }) + [flag_or_cables(app, index, columns)]
  }

  (first, second) = describe_square(app)
  [Run { text: shortened(first, " ", columns) }, Run { text: shortened(second, ", ", columns) }]
}

// Returns two lines about what's under the cursor, where there's no box.
fn describe_square(app: App) -> (Text, Text) {
  (job, takeoff) = (app.job, app.takeoff)
  if job.panel == app.cursor {
    home_runs = job.runs.count(run => run.touches(:panel))
    return ("The panel, with {home_runs.with_noun("home run", "home runs")}", "")
  }

  if takeoff.coverage.gaps.first_where(gap => gap.faces.any(face => face.at == app.cursor))
      is some(gap) {
    return ("{feet_and_inches(gap.inches)} of wall is out of reach of an outlet", "")
  }

  cable = takeoff.cables.last_where(cable => cable.route.has(app.cursor)) else return ("", "")
  (
    "Run {cable.name}, circuit {cable.circuit}: {cable_kind(cable)}, {feet_and_inches(cable.inches)}",
    if cable.is_known { conductor_list(cable.conductors) + ", ground" } else { "" },
  )
}

// Returns the rows of a box's line. An appliance's figures start a row of their own.
fn describe_box(box: WiringBox, fill: Fill, columns: Size) -> List<Text> {
  count = "{wire_count_with_noun(fill)},"
  holds = if box.device is :appliance(_, appliance) {
    appliance.description()
  } else {
    box.device.description()
  }

  var rows = wrapped("{box.name()} {holds}, circuit {box.circuit}:", columns, most_description_rows)
  if box.device is :appliance(_, _) {
    rows.push(count)
  } else {
    add_figure(edit rows, count, columns)
  }

  add_figure(edit rows, "{volume_needed(fill)} cu in,", columns)
  add_figure(edit rows, "use {box_to_use(box.device, fill)}", columns)
  rows
}

fn flag_or_cables(app: App, index: Size, columns: Size) -> Run {
  if app.takeoff.flags.first_where(flag => flag.box() == index) is some(flag) {
    sentence = explain(flag, app.job.value, app.takeoff.value).1
    return Run { text: shortened(sentence, " ", columns), style: warning_style }
  }

  (end, gap) = (End.box(app.job.boxes[index].number), "   ")
  cables = app.takeoff.cables.filter(cable => cable.touches(end))
  line = cables.map(cable => "{cable.name} {cable_kind(cable)}").join(gap)
  Run { text: shortened(line, gap, columns) }
}

fn key_hints(app: App) -> Text {
  match app.tool {
    :idle => "w walls  d doorway  o outlet  s switch  l lamp  c cable  x delete  u undo"
    :run(_, _) => "Run: Space bends. At a box, Enter ends, c carries on and x cuts. Esc cancels."
    :move(_) => "Move to the new place, then Enter. Esc cancels."
    :stroke(stroke, from) => {
      size = stroke_size(Area.between(from, app.cursor), is_outline: stroke is :walls)
      "{stroke.title}: {size}. Enter at the far end. Esc cancels."
    }
  }
}

fn stroke_size(area: Area, is_outline: Bool) -> Text {
  (width, height) = (area.width(), area.height())
  if area.is_line() { return squares_as_length(max(width, height)) }
  if not is_outline {
    return "{squares_as_length(width)} by {squares_as_length(height)}"
  }

  "{squares_as_length(width - 2)} by {squares_as_length(height - 2)} inside"
}

fn cursor_keys(edit app: App) {
  for (side, arrow, long_key) in moves {
    if ui.is_pressed(arrow) { app.move_cursor(side, 1) }
    if ui.is_pressed(arrow, mods: :shift) or ui.is_pressed(long_key) {
      app.move_cursor(side, long_step)
    }
  }

  if ui.is_pressed(:tab) { app.visit_box(1) }
  if ui.is_pressed(:tab, mods: :shift) { app.visit_box(-1) }
}

fn command_keys(edit app: App) {
  if is_typed('w') { app.start_stroke(:walls) }
  if is_typed('d') { app.start_stroke(:doorway) }
  if is_typed('e') { app.start_stroke(:erase) }
  if is_typed('A') { app.start_stroke(:circuit) }
  if is_typed('m') { app.start_move() }
  if is_typed('c') { app.start_run() }
  for (letter, command) in commands {
    if is_typed(letter) { app.perform(command) }
  }

  if is_typed('[') { app.step_circuit(-1) }
  if is_typed(']') { app.step_circuit(1) }
  if is_typed('<') or is_typed(',') { app.step_group(-1) }
  if is_typed('>') or is_typed('.') { app.step_group(1) }
  if is_typed('G') { app.start_group() }
}

fn tool_keys(edit app: App) {
  if ui.is_pressed(:enter) { app.finish_tool() }
  if ui.is_pressed(:escape) { app.cancel_tool() }
  if app.tool is not :run(_, _) { return }

  if is_typed(' ') { app.add_bend() }
  if is_typed('x') { app.cut_run() }
  if is_typed('c') {
    app.finish_tool()
    if app.tool is :idle { app.start_run() }
  }
}

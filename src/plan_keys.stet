// What each key does on the plan's page.
part of view

// Each direction's arrow, and the key that takes a long step that way, as Shift and the arrow do.
const moves: List<(Side, Key, Key)> = [
  (:north, :up, :page_up),
  (:south, :down, :page_down),
  (:west, :left, :home),
  (:east, :right, :end),
]

const long_step = 4

const commands: List<(Char, Command)> = [
  ('o', :outlet),
  ('s', :switch),
  ('l', :lamp),
  ('j', :junction),
  ('p', :panel),
  ('h', :home_run),
  ('r', :turn),
  ('a', :set_circuit),
  ('g', :set_group),
  ('x', :remove),
  ('X', :clear_wiring),
  ('k', :toggle_exemption),
]

fn plan_keys(edit screen: Screen) {
  if is_typed('z') {
    zoom = if screen.viewport.zoom is :close { Zoom.far } else { :close }
    screen.viewport = Viewport.of(screen.app.job.plan, zoom)
  }

  cursor_keys(edit screen.app)
  if screen.app.tool is :idle {
    question_keys(edit screen)
    command_keys(edit screen.app)
  } else {
    tool_keys(edit screen.app)
  }
}

fn question_keys(edit screen: Screen) {
  if is_typed('n') { screen.ask(:room_name) }
  if is_typed('f') { screen.ask_about_appliance() }
  if is_typed('b') { screen.ask_for_size() }
}

fn Screen.ask_for_size(edit self) {
  match @app.job.box_at(@app.cursor) {
    some(box) => @ask(:box_size(box))
    none => @app.notice = "There's no box here to pick a size for."
  }
}

fn cursor_keys(edit app: App) {
  for (side, arrow, long_key) in moves {
    if ui.is_pressed(arrow) { app.move_cursor(side, 1) }
    if ui.is_pressed(arrow, mods: :shift) or ui.is_pressed(long_key) {
      app.move_cursor(side, long_step)
    }
  }

  if ui.is_pressed(:tab) { app.visit_box(1) }
  if ui.is_pressed(:tab, mods: :shift) { app.visit_box(-1) }
}

fn command_keys(edit app: App) {
  if is_typed('w') { app.start_stroke(:walls) }
  if is_typed('d') { app.start_stroke(:doorway) }
  if is_typed('e') { app.start_stroke(:erase) }
  if is_typed('A') { app.start_stroke(:circuit) }
  if is_typed('m') { app.start_move() }
  if is_typed('c') { app.start_run() }
  for (letter, command) in commands {
    if is_typed(letter) { app.perform(command) }
  }

  if is_typed('[') { app.step_circuit(-1) }
  if is_typed(']') { app.step_circuit(1) }
  if is_typed('<') or is_typed(',') { app.step_group(-1) }
  if is_typed('>') or is_typed('.') { app.step_group(1) }
  if is_typed('G') { app.start_group() }
}

fn tool_keys(edit app: App) {
  if ui.is_pressed(:enter) { app.finish_tool() }
  if ui.is_pressed(:escape) { app.cancel_tool() }
  if app.tool is not :run(_, _) { return }

  if is_typed(' ') { app.add_bend() }
  if is_typed('x') { app.cut_run() }
  if is_typed('c') {
    app.finish_tool()
    if app.tool is :idle { app.start_run() }
  }
}

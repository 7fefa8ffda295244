// What the screen shows, and what each key does.
import extra/term_ui as ui
import extra/tui { Key, Style }
import ./app { App }
import ./drawing { Viewport }
import ./grid { Area, Side, squares_as_length }

pub data Screen { app: App, viewport: Viewport = Viewport {} }

// Each direction's arrow, and the key that takes a long step that way, as Shift and the arrow do.
const moves: List<(Side, Key, Key)> = [
  (:north, :up, :page_up),
  (:south, :down, :page_down),
  (:west, :left, :home),
  (:east, :right, :end),
]

const long_step = 4

pub fn show(edit screen: Screen) {
  plan_page(edit screen)
  if is_typed('q') { ui.quit() }
}

fn is_typed(letter: Char) -> Bool { ui.is_pressed(:char(letter)) }

fn plan_page(edit screen: Screen) {
  ui.with_size((columns, rows) => {
    screen.viewport.follow(screen.app.cursor, columns, rows)
    ui.canvas((edit frame) => drawing.draw(edit frame, screen.app, screen.viewport))
  })

  ui.label(status(screen.app), style: Style { reverse: true })
  ui.label(key_hints(screen.app), style: Style { dim: true })

  if is_typed('z') {
    screen.viewport.zoom = if screen.viewport.zoom is :close { :far } else { :close }
  }

  cursor_keys(edit screen.app)
  if screen.app.tool is :idle { command_keys(edit screen.app) } else { tool_keys(edit screen.app) }
}

fn status(app: App) -> Text {
  " x {squares_as_length(app.cursor.x)}  y {squares_as_length(app.cursor.y)}"
}

fn key_hints(app: App) -> Text {
  match app.tool {
    :idle => "w walls  d doorway  e erase  z zoom  q quit"
    :stroke(stroke, from) => {
      size = stroke_size(Area.between(from, app.cursor), is_outline: stroke is :walls)
      "{stroke.title}: {size}. Move to the other end, then Enter. Esc cancels."
    }
  }
}

fn stroke_size(area: Area, is_outline: Bool) -> Text {
  (width, height) = (area.width(), area.height())
  if width == 1 or height == 1 { return squares_as_length(max(width, height)) }
  if not is_outline {
    return "{squares_as_length(width)} by {squares_as_length(height)}"
  }

  "{squares_as_length(width - 2)} by {squares_as_length(height - 2)} inside"
}

fn cursor_keys(edit app: App) {
  for (side, arrow, long_key) in moves {
    if ui.is_pressed(arrow) { app.move_cursor(side, 1) }
    if ui.is_pressed(arrow, mods: :shift) or ui.is_pressed(long_key) {
      app.move_cursor(side, long_step)
    }
  }
}

fn command_keys(edit app: App) {
  if is_typed('w') { app.start_stroke(:walls) }
  if is_typed('d') { app.start_stroke(:doorway) }
  if is_typed('e') { app.start_stroke(:erase) }
}

fn tool_keys(edit app: App) {
  if ui.is_pressed(:enter) { app.finish_tool() }
  if ui.is_pressed(:escape) { app.cancel_tool() }
}

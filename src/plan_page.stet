// The page with the floor plan, where the markup is drawn.
part of view

fn plan_page(edit screen: Screen) {
  ui.with_size((columns, rows) => {
    // The bar and the hints take a row each. Details that don't fit are left out, since the
    // ellipsis of a screen that's too full could land on a figure.
    room = max(rows - 2, 0)
    var details = detail_rows(screen.app, columns)
    details.truncate(room)

    screen.viewport.follow(screen.app.cursor, columns, room - details.size)
    ui.canvas((edit frame) => drawing.draw(edit frame, screen.app, screen.viewport))
    status_bar(screen.app)
    for row in details { ui.label(row.text, style: row.style) }
    hint_line(screen.app, key_hints(screen.app))
  })

  plan_keys(edit screen)
}

fn status_bar(app: App) {
  ui.row(gap: 2, style: Style { reverse: true }, () => {
    color = drawing.circuit_color(app.circuit)
    ui.label(" [ Circuit {app.circuit} ] ", style: Style { color })
    ui.label("< Group {group_letter(app.group)} >")
    ui.label(room_summary(app), width: :fill)
    ui.label("x {squares_as_length(app.cursor.x)}  y {squares_as_length(app.cursor.y)} ")
  })
}

fn room_summary(app: App) -> Text {
  room = app.takeoff.coverage.room_at(app.cursor) else return ""
  if room.is_measured { room.name } else { "{room.name} (exempt)" }
}

fn key_hints(app: App) -> Text {
  match app.tool {
    :idle => "w walls  d doorway  o outlet  s switch  l lamp  c cable  x delete  u undo"
    :run(_, _) => "Run: Space bends. At a box, Enter ends, c carries on and x cuts. Esc cancels."
    :move(_) => "Move to the new place, then Enter. Esc cancels."
    :stroke(stroke, from) => {
      size = stroke_size(Area.between(from, app.cursor), is_outline: stroke is :walls)
      "{stroke.title}: {size}. Enter at the far end. Esc cancels."
    }
  }
}

fn stroke_size(area: Area, is_outline: Bool) -> Text {
  (width, height) = (area.width(), area.height())
  if area.is_line() { return squares_as_length(max(width, height)) }
  if not is_outline {
    return "{squares_as_length(width)} by {squares_as_length(height)}"
  }

  "{squares_as_length(width - 2)} by {squares_as_length(height - 2)} inside"
}

// The pages that show the report's tables.
part of view

const sideways_step = 8
const least_table_height = 5  // A separator, a heading and three rows.
const finding_hint = "Enter finds it on the plan"

fn panel_page(edit screen: Screen) {
  sheet = report.panel_sheet(screen.app.job.value, screen.app.takeoff.value)
  sheet_page(edit screen, sheet, "n name  r rating  t two-pole  {finding_hint}")
  circuit = screen.app.takeoff.breakers.get(screen.row())?.circuit else return
  if is_typed('r') {
    screen.app.set_up_circuit(Circuit { ..circuit, rating: circuit.rating.next() })
  }

  if is_typed('t') {
    screen.app.set_up_circuit(Circuit { ..circuit, is_two_pole: not circuit.is_two_pole })
  }

  if is_typed('n') { screen.ask(:circuit_name(circuit), circuit.name) }
}

fn limits_page(edit screen: Screen) {
  sheet_page(edit screen, report.limit_sheet(screen.app.job.limits), "Enter changes it")
  if ui.is_pressed(:enter) {
    limit = Limit.all[screen.row()]
    screen.ask(:limit(limit), limit.value_in(screen.app.job.limits))
  }
}

fn sheet_page(edit screen: Screen, sheet: Sheet, hints: Str = finding_hint) {
  first_column = screen.first_column
  var row = screen.row()
  ui.with_size((_, height) => {
    summary_lines(sheet.summary, max(height - least_table_height, 1), row, first_column)
    ui.separator()
    if not sheet.rows.is_empty() {
      ui.label(sheet.heading, style: Style { bold: true }, first_column: first_column)
    }

    row = ui.list(screen.page.name, sheet.rows.size, row, takes_focus: false, index => {
      ui.label(sheet.rows[index].text, first_column: first_column)
    })
  })

  screen.rows[screen.page] = row
  hint_line(screen.app, "{hints}  arrows scroll  u undo")

  if ui.is_pressed(:left) { screen.first_column = max(first_column - sideways_step, 0) }
  if ui.is_pressed(:right) { screen.first_column += sideways_step }
  if sheet.rows.get(row)?.at is some(point) and ui.is_pressed(:enter) {
    screen.app.go_to(point)
    screen.turn_to(:plan)
  }
}

// A summary that's too tall moves up as the selection moves down the table.
fn summary_lines(lines: [Text], height: Size, selected_row: Size, first_column: Size) {
  first = min(selected_row, max(lines.size - height, 0))
  ui.column(
    height: :at_most(height),
    () => for line in lines[first..] { ui.label(line, first_column: first_column) },
  )
}

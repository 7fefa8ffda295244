// What the screen shows, and what each key does.
part appliance_dialog, dialogs, help_page, plan_details, plan_keys, plan_page, sheet_pages

import io
import system
import extra/term_ui as ui
import extra/tui { Key, Style }
import ./app { App, Command }
import ./drawing { Viewport, Zoom }
import ./figures {
  box_to_use, cable_kind, kind_name, stock_text, volume_needed, wire_count_with_noun,
}
import ./fill { Fill, kind_of, stock_for }
import ./fitting { add_figure, shortened, wrapped }
import ./grid { Area, Side, feet_and_inches, squares_as_length }
import ./job {
  Appliance, Circuit, Device, End, Job, Load, Supply, WiringBox, group_letter, is_well_formed,
}
import ./job_file { file_name }
import ./limit_entry { Limit }
import ./report { Sheet }
import ./wording { conductor_list, explain }

pub table Page | key: Char | title: Str {
  plan         | '1'       | "Plan"
  flags        | '2'       | "Flags"
  panel        | '3'       | "Panel"
  cable        | '4'       | "Cable"
  boxes        | '5'       | "Boxes"
  limits       | '6'       | "Limits"
  help         | '?'       | "Help"
}

pub data Screen {
  app: App,
  page: Page = :plan,
  viewport: Viewport,
  rows: Map<Page, Size> = Map(),  // The row that's selected on each page.
  first_column: Size = 0,         // How far the table is scrolled sideways.
  dialog: Dialog? = none,
  save_problem: SaveProblem? = none,
  wants_printout: Bool = false,
}

// Why the job isn't in its own file, and whether a rescue copy holds it.
pub data SaveProblem { error: io.Error, rescued: RescueOutcome }
pub type RescueOutcome = kept(Path) | failed(system.FsError)

const warning_style = Style { color: :red, bold: true }

// A house that's already drawn opens zoomed out, to show all of it.
pub fn Screen.new(job: Job) -> Screen {
  proved require is_well_formed(job)

  zoom = if job.plan.bounds() is none { Zoom.close } else { :far }
  Screen { app: App.new(job), viewport: Viewport.of(job.plan, zoom) }
}

fn Screen.row(self) -> Size { @rows.get(@page) else 0 }

fn Screen.turn_to(edit self, page: Page) {
  @app.cancel_tool()
  @page = page
  @first_column = 0
}

pub fn show(edit screen: Screen) {
  // A notice lasts until the next key.
  ui.intercept_keys(_ => {
    screen.app.notice.clear()
    false
  })

  page_titles(screen)
  if screen.save_problem is some(problem) { save_warning(problem) }

  (job, takeoff) = (screen.app.job, screen.app.takeoff)
  match screen.page {
    :plan => plan_page(edit screen)
    :flags => sheet_page(edit screen, report.flag_sheet(job.value, takeoff.value))
    :panel => panel_page(edit screen)
    :cable => sheet_page(edit screen, report.cable_sheet(job.value, takeoff.value))
    :boxes => sheet_page(edit screen, report.box_sheet(job.value, takeoff.value))
    :limits => limits_page(edit screen)
    :help => help_page()
  }

  for page in Page.all {
    if is_typed(page.key) { screen.turn_to(page) }
  }

  if screen.page is not :plan and ui.is_pressed(:escape) { screen.turn_to(:plan) }
  if screen.app.tool is :idle {
    if is_typed('u') { screen.app.undo() }
    if is_typed('U') { screen.app.redo() }
  }

  if is_typed('q') { ui.quit() }
  if is_typed('P') {
    screen.wants_printout = true
    ui.quit()
  }

  show_dialog(edit screen)
}

fn page_titles(screen: Screen) {
  flag_count = screen.app.takeoff.flags.size
  ui.row(
    () => for page in Page.all {
      is_warning = page is :flags and flag_count > 0
      count = if is_warning { " ({flag_count})" } else { "" }
      style = if is_warning { warning_style } else { Style {} }
      ui.label(" {page.key} {page.title}{count} ", style: Style {
        ..style,
        reverse: page == screen.page,
      })
    }
  )
}

// The folder is left out, since a long one would push the rest off the screen.
fn save_warning(problem: SaveProblem) {
  style = Style { ..warning_style, reverse: true }
  error = io.Error { ..problem.error, path: file_name(problem.error.path) }
  ui.text("NOT SAVED: {error.unquoted()}", style: style)
  match problem.rescued {
    :kept(path) => ui.text("Rescue copy: {file_name(path.display())}", style: style)
    :failed(reason) => ui.text("There's no rescue copy either: {reason}", style: style)
  }
}

fn is_typed(letter: Char) -> Bool { ui.is_pressed(:char(letter)) }

fn hint_line(app: App, hints: Str) {
  if app.notice.is_empty() { return ui.label(hints, style: Style { dim: true }) }
  ui.label(app.notice, style: warning_style)
}

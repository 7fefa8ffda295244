// What the screen shows, and what each key does.
part plan_page

import extra/term_ui as ui
import extra/tui { Key, Style }
import ./app { App, Command }
import ./drawing { Viewport }
import ./grid { Area, Side, feet_and_inches, squares_as_length }
import ./job { group_letter }

pub data Screen { app: App, viewport: Viewport = Viewport {}, prompt: Prompt? = none }

// A question that's open in a dialog, with the answer so far.
pub data Prompt { question: Question, answer: Text = "" }
pub type Question = room_name

const warning_style = Style { color: :red, bold: true }

pub fn show(edit screen: Screen) {
  // A notice lasts until the next key.
  ui.intercept_keys(_ => {
    screen.app.notice.clear()
    false
  })

  plan_page(edit screen)
  if is_typed('q') { ui.quit() }
  prompt_dialog(edit screen)
}

fn prompt_dialog(edit screen: Screen) {
  edit prompt = screen.prompt else return
  var is_closed = false
  ui.dialog("prompt", "Name of this room", () => {
    if ui.text_input("answer", edit prompt.answer) {
      screen.app.perform(:name_room(prompt.answer.trim()))
      is_closed = true
    }

    ui.label("Enter accepts. Esc cancels.", style: Style { dim: true })
    if ui.is_pressed(:escape) { is_closed = true }
  })

  if is_closed { screen.prompt = none }
}

fn is_typed(letter: Char) -> Bool { ui.is_pressed(:char(letter)) }

fn hint_line(app: App, hints: Str) {
  if app.notice.is_empty() { return ui.label(hints, style: Style { dim: true }) }
  ui.label(app.notice, style: warning_style)
}

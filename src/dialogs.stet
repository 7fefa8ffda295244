// The question that's open over a page. It takes every key until it's answered or canceled.
part of view

pub type Dialog = prompt(Prompt) | appliance(ApplianceForm)

// A question that's answered in one line, with the answer so far.
pub data Prompt { question: Question, answer: Text = "" }
pub type Question = room_name | circuit_name(Circuit) | limit(Limit) | box_size(WiringBox)

const input_hints = "Enter accepts. Ctrl-U clears. Esc cancels."
const list_hints = "Up and Down choose. Enter accepts. Esc cancels."

fn Screen.ask(edit self, question: Question, answer: Str = "") {
  @dialog = :prompt(Prompt { question, answer })
}

fn show_dialog(edit screen: Screen) {
  edit dialog = screen.dialog else return
  var is_closed = false
  ui.dialog("question", dialog.title(), width: :fixed(56), () => {
    is_closed = match edit dialog {
      :prompt(prompt) => prompt.show(edit screen.app)
      :appliance(form) => form.show(edit screen.app)
    }

    hint_line(screen.app, dialog.hints())
    if ui.is_pressed(:escape) { is_closed = true }
  })

  if is_closed { screen.dialog = none }
}

fn Dialog.title(self) -> Text {
  match self {
    :prompt(prompt) => prompt.question.title()
    :appliance(form) => form.step.title()
  }
}

fn Dialog.hints(self) -> Str {
  if self is :appliance(form) and form.step is :supply(_) { list_hints } else { input_hints }
}

// Returns true once an answer has been taken.
fn Prompt.show(edit self, edit app: App) -> Bool {
  if @question is :box_size(box) { stock_lines(box.device, app.job.value) }
  ui.text_input("answer", edit @answer) and @question.submit(edit app, @answer.trim())
}

fn stock_lines(device: Device, job: Job) {
  stock = stock_for(device, job.limits)
  sizes = if stock.is_empty() { "none" } else { stock_text(stock) }
  ui.text("In stock, {kind_name(kind_of(device))}: {sizes}")
  ui.label("Leave it blank to have the program choose.")
}

// Returns false if the user should try another answer.
fn Question.submit(self, edit app: App, answer: Str) -> Bool {
  match self {
    :room_name => app.perform(:name_room(answer))
    :circuit_name(circuit) => app.set_up_circuit(Circuit { ..circuit, name: answer })
    :limit(limit) => return app.enter_limit(limit, answer)
    :box_size(_) => return app.pick_size(answer)
  }

  true
}

fn Question.title(self) -> Text {
  match self {
    :room_name => "Name of this room"
    :circuit_name(circuit) => "Name of circuit {circuit.number}"
    :limit(limit) => limit.title
    :box_size(box) => "Size of {box.name()}, cu in"
  }
}

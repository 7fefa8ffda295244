// The three questions that place an appliance or change one.
part of view

// The answers so far. The job doesn't change until the last one is given.
pub data ApplianceForm {
  step: ApplianceStep = :name,
  name: Text = "",
  load: Text = "",
  supply: Supply = :volts_120,
}

pub type ApplianceStep = name | load | supply(load: Load)

fn Screen.ask_about_appliance(edit self) {
  if @app.job.box_at(@app.cursor)?.device is some(:appliance(_, Appliance { name, load, supply })) {
    @appliance_form = ApplianceForm { name, load: "{load}", supply }
  } else if @app.check_place_for_appliance() {
    @appliance_form = ApplianceForm {}
  }
}

fn appliance_dialog(edit screen: Screen) {
  edit form = screen.appliance_form else return
  var is_closed = false
  ui.dialog("appliance", form.step.title(), width: :fixed(56), () => {
    match form.step {
      :name => if ui.text_input("name", edit form.name) { form.step = :load }
      :load => if ui.text_input("load", edit form.load) {
        match parse_load(form.load.trim()) {
          some(load) => form.step = :supply(load)
          none => screen.app.notice = "Enter a whole number from 1 to 100,000."
        }
      }
      :supply(load) => {
        form.supply = choose_supply(form.supply)
        if ui.is_pressed(:enter) {
          screen.app.perform(:appliance(Appliance {
            name: form.name.trim(),
            load,
            supply: form.supply,
          }))

          is_closed = true
        }
      }
    }

    hint_line(screen.app, if form.step is :supply(_) { list_hints } else { input_hints })
    if ui.is_pressed(:escape) { is_closed = true }
  })

  if is_closed { screen.appliance_form = none }
}

const list_hints = "Up and Down choose. Enter accepts. Esc cancels."

table ApplianceStep.title(self) -> Str {
  :name      => "Name of this appliance"
  :load      => "Load of this appliance, VA"
  :supply(_) => "Supply of this appliance"
}

fn choose_supply(selected: Supply) -> Supply {
  count = Supply.all.size
  Supply.all[
    ui.list(
      "supply",
      count,
      Int(selected),
      height: :fixed(count),
      index => ui.label(Supply.all[index].title),
    )
  ]
}

// Reads 5000 or 5,000, but not 5,0.
fn parse_load(text: Str) -> Load? {
  load = try Load.of(try text.replace(",", "").to_int())
  if text.has(',') and text != load.with_commas() { none } else { load }
}

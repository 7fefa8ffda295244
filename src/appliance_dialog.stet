// The three questions that place an appliance or change one.
part of view

// The answers so far. The job doesn't change until the last one is given.
pub data ApplianceForm {
  step: ApplianceStep = :name,
  name: Text = "",
  load: Text = "",
  supply: Supply = :volts_120,
}

pub type ApplianceStep = name | load | supply(load: Load)

fn Screen.ask_about_appliance(edit self) {
  if @app.job.box_at(@app.cursor)?.device is some(:appliance(_, Appliance { name, load, supply })) {
    @dialog = :appliance(ApplianceForm { name, load: "{load}", supply })
  } else if @app.check_place_for_appliance() {
    @dialog = :appliance(ApplianceForm {})
  }
}

// Returns true once the last question has been answered.
fn ApplianceForm.show(edit self, edit app: App) -> Bool {
  match @step {
    :name => if ui.text_input("name", edit @name) { @step = :load }
    :load => if ui.text_input("load", edit @load) {
      match parse_load(@load.trim()) {
        some(load) => @step = :supply(load)
        none => app.notice = "Enter a whole number from 1 to 100,000."
      }
    }
    :supply(load) => {
      @supply = choose_supply(@supply)
      if ui.is_pressed(:enter) {
        app.perform(:appliance(Appliance { name: @name.trim(), load, supply: @supply }))
        return true
      }
    }
  }

  false
}

table ApplianceStep.title(self) -> Str {
  :name      => "Name of this appliance"
  :load      => "Load of this appliance, VA"
  :supply(_) => "Supply of this appliance"
}

fn choose_supply(selected: Supply) -> Supply {
  count = Supply.all.size
  Supply.all[
    ui.list(
      "supply",
      count,
      Int(selected),
      height: :fixed(count),
      index => ui.label(Supply.all[index].title),
    )
  ]
}

// Reads 5000 or 5,000, but not 5,0.
fn parse_load(text: Str) -> Load? {
  load = try Load.of(try text.replace(",", "").to_int())
  if text.has(',') and text != load.with_commas() { none } else { load }
}

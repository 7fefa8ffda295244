// Works the editor by its keys, with no terminal, and reads back the screen and the printout.
import json
import extra/term_ui as ui
import extra/tui { Frame }
import ../figures { cable_kind }
import ../job { CircuitNumber, Job }
import ../limit_entry { Limit }
import ../report
import ../samples { cottage }
import ../view { Screen }
import ../wording { explain }

pub const up = "\x1b[A"
pub const down = "\x1b[B"
pub const right = "\x1b[C"
pub const left = "\x1b[D"
pub const escape = "\x1b"
pub const clear = "\x15"  // Ctrl-U
const home = "\x1b[H"

pub data Tester { screen: Screen, session: ui.Session }

// The jobs to start from.

pub fn Tester.new() -> Tester { Tester.with_job(Job {}) }

pub fn Tester.with_job(job: Job, size: (Int, Int) = (80, 24)) -> Tester {
  job.check() catch refusal { panic("a bad sample: {refusal.message}") }
  Tester { screen: Screen.new(job), session: ui.Session.new(size) }
}

// A room that's 10 feet by 4 inside, with a doorway in its south wall.
pub fn Tester.with_room() -> Tester {
  var tester = Tester.new()
  tester.draw_walls((0, 0), (21, 9))
  _ = tester.at(2, 9, "d")
  _ = tester.at(6, 9, "\r")
  tester
}

// The room, with a lamp that's controlled from both sides of the doorway.
pub fn Tester.with_lamp() -> Tester {
  var tester = Tester.with_room()
  _ = tester.at(1, 1, "kp")
  _ = tester.at(1, 8, "sh")
  _ = tester.at(7, 8, "s")
  _ = tester.at(10, 4, "l\t\tc\tc\t\r")
  tester
}

pub fn Tester.with_cottage() -> Tester {
  Tester.with_job(json.decode_saved<Job>(cottage) catch e { panic("a bad sample: {e}") })
}

// The cottage, with a dryer on a two-pole breaker of 30 amps. The cursor is left on the dryer.
pub fn Tester.with_dryer(circuit: CircuitNumber = 5) -> Tester {
  var tester = Tester.with_cottage()
  _ = tester.at(58, 28, "]".repeat(circuit - 1) + "fDryer\r5000\r{down}{down}\rh")
  tester.on_breaker(3, "trr")
  tester
}

// What the user does.

// Types the keys, and returns the text on the screen.
pub fn Tester.press(edit self, keys: Str) -> Text {
  @session.send_keys(keys, uses_alt: false)
  @render().text()
}

pub fn Tester.render(edit self) -> Frame {
  @session.render((edit provider) => with ui.View = edit provider { view.show(edit @screen) })
}

// Moves to a square by the arrows, and types the keys there.
pub fn Tester.at(edit self, x: Int, y: Int, keys: Str = "") -> Text {
  from = @screen.app.cursor
  across = (if x > from.x { right } else { left }).repeat((x - from.x).abs())
  along = (if y > from.y { down } else { up }).repeat((y - from.y).abs())
  @press(across + along + keys)
}

pub fn Tester.draw_walls(edit self, from: (Int, Int), to: (Int, Int)) {
  _ = @at(from.0, from.1, "w")
  _ = @at(to.0, to.1, "\r")
}

pub fn Tester.draw_run(edit self, from: (Int, Int), to: (Int, Int)) {
  _ = @at(from.0, from.1, "c")
  _ = @at(to.0, to.1, "\r")
}

// Types the keys on a row of the schedule, and goes back to the plan.
pub fn Tester.on_breaker(edit self, row: Size, keys: Str) {
  _ = @press("3{home}" + down.repeat(row) + keys + "1")
}

// Returns the screen as it is just after the answer.
pub fn Tester.enter_limit(edit self, limit: Limit, answer: Str) -> Text {
  @press("6{home}" + down.repeat(Int(limit)) + "\r{clear}{answer}\r")
}

// What the job comes to.

pub fn Tester.printout(self) -> Text {
  report.printout(@screen.app.job.value, @screen.app.takeoff.value)
}

// Each of these has to be in a line of the printout, whatever the spaces between its words.
pub fn Tester.expect_printed(self, phrases: [Str]) {
  lines = @printout().lines().map(line => " {line.words().list().join(" ")} ").join("\n")
  for phrase in phrases { expect lines.contains(" {phrase} ") }
}

pub fn Tester.flag_sentences(self) -> List<Text> {
  (job, takeoff) = (@screen.app.job.value, @screen.app.takeoff.value)
  takeoff.flags.map(flag => explain(flag, job, takeoff).1)
}

pub fn Tester.cables_in(self, circuit: CircuitNumber) -> List<Text> {
  @screen.app.takeoff.cables
    .filter(cable => cable.circuit == circuit)
    .map(cable => cable_kind(cable))
}

// The totals, and the notes below them.
pub fn Tester.box_summary(self) -> List<Text> {
  sheet = report.box_sheet(@screen.app.job.value, @screen.app.takeoff.value)
  sheet.summary.map(line => line.words().list().join(" "))
}

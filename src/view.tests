// Scrolling, refusals, undo and the help. Each other feature has a file of tests in by_keys/.
import json
import ./by_keys/tester { Tester, down, escape, left, right, up }
import ./grid { Point }
import ./job { Job }

test "the plan scrolls to keep the cursor in sight, up to the sheet's edge" {
  var tester = Tester.new()
  expect tester.press("\x1b[1;2D".repeat(130) + "\x1b[6~".repeat(20)).contains("[]")
  expect tester.screen.app.cursor == Point { x: -500, y: 80 }
}

test "a refusal changes nothing, and is shown until the next key" {
  var tester = Tester.with_room()
  _ = tester.at(3, 1, "o")
  before = copy tester.screen.app.job.value
  expect tester.at(3, 0, "e\r").contains("O1 would have no wall behind it.")
  expect not tester.press(escape).contains("no wall")
  expect tester.screen.app.job.value == before
}

test "undo and redo go through the changes, and a new change ends redo" {
  var tester = Tester.with_room()
  expect not tester.at(3, 1, "ou").contains("O↑")
  expect tester.press("U").contains("O↑")
  expect tester.press("ulU").contains("nothing to redo")
  expect tester.press("uuuu").contains("nothing to undo") and tester.screen.app.job.value == Job {}
}

test "the help fits on a screen of 80 by 24" {
  var tester = Tester.new()
  screen = tester.press("?")
  expect help_text.lines().all(line => screen.contains(line))
}

const any_keys: List<Text> = "wdeAfbosljphrmaxgGkXctuUz[]<> 123456?n\r\t\x1b".char_list()
    .map(key => "{key}")
  + [up, down, right, left, "c\t\r", "\t\t", "{right}s", "{down}l"]
  + ["fOven\r900\r\r", "{right}f\r900\r{down}\r", "b22.5\r", "\tb18\r"]

test "no keys, on any screen, make a job that wouldn't open again or can't be undone" (
  choices: [u8; 40],
  columns: u8,
  rows: u8,
) {
  var tester = Tester.with_lamp()
  tester.session.resize((Int(columns) % 100, Int(rows) % 30))
  for choice in choices { _ = tester.press(any_keys[choice % any_keys.size]) }

  job = tester.screen.app.job.value
  job.check()
  expect json.decode<Job>(json.encode(job)) == job
  for _ in 0..100 { tester.screen.app.undo() }
  expect tester.screen.app.job.value == Job {}
}

test "a house that's far from the middle of the sheet opens in sight" {
  var job = Job {}
  job.plan.build_walls(Area { left: 200, top: -300, right: 260, bottom: -272 })
  var tester = Tester.with_job(job)
  expect tester.press("").lines().count(line => line.contains("█") or line.contains("▀")) == 15
}

test "whenever the screen offers an undo, that brings back the job as it was before the key" {
  start = each(Tester.with_room(), Tester.with_lamp())
  for key in any_keys {
    var tester = Tester { screen: start.screen, session: ui.Session.new((80, 24)) }
    for _ in 0..2 {
      before = copy tester.screen.app.job.value
      if not tester.press(key).contains("Press u") { continue }
      var undone = copy tester.screen.app
      undone.undo()
      expect undone.job.value == before
    }
  }
}

// The pages of tables, and setting up a breaker on the schedule's.
import ./tester { Tester, down, escape, right, up }
import ../grid { Point }
import ../job { CircuitNumber, Device, Job, RoomLabel }
import ../report
import ../samples { plan_of, wired }

test "each table has a page" {
  var tester = Tester.with_lamp()
  expect tester.press("2").contains("0 flags.")
  expect tester.press("3").contains("1 circuit, 100 VA in all.")
  expect tester.press("4").contains("14/3  1 run")
  expect tester.press("5").contains("1  ceiling 15.5 cu in")
  expect tester.press(escape).contains("La")
}

test "Enter on a flag finds it on the plan" {
  var tester = Tester.with_lamp()
  _ = tester.at(12, 1, "o")
  _ = tester.at(16, 1, "o")
  expect tester.at(5, 5, "2").contains("Flags (2)")
  expect tester.press("{down}\r").contains("O5 outlet")
}

test "a circuit is named and rated on the panel's page" {
  var tester = Tester.with_lamp()
  screen = tester.press("3rnLights 1\r")
  expect screen.contains("1    20   12") and screen.contains("Lights 1: Room 1")
  expect tester.press("4").contains("12/3")
  expect tester.press("uu").contains("14/3")
}

test "the ratings go up to 50 amps, and then start again" {
  var tester = Tester.with_lamp()
  expect tester.press("3rrr").contains("1    40    8")
  expect tester.press("r").contains("1    50    6")
  expect tester.press("r").contains("1    15   14")
}

test "t makes a breaker two-pole, at twice the volts, and single-pole again" {
  var tester = Tester.with_lamp()
  before = copy tester.screen.app.job.value
  screen = tester.press("3t")
  expect screen.contains("1+3    15   14") and screen.contains("100   2880")
  expect screen.contains("t two-pole") and screen.contains("u undo")
  expect tester.press("t").contains("100   1440") and tester.screen.app.job.value == before
}

test "each kind of box has its own totals, with the guesses apart" {
  var tester = Tester.with_cottage()
  _ = tester.at(16, 12, "jh")
  _ = tester.at(16, 28, "GsGs")
  _ = tester.at(58, 28, "f\r5000\r{down}\r")
  tester.expect_printed([`Panel-J19 14/2 31'0" ceiling hot, neutral`])
  expect tester.box_summary()[..8] == [
    "10 1-gang 18 cu in",
    "3 1-gang 20.3 cu in",
    "2 1-gang, none in stock",
    "1 2-gang 32 cu in?",
    "1 appliance 30.3 cu in?",
    "3 ceiling 15.5 cu in",
    "1 junction 21 cu in",
    "A box's wires include its grounds.",
  ]
}

test "an appliance doesn't push the boxes' sizes, or their ?, off the screen" {
  var tester = Tester.with_room()
  _ = tester.at(8, 1, "o")
  screen = tester.at(3, 1, "fWater heater\r4500\r{down}{down}\r5")
  expect screen.lines().any(line => line.starts_with("O1") and line.contains("1-gang 18 cu in?"))
  expect screen.lines().any(line => line.starts_with("A2") and line.contains("30.3 cu in?"))
}

// A row of exempt rooms.
fn closets(names: [Text]) -> Job {
  wall = "#".repeat(2 * names.size + 1)
  Job {
    plan: plan_of([wall, "# ".repeat(names.size) + "#", wall]),
    labels: List.filled_by(names.size, i => RoomLabel {
      at: Point { x: 2 * i + 1, y: 1 },
      name: names[i],
      is_exempt: true,
    }),
  }
}

// Each box has one more switch than the last, and so a total of its own.
fn kinds_of_box(count: Size) -> Job {
  wired(
    List.filled_by(
      count,
      i => (CircuitNumber(1), Device.switches(:north, List.filled_by(i + 1, group => group + 1))),
    ),
    [],
  )
}

test "the last of many exempt rooms can be read" {
  var tester = Tester.with_job(closets(List.filled(6, "Linen closet") + ["Kitchen"]))
  expect tester.press("2" + right.repeat(4)).contains("Kitchen")
}

test "the boxes can be read below a long list of totals" {
  var tester = Tester.with_job(kinds_of_box(20))
  expect tester.press("5").contains("S1   switch a")
}

test "the arrows bring every part of every table into sight" {
  set_time_limit(120s)
  job = each(
    closets(List.filled_by(12, i => "Closet number {i}")),
    kinds_of_box(20),
    Tester.with_lamp().screen.app.job.value,
  )
  var tester = Tester.with_job(job, each((80, 24), (40, 12)))
  takeoff = copy tester.screen.app.takeoff.value
  (key, sheet) = each(
    ("2", report.flag_sheet(job, takeoff)),
    ("3", report.panel_sheet(job, takeoff)),
    ("4", report.cable_sheet(job, takeoff)),
    ("5", report.box_sheet(job, takeoff)),
    ("6", report.limit_sheet(job.limits)),
  )

  lines = sheet.summary + sheet.rows.map(row => row.text)
  width = lines.map(line => line.size).max() else 0
  var seen = tester.press(key)
  for _ in 0..=width by 24 {
    for _ in sheet.rows { seen += tester.press(down) }
    seen += tester.press(up.repeat(sheet.rows.size) + right.repeat(3))
  }

  for line in lines {
    for at in 0..line.size by 24 { expect seen.contains(line[at..].first_bytes(24).trim()) }
  }
}

import json
import ./by_keys/tester { Tester, clear, down, escape, left, right, up }
import ./grid { Point }
import ./job { CircuitNumber, Device, Job, RoomLabel }
import ./limit_entry { volume_text }
import ./samples { dryer, plan_of, wired }

test "the plan scrolls to keep the cursor in sight, up to the sheet's edge" {
  var tester = Tester.new()
  expect tester.press("\x1b[1;2D".repeat(130) + "\x1b[6~".repeat(20)).contains("[]")
  expect tester.screen.app.cursor == Point { x: -500, y: 80 }
}

test "a refusal changes nothing, and is shown until the next key" {
  var tester = Tester.with_room()
  _ = tester.at(3, 1, "o")
  before = copy tester.screen.app.job.value
  expect tester.at(3, 0, "e\r").contains("O1 would have no wall behind it.")
  expect not tester.press(escape).contains("no wall")
  expect tester.screen.app.job.value == before
}

test "undo and redo go through the changes, and a new change ends redo" {
  var tester = Tester.with_room()
  expect not tester.at(3, 1, "ou").contains("O↑")
  expect tester.press("U").contains("O↑")
  expect tester.press("ulU").contains("nothing to redo")
  expect tester.press("uuuu").contains("nothing to undo") and tester.screen.app.job.value == Job {}
}

test "the plan describes the box or the run under the cursor" {
  var tester = Tester.with_lamp()
  screen = tester.at(7, 8)
  expect screen.contains("S2 switch a, circuit 1: 7 wires, 18.00 cu in, use 1-gang 18 cu in")
  expect screen.contains("S1-S2 14/3   S2-L3 14/2")
  expect tester.at(4, 8).contains("neutral, 2 travelers a, ground")
  expect tester.at(12, 1, "o").contains("O4 doesn't trace back to a breaker.")
}

test "the plan marks a box's count as a guess if its cables are, or if it has none" {
  var tester = Tester.with_room()
  _ = tester.at(3, 1, "o")
  expect tester.press("")
    .contains("O1 outlet, circuit 1: 0 wires?, 6.00? cu in, use 1-gang 18 cu in?")
  _ = tester.at(9, 1, "oc")
  expect tester.at(3, 1, "\r").contains("O1 outlet, circuit 1: 3 wires?, ")
}

test "each table has a page" {
  var tester = Tester.with_lamp()
  expect tester.press("2").contains("0 flags.")
  expect tester.press("3").contains("1 circuit, 100 VA in all.")
  expect tester.press("4").contains("14/3  1 run")
  expect tester.press("5").contains("1  ceiling 15.5 cu in")
  expect tester.press(escape).contains("La")
}

test "Enter on a flag finds it on the plan" {
  var tester = Tester.with_lamp()
  _ = tester.at(12, 1, "o")
  _ = tester.at(16, 1, "o")
  expect tester.at(5, 5, "2").contains("Flags (2)")
  expect tester.press("{down}\r").contains("O5 outlet")
}

test "a circuit is named and rated on the panel's page" {
  var tester = Tester.with_lamp()
  screen = tester.press("3rnLights 1\r")
  expect screen.contains("1    20   12") and screen.contains("Lights 1: Room 1")
  expect tester.press("4").contains("12/3")
  expect tester.press("uu").contains("14/3")
}

test "the ratings go up to 50 amps, and then start again" {
  var tester = Tester.with_lamp()
  expect tester.press("3rrr").contains("1    40    8")
  expect tester.press("r").contains("1    50    6")
  expect tester.press("r").contains("1    15   14")
}

test "t makes a breaker two-pole, at twice the volts, and single-pole again" {
  var tester = Tester.with_lamp()
  before = copy tester.screen.app.job.value
  screen = tester.press("3t")
  expect screen.contains("1+3    15   14") and screen.contains("100   2880")
  expect screen.contains("t two-pole") and screen.contains("u undo")
  expect tester.press("t").contains("100   1440") and tester.screen.app.job.value == before
}

test "a long name doesn't push an appliance's figures off the screen" {
  var tester = Tester.with_room()
  screen = tester.at(3, 1, "f" + "Water heater ".repeat(6) + "\r4500\r{down}\r")
  expect screen.contains("4500 VA, 240 V, circuit 1:") and screen.contains("30.3 cu in?")
}

test "an appliance doesn't push the boxes' sizes, or their ?, off the screen" {
  var tester = Tester.with_room()
  _ = tester.at(8, 1, "o")
  screen = tester.at(3, 1, "fWater heater\r4500\r{down}{down}\r5")
  expect screen.lines().any(line => line.starts_with("O1") and line.contains("1-gang 18 cu in?"))
  expect screen.lines().any(line => line.starts_with("A2") and line.contains("30.3 cu in?"))
}

test "a load is a whole number from 1 to 100,000" {
  expect ["1", "100000", "100,000"].map(text => parse_load(text)) == [1, 100_000, 100_000]
  expect parse_load(each("", "0", "-5", "100001", "1.5", "5,0", ",", "9".repeat(30))) is none
}

test "a long line under the plan keeps its star and its ?" {
  var tester = Tester.with_room()
  screen = tester.at(3, 1, "]".repeat(11) + "sGsGsGsb60\r")
  expect screen.contains("in*?")
}

test "the help fits on a screen of 80 by 24" {
  var tester = Tester.new()
  screen = tester.press("?")
  expect help_text.lines().all(line => screen.contains(line))
}

const any_keys: List<Text> = "wdeAfbosljphrmaxgGkXctuUz[]<> 123456?n\r\t\x1b".char_list()
    .map(key => "{key}")
  + [up, down, right, left, "c\t\r", "\t\t", "{right}s", "{down}l"]
  + ["fOven\r900\r\r", "{right}f\r900\r{down}\r", "b22.5\r", "\tb18\r"]

test "no keys, on any screen, make a job that wouldn't open again or can't be undone" (
  choices: [u8; 40],
  columns: u8,
  rows: u8,
) {
  var tester = Tester.with_lamp()
  tester.session.resize((Int(columns) % 100, Int(rows) % 30))
  for choice in choices { _ = tester.press(any_keys[choice % any_keys.size]) }

  job = tester.screen.app.job.value
  job.check()
  expect json.decode<Job>(json.encode(job)) == job
  for _ in 0..100 { tester.screen.app.undo() }
  expect tester.screen.app.job.value == Job {}
}

test "a house that's far from the middle of the sheet opens in sight" {
  var job = Job {}
  job.plan.build_walls(Area { left: 200, top: -300, right: 260, bottom: -272 })
  var tester = Tester.with_job(job)
  expect tester.press("").lines().count(line => line.contains("█") or line.contains("▀")) == 15
}

// A row of exempt rooms.
fn closets(names: [Text]) -> Job {
  wall = "#".repeat(2 * names.size + 1)
  Job {
    plan: plan_of([wall, "# ".repeat(names.size) + "#", wall]),
    labels: List.filled_by(names.size, i => RoomLabel {
      at: Point { x: 2 * i + 1, y: 1 },
      name: names[i],
      is_exempt: true,
    }),
  }
}

// Each box has one more switch than the last, and so a total of its own.
fn kinds_of_box(count: Size) -> Job {
  wired(
    List.filled_by(
      count,
      i => (CircuitNumber(1), Device.switches(:north, List.filled_by(i + 1, group => group + 1))),
    ),
    [],
  )
}

test "the last of many exempt rooms can be read" {
  var tester = Tester.with_job(closets(List.filled(6, "Linen closet") + ["Kitchen"]))
  expect tester.press("2" + right.repeat(4)).contains("Kitchen")
}

test "the boxes can be read below a long list of totals" {
  var tester = Tester.with_job(kinds_of_box(20))
  expect tester.press("5").contains("S1   switch a")
}

test "the arrows bring every part of every table into sight" {
  set_time_limit(120s)
  job = each(
    closets(List.filled_by(12, i => "Closet number {i}")),
    kinds_of_box(20),
    Tester.with_lamp().screen.app.job.value,
  )
  var tester = Tester.with_job(job, each((80, 24), (40, 12)))
  takeoff = copy tester.screen.app.takeoff.value
  (key, sheet) = each(
    ("2", report.flag_sheet(job, takeoff)),
    ("3", report.panel_sheet(job, takeoff)),
    ("4", report.cable_sheet(job, takeoff)),
    ("5", report.box_sheet(job, takeoff)),
    ("6", report.limit_sheet(job.limits)),
  )

  lines = sheet.summary + sheet.rows.map(row => row.text)
  width = lines.map(line => line.size).max() else 0
  var seen = tester.press(key)
  for _ in 0..=width by 24 {
    for _ in sheet.rows { seen += tester.press(down) }
    seen += tester.press(up.repeat(sheet.rows.size) + right.repeat(3))
  }

  for line in lines {
    for at in 0..line.size by 24 { expect seen.contains(line[at..].first_bytes(24).trim()) }
  }
}

test "whenever the screen offers an undo, that brings back the job as it was before the key" {
  start = each(Tester.with_room(), Tester.with_lamp())
  for key in any_keys {
    var tester = Tester { screen: start.screen, session: ui.Session.new((80, 24)) }
    for _ in 0..2 {
      before = copy tester.screen.app.job.value
      if not tester.press(key).contains("Press u") { continue }
      var undone = copy tester.screen.app
      undone.undo()
      expect undone.job.value == before
    }
  }
}

// The rows between the bar and the hints.
fn rows_under_plan(screen: Str) -> List<Text> {
  rows = screen.lines().map(line => "{line.trim_end()}")
  bar = rows.find_last_where(row => row.starts_with(" [ Circuit")) else return []
  rows[bar + 1..].filter(row => not row.starts_with("w walls"))
}

test "faults, case 7: a box's line wraps, and its size keeps its ?" {
  (columns, keys, size) = each(
    (80, "GsGsGsGs", "use 4-gang 60 cu in?"),
    (40, "GsGsGsGs", "use 4-gang 60 cu in?"),
    (60, "o", "use 1-gang 18 cu in?"),
  )
  var tester = Tester.with_cottage()
  tester.session.resize((columns, 24))
  rows = rows_under_plan(tester.at(16, 28, "]".repeat(9) + keys))
  expect rows[0].contains("19 ") and rows[1..].any(row => row.ends_with(size))
}

const sample_devices: List<Device> = [
  :outlet(:north),
  :lamp(1),
  :junction,
  :switches(:north, [1]),
  :switches(:north, [1, 2, 30, 800]),
  :switches(:north, [1, 2, 3, 4, 5, 6, 7, 8]),
  dryer,
  :appliance(:north, Appliance { name: "Water heater ".repeat(4), load: 900, supply: :volts_120 }),
]

// Each box has a run to the first, and may have the smallest size in stock as its pick.
fn hub(boxes: [(u8, Bool)], circuit: CircuitNumber, is_fed: Bool) -> Job {
  devices = boxes.map(((choice, _)) => (circuit, sample_devices[choice % sample_devices.size]))
  runs = List.filled_by(boxes.size, i => (if i == 0 { 0 } else { 1 }, i + 1))
  var job = wired(devices, runs[if is_fed { 0 } else { 1 }..])
  job.limits.panel_spaces = 999
  for index, (_, is_picked) in boxes {
    if is_picked {
      job.boxes[index].pick = stock_for(job.boxes[index].device, job.limits).min()
    }
  }

  job
}

// Every count, volume, size and cable of the job, with its marks.
fn figures_of(app: App) -> List<Text> {
  var figures = app.takeoff.cables.map(cable => cable.kind())
  for index, box in app.job.boxes {
    fill = app.takeoff.fills[index]
    wires = (fill.insulated + fill.grounds).with_noun("wire", "wires") + guess_mark(fill.is_known)
    figures.extend([wires, "{volume_needed(fill)} cu in", box_to_use(box.device, fill)])
    if box.pick is some(pick) { figures.push(volume_text(pick)) }
  }

  figures
}

type Columns = Int where 40 <= it <= 90
type Rows = Int where 3 <= it <= 12

test "from 40 columns up, no figure under the plan is cut, and a box's line is all there" (
  boxes: [(u8, Bool); 6],
  circuit: CircuitNumber,
  is_fed: Bool,
  columns: Columns,
  rows: Rows,
) {
  var tester = Tester.with_job(hub(boxes, circuit, is_fed))
  figures = figures_of(tester.screen.app)
  for x in 2..=24 by 2 {
    tester.screen.app.go_to(Point { x, y: 1 })
    tester.session.resize((200, 12))
    whole = rows_under_plan(tester.press("")).join("\n")
    tester.session.resize((columns, rows))
    shown = rows_under_plan(tester.press(""))
    for row in shown {
      text = row.trim_suffix("…").trim_end()
      expect whole.contains(text)
      for figure in figures {
        for cut in 1..figure.size {
          expect not (text.ends_with(figure[..cut]) and whole.contains(text + figure[cut..]))
        }
      }
    }

    if x % 4 == 0 and rows >= 9 {
      box_line = whole.cut_last('\n').0.words().list()
      expect shown.join(" ").words().list().join(" ").starts_with(box_line.join(" "))
    }
  }
}

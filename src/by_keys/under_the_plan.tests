// The lines under the plan, which describe what's at the cursor.
import ./tester { Tester, down }
import ../app { App }
import ../figures { box_to_use, cable_kind, volume_needed, volume_text, wire_count_with_noun }
import ../fill { stock_for }
import ../grid { Point }
import ../job { Appliance, CircuitNumber, Device, Job }
import ../samples { dryer, wired }

test "the plan describes the box or the run under the cursor" {
  var tester = Tester.with_lamp()
  screen = tester.at(7, 8)
  expect screen.contains("S2 switch a, circuit 1: 7 wires, 18.00 cu in, use 1-gang 18 cu in")
  expect screen.contains("S1-S2 14/3   S2-L3 14/2")
  expect tester.at(4, 8).contains("neutral, 2 travelers a, ground")
  expect tester.at(12, 1, "o").contains("O4 doesn't trace back to a breaker.")
}

test "the plan marks a box's count as a guess if its cables are, or if it has none" {
  var tester = Tester.with_room()
  _ = tester.at(3, 1, "o")
  expect tester.press("")
    .contains("O1 outlet, circuit 1: 0 wires?, 6.00? cu in, use 1-gang 18 cu in?")
  _ = tester.at(9, 1, "oc")
  expect tester.at(3, 1, "\r").contains("O1 outlet, circuit 1: 3 wires?, ")
}

test "a long name doesn't push an appliance's figures off the screen" {
  var tester = Tester.with_room()
  screen = tester.at(3, 1, "f" + "Water heater ".repeat(6) + "\r4500\r{down}\r")
  expect screen.contains("4500 VA, 240 V, circuit 1:") and screen.contains("30.3 cu in?")
}

test "a long line under the plan keeps its star and its ?" {
  var tester = Tester.with_room()
  screen = tester.at(3, 1, "]".repeat(11) + "sGsGsGsb60\r")
  expect screen.contains("in*?")
}

// The rows between the bar and the hints.
fn rows_under_plan(screen: Str) -> List<Text> {
  rows = screen.lines().map(line => "{line.trim_end()}")
  bar = rows.find_last_where(row => row.starts_with(" [ Circuit")) else return []
  rows[bar + 1..].filter(row => not row.starts_with("w walls"))
}

test "a box's line wraps, and its size keeps its ?" {
  (columns, keys, size) = each(
    (80, "GsGsGsGs", "use 4-gang 60 cu in?"),
    (40, "GsGsGsGs", "use 4-gang 60 cu in?"),
    (60, "o", "use 1-gang 18 cu in?"),
  )
  var tester = Tester.with_cottage()
  tester.session.resize((columns, 24))
  rows = rows_under_plan(tester.at(16, 28, "]".repeat(9) + keys))
  expect rows[0].contains("19 ") and rows[1..].any(row => row.ends_with(size))
}

const sample_devices: List<Device> = [
  :outlet(:north),
  :lamp(1),
  :junction,
  :switches(:north, [1]),
  :switches(:north, [1, 2, 30, 800]),
  :switches(:north, [1, 2, 3, 4, 5, 6, 7, 8]),
  dryer,
  :appliance(:north, Appliance { name: "Water heater ".repeat(4), load: 900, supply: :volts_120 }),
]

// Each box has a run to the first, and may have the smallest size in stock as its pick.
fn hub(boxes: [(u8, Bool)], circuit: CircuitNumber, is_fed: Bool) -> Job {
  devices = boxes.map(((choice, _)) => (circuit, sample_devices[choice % sample_devices.size]))
  runs = List.filled_by(boxes.size, i => (if i == 0 { 0 } else { 1 }, i + 1))
  var job = wired(devices, runs[if is_fed { 0 } else { 1 }..])
  job.limits.panel_spaces = 999
  for index, (_, is_picked) in boxes {
    if is_picked {
      job.boxes[index].pick = stock_for(job.boxes[index].device, job.limits).min()
    }
  }

  job
}

// Every count, volume, size and cable of the job, with its marks.
fn figures_of(app: App) -> List<Text> {
  var figures = app.takeoff.cables.map(cable => cable_kind(cable))
  for index, box in app.job.boxes {
    fill = app.takeoff.fills[index]
    wires = wire_count_with_noun(fill)
    figures.extend([wires, "{volume_needed(fill)} cu in", box_to_use(box.device, fill)])
    if box.pick is some(pick) { figures.push(volume_text(pick)) }
  }

  figures
}

type Columns = Int where 40 <= it <= 90
type Rows = Int where 3 <= it <= 12

test "from 40 columns up, no figure under the plan is cut, and a box's line is all there" (
  boxes: [(u8, Bool); 6],
  circuit: CircuitNumber,
  is_fed: Bool,
  columns: Columns,
  rows: Rows,
) {
  var tester = Tester.with_job(hub(boxes, circuit, is_fed))
  figures = figures_of(tester.screen.app)
  for x in 2..=24 by 2 {
    tester.screen.app.go_to(Point { x, y: 1 })
    tester.session.resize((200, 12))
    whole = rows_under_plan(tester.press("")).join("\n")
    tester.session.resize((columns, rows))
    shown = rows_under_plan(tester.press(""))
    for row in shown {
      text = row.trim_suffix("…").trim_end()
      expect whole.contains(text)
      for figure in figures {
        for cut in 1..figure.size {
          expect not (text.ends_with(figure[..cut]) and whole.contains(text + figure[cut..]))
        }
      }
    }

    if x % 4 == 0 and rows >= 9 {
      box_line = whole.cut_last('\n').0.words().list()
      expect shown.join(" ").words().list().join(" ").starts_with(box_line.join(" "))
    }
  }
}

import ./editing
import ./grid { Area }
import ./job { Appliance, Circuit, CircuitNumber, Device, Rating }
import ./limits { CubicInches }
import ./samples { Place, distinct_runs, dryer, freezer, heater, lamp, outlet, switch, wired }

fn point(x: Int, y: Int) -> Point { Point { x, y } }

// A hall of 10 feet by 4, with a switch at each doorway for its lamp, and an outlet on one wall.
fn hall() -> Job {
  var job = Job {
    panel: point(1, 1),
    circuits: [Circuit { number: 3, name: "Lights", rating: :amps_20 }],
  }

  job.plan.build_walls(Area { left: 0, top: 0, right: 21, bottom: 9 })
  job.plan.open_doorway(Area { left: 0, top: 4, right: 21, bottom: 8 })
  editing.name_room(edit job, point(9, 6), "Hall")
  editing.add_switch(edit job, point(1, 3), 3, 1)
  editing.add_switch(edit job, point(20, 3), 3, 1)
  editing.add_box(edit job, point(10, 4), 3, :lamp(1))
  editing.add_outlet(edit job, point(10, 1), 3)
  editing.add_home_run(edit job, point(1, 3))
  editing.add_run(edit job, point(1, 3), [], point(20, 3))
  editing.add_run(edit job, point(20, 3), [], point(10, 4))
  editing.add_run(edit job, point(10, 1), [], point(1, 3))
  job
}

// Each figure here was checked by hand.
test "the whole printout" {
  job = hall()
  (tables, some(limits)) =
    printout(job, Takeoff.of(job)).cut_text("\nLIMITS\n") else panic("the limits are missing")
  expect limits.contains(`Farthest from an outlet, along the wall          6'0"`)
  expect tables == """
    FLAGS
    4 flags.

        At x, y  What's wrong
     0'6", 1'6"  S1 needs 24.75 cu in, and no 1-gang box in stock is that large.
     5'0", 4'0"  Hall: 10'0" of wall is out of reach of an outlet.
     0'6", 1'6"  Hall: 0'3" of wall is out of reach of an outlet.
    10'0", 1'6"  Hall: 0'9" of wall is out of reach of an outlet.

    PANEL SCHEDULE
    1 circuit, 280 VA in all.
    Leg A carries 0 VA, and leg B 280 VA.

    No.  Amps  AWG  Outlets  Lamps  Switches  Load VA  Limit  Serves
      3    20   12        1      1         2      280   1920  Lights: Hall

    CABLE
    12/2  3 runs  25'8"  buy 29 ft, with 10% for waste
    12/3  1 run   19'6"  buy 22 ft, with 10% for waste

    Circuit  Run       Cable  Length  Path     Conductors besides the ground
          3  Panel-S1  12/2     4'0"  wall     hot, neutral
          3  S1-S2     12/3    19'6"  ceiling  neutral, 2 travelers a
          3  S2-L3     12/2    11'6"  ceiling  neutral, switched a
          3  O4-S1     12/2    10'2"  wall     hot, neutral

    BOXES
    1  1-gang 18 cu in
    1  1-gang 20.3 cu in
    1  1-gang, none in stock
    1  ceiling 15.5 cu in
    A box's wires include its grounds.

    Box  Holds     Wires  Grounds  Cu in  Use                    Room
    S1   switch a     10        3  24.75  1-gang, none in stock  Hall
    S2   switch a      7        2  20.25  1-gang 20.3 cu in      Hall
    L3   lamp a        3        1   9.00  ceiling 15.5 cu in     Hall
    O4   outlet        3        1  13.50  1-gang 18 cu in        Hall

    """
}

test "what can't be traced is left off the schedule, and its counts are marked as guesses" {
  job = wired([(1, :outlet(:north)), (1, :lamp(1))], [(1, 2)])
  text = printout(job, Takeoff.of(job))
  expect text.contains("O1 doesn't trace back to a breaker.")
  expect text.contains("This leaves out 2 boxes") and text.contains("14/2?") and text.contains("3?")
  expect text.contains("No room is closed")
}

test "an empty job can be printed" {
  expect printout(Job {}, Takeoff.of(Job {})).contains("No boxes.")
}

test "an exempt room is named, and a name can't hold a terminal's commands" {
  var job = hall()
  editing.name_room(edit job, point(9, 6), "Hall\x1b[2J\n")
  editing.toggle_exemption(edit job, point(9, 6))
  text = printout(job, Takeoff.of(job))
  expect text.contains("Not measured: Hall") and not text.contains("\x1b")
}

test "an exempt room's name is printed as it is in a table, without its direction marks" {
  var job = hall()
  editing.name_room(edit job, point(9, 6), "Hall\u{200f}\t2")
  editing.toggle_exemption(edit job, point(9, 6))
  expect flag_sheet(job, Takeoff.of(job)).summary[1] == "Not measured: Hall\u{fffd}2."
}

test "a breaker's row has its appliances' load, and names them" {
  unnamed = Device.appliance(:north, Appliance { name: "", load: 7, supply: :volts_120 })
  var job = wired([(1, freezer), (2, unnamed), (1, dryer)], [(0, 1), (1, 2)])
  job.circuits = [Circuit { number: 1, name: "Garage" }]
  takeoff = Takeoff.of(job)
  expect cells_of(panel_sheet(job, takeoff).rows[0])[6..]
    == ["607", "1440", "Garage: Freezer, A2; Outdoors"]
  expect box_sheet(job, takeoff).rows.map(row => cells_of(row)[6]) == [
    "Outdoors: Freezer, 600 VA, 120 V",
    "Outdoors: 7 VA, 120 V",
    "Outdoors: Dryer, 5000 VA, 240 V with neutral",
  ]
}

test "the totals of cable are by kind, with waste, in whole feet" {
  job = wired([(1, switch), (1, switch), (1, lamp)], [(0, 1), (1, 2), (2, 3)])
  expect cable_totals(Takeoff.of(job).cables, job.limits) == [
    CableTotal { kind: "14/2", runs: 2, inches: 60 + 96, feet_to_buy: 15 },
    CableTotal { kind: "14/3", runs: 1, inches: 48, feet_to_buy: 5 },
  ]
}

fn cells_of(row: Row) -> List<Text> {
  row.text.split_text("  ").map(cell => "{cell.trim()}").filter(cell => not cell.is_empty())
}

test "a pick has a star in its row and none in the totals, and doesn't settle a guess" {
  var job = wired([(1, outlet), (1, outlet), (1, outlet), (1, outlet)], [(0, 1), (1, 2)])
  job.boxes[0].pick = 18
  job.boxes[2].pick = 18
  boxes = box_sheet(job, Takeoff.of(job))
  expect boxes.rows.map(row => cells_of(row)[5])
    == ["1-gang 18 cu in*", "1-gang 18 cu in", "1-gang 18 cu in*?", "1-gang 18 cu in?"]
  expect boxes.summary[..2] == ["2  1-gang 18 cu in", "2  1-gang 18 cu in?"]
  expect boxes.summary.last() == "* marks a size that you picked."
}

test "a pick that's too small is flagged, and has no star" {
  var job = hall()
  job.boxes[1].pick = 18
  takeoff = Takeoff.of(job)
  expect printout(job, takeoff).contains("S2 needs 20.25 cu in, so your pick of 18 is too small.")
  expect box_sheet(job, takeoff) == box_sheet(hall(), Takeoff.of(hall()))
}

// A cable as it's printed, such as "O1-S2  14/3?".
data PrintedCable { ends: List<Text>, awg: Int, conductors: Int, is_guess: Bool }

fn printed_cable(row: Row) -> PrintedCable {
  [_, name, kind, ..] = cells_of(row) else panic("a short row: {row.text}")
  numbers = kind.trim_suffix("?").split('/').filter_map(number => number.to_int())
  PrintedCable {
    ends: name.split('-').map(end => "{end}"),
    awg: numbers[0],
    conductors: numbers[1],
    is_guess: kind.ends_with("?"),
  }
}

// What's in each kind of box counts as this many conductors, and these are its sizes in stock.
table Sample | device: Device                  | allowances: Int | kind: Str   | stock: List<Int> {
  an_outlet  | Device.outlet(:north)           | 3               | "1-gang"    | [1800, 2030, 2250]
  a_switch   | Device.switches(:north, [1])    | 3               | "1-gang"    | [1800, 2030, 2250]
  two_gangs  | Device.switches(:north, [1, 2]) | 5               | "2-gang"    | [3200, 3500]
  a_lamp     | Device.lamp(1)                  | 1               | "ceiling"   | [1550, 2000, 2250]
  a_junction | Device.junction                 | 1               | "junction"  | [2100, 3030, 4200]
  a_freezer  | freezer                         | 3               | "1-gang"    | [1800, 2030, 2250]
  a_heater   | heater                          | 5               | "appliance" | [3030, 4200, 6670]
  a_dryer    | dryer                           | 5               | "appliance" | [3030, 4200, 6670]
}

fn Sample.suits(self, circuit: Circuit) -> Bool {
  if self is :a_heater | :a_dryer { return circuit.is_two_pole }
  self is :a_junction or (not circuit.is_two_pole and circuit.rating.amps < 40)
}

table hundredths_for(awg: Int) -> Int {
  14   => 200
  12   => 225
  10   => 250
  8    => 300
  else => 500
}

// The claims end at the takeoff. This works each box out again from the printed cables.
test "each printed box has room for the printed cables that end at it" (
  picks: [(Bool, Sample); 7],
  ratings: [Rating; 2],
  pairs: List<(Place, Place)>,
) {
  runs = distinct_runs(pairs)
  boxes =
    picks.map(((is_first, sample)) => (CircuitNumber(if is_first { 1 } else { 2 }), sample.device))
  var job = wired(boxes, runs)
  job.circuits = List.filled_by(2, i => Circuit { number: i + 1, rating: ratings[i] })

  takeoff = Takeoff.of(job)
  cables = cable_sheet(job, takeoff).rows.map(row => printed_cable(row))
  (box_rows, flags) = (box_sheet(job, takeoff).rows, flag_sheet(job, takeoff).text())
  expect cables.size == runs.size and box_rows.size == picks.size

  for index, (_, sample) in picks {
    [name, _, wires, grounds, volume, to_use, _] = cells_of(box_rows[index]) else panic("a bad row")
    entering = cables.filter(cable => cable.ends.has(name))
    mark = if entering.is_empty() or entering.any(cable => cable.is_guess) { "?" } else { "" }
    expect wires == "{entering.sum(cable => cable.conductors + 1)}{mark}"
    expect grounds == "{entering.size}"

    gauges = entering.map(cable => cable.awg) + [14 - 2 * Int(ratings[boxes[index].0 - 1])]
    quarters = 4 * (sample.allowances + min(entering.size, 1)) + max(entering.size - 4, 0)
    needed = entering.sum(cable => cable.conductors * hundredths_for(cable.awg))
      + (quarters * hundredths_for(gauges.min() else panic("there's the circuit's"))).ceil_div(4)
    expect volume == "{needed / 100}.{(needed % 100).zero_pad(2)}{mark}"

    size = sample.stock.first_where(each => each >= needed)
    expect flags.contains("{name} needs {volume} cu in") == (size is none)
    expect to_use
      == sample.kind
        + (size.map(each => " {F64(each) / 100.0} cu in") else ", none in stock")
        + mark
  }
}

test "the boxes and cable to buy are marked as guesses until they have their home run" {
  boxes: List<(CircuitNumber, Device)> = [(1, switch), (1, switch), (1, :lamp(1))]
  circuits: List<Circuit> = [Circuit { number: 1, rating: :amps_20 }]

  mended = Job { ..wired(boxes, [(0, 1), (1, 2), (2, 3)]), circuits }
  expect printout(mended, Takeoff.of(mended)).contains("\n2  1-gang 20.3 cu in\n")

  unfed = Job { ..wired(boxes, [(1, 2), (2, 3)]), circuits }
  text = printout(unfed, Takeoff.of(unfed))
  expect text.contains("\n2  1-gang 18 cu in?\n") and text.contains("\n12/2?  2 runs")

  bare = Job { ..wired(boxes, []), circuits }
  expect printout(bare, Takeoff.of(bare)).contains("\n2  1-gang 18 cu in?\n")
}

// What may be wrong with the wiring of a branch.
type Fault = sound | no_home_run | no_runs | looped

// The runs of a branch of four boxes, of which the first has the number `first`.
fn branch_runs(first: Int, parents: [u8; 3], fault: Fault) -> List<(Int, Int)> {
  runs = List.filled_by(3, i => (first + parents[i] % (i + 1), first + i + 1))
  match fault {
    :sound => runs + [(0, first)]
    :no_home_run => runs
    :no_runs => []
    :looped => runs + [(0, first), (0, first + 3)]
  }
}

// Returns how many of each kind of box and runs of each kind of cable the totals are sure of.
fn sure_totals(job: Job, takeoff: Takeoff) -> Map<Text, Int> {
  var counts = Map<Text, Int>()
  for line in box_sheet(job, takeoff).summary.filter(each => not each.contains("?")) {
    (count, some(kind)) = line.trim().cut_text("  ") else continue
    counts[kind] = count.to_int() else panic("a bad total: {line}")
  }

  for line in cable_sheet(job, takeoff).summary.filter(each => not each.contains("?")) {
    (kind, some(rest)) = line.cut_text("  ") else continue
    counts[kind] = rest.trim().cut(' ').0.to_int() else panic("a bad total: {line}")
  }

  counts
}

test "what's printed without a ? is still right once the wiring is mended" (
  samples: [Sample; 8],
  parents: [[u8; 3]; 2],
  faults: [Fault; 2],
  rating: Rating,
) {
  circuit = Circuit { number: 1, rating, is_two_pole: each(false, true) }
  circuits: List<Circuit> = [circuit]
  boxes = samples.map(sample => (CircuitNumber(1), sample.device))

  // A box that doesn't suit the breaker is mended by taking its device out.
  mended_boxes = samples.map(sample => {
    (CircuitNumber(1), if sample.suits(circuit) { sample.device } else { Device.junction })
  })

  is_suited = samples.chunks(4).map(branch => branch.all(sample => sample.suits(circuit)))
  runs = branch_runs(1, parents[0], faults[0]) + branch_runs(5, parents[1], faults[1])
  mended_runs = branch_runs(1, parents[0], :sound) + branch_runs(5, parents[1], :sound)
  job = Job { ..wired(boxes, runs), circuits }
  mended = Job { ..wired(mended_boxes, mended_runs), circuits }
  (before, after) = (Takeoff.of(job), Takeoff.of(mended))
  expect not printout(mended, after).contains("?")

  mended_rows = box_sheet(mended, after).rows
  for index, row in box_sheet(job, before).rows {
    [_, _, wires, _, volume, to_use, _] = cells_of(row) else panic("a bad row")
    for figure in [wires, volume, to_use] {
      expect figure.ends_with("?") == (faults[index / 4] is not :sound or not is_suited[index / 4])
      expect figure.ends_with("?") or cells_of(mended_rows[index]).has(figure)
    }
  }

  mended_totals = sure_totals(mended, after)
  for kind, count in sure_totals(job, before) { expect count <= (mended_totals.get(kind) else 0) }

  for line in flag_sheet(job, before).rows.map(row => cells_of(row)[1]) {
    if line.contains("cu in") {
      expect line.contains("?") or flag_sheet(mended, after).text().contains(line)
    }
  }
}

// A drawn job whose boxes may each have any size in their stock picked.
fn with_picks(job: Job, samples: [Sample], choices: [u8]) -> Job {
  var picked = copy job
  for index, sample in samples {
    if sample.stock.get(choices[index] % 4) is some(size) {
      editing.pick_size(edit picked, job.boxes[index].at, CubicInches.units(size).text())
    }
  }

  picked
}

test "picks change only their own sizes, are never too small, and the totals agree with the rows" (
  samples: [Sample; 8],
  choices: [u8; 8],
  parents: [[u8; 3]; 2],
  faults: [Fault; 2],
  rating: Rating,
) {
  runs = branch_runs(1, parents[0], faults[0]) + branch_runs(5, parents[1], faults[1])
  var plain = wired(samples.map(sample => (CircuitNumber(1), sample.device)), runs)
  plain.circuits = [Circuit { number: 1, rating, is_two_pole: each(false, true) }]
  job = with_picks(plain, samples, choices)

  (before, after) = (Takeoff.of(plain), Takeoff.of(job))
  expect after.cables == before.cables and panel_sheet(job, after) == panel_sheet(plain, before)
  expect after.flags.filter(flag => flag is not :pick_too_small(_, _)) == before.flags

  (plain_boxes, boxes) = (box_sheet(plain, before), box_sheet(job, after))
  expect not plain_boxes.text().contains("*")
  var counts = Map<Text, Int>()
  for index, sample in samples {
    var expected = cells_of(plain_boxes.rows[index])
    if sample.stock.get(choices[index] % 4) is some(size) {
      needed = expected[4].trim_chars("?").replace(".", "").to_int() else panic("a bad volume")
      mark = if expected[4].ends_with("?") { "?" } else { "" }
      if size >= needed {
        expected[5] = "{sample.kind} {F64(size) / 100.0} cu in*{mark}"
      }

      expect flag_sheet(job, after).text().contains("{expected[0]} needs {expected[4]} cu in, so")
        == (size < needed)
    }

    expect cells_of(boxes.rows[index]) == expected
    counts.increment(expected[5].replace("*", ""))
  }

  totals = boxes.summary.filter(line => line.contains("  "))
  expect totals == counts.keys().sorted().map(kind => "{counts[kind]}  {kind}")
  expect boxes.summary.any(line => line.starts_with("*"))
    == boxes.rows.any(row => row.text.contains("*"))
}

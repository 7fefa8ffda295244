// The panel schedule, the cable totals, the box sizes and the flags, as tables for the screen and
// for printing.
import unicode { Align }
import ./cables { Cable }
import ./figures { box_to_buy, box_to_use, cable_kind, volume_needed, wire_count }
import ./grid { Point, feet_and_inches, squares_as_length }
import ./job { Job, WiringBox }
import ./limit_entry { Limit }
import ./limits { Limits }
import ./takeoff { Takeoff }
import ./wording { conductor_list, explain }

// `summary` goes above the table. `at` is where a row's subject is on the plan.
pub data Sheet { title: Text, summary: List<Text>, heading: Text, rows: List<Row> }
pub data Row { text: Text, at: Point? }

pub fn printout(job: Job, takeoff: Takeoff) -> Text {
  sheets = [
    flag_sheet(job, takeoff),
    panel_sheet(job, takeoff),
    cable_sheet(job, takeoff),
    box_sheet(job, takeoff),
    limit_sheet(job.limits),
  ]
  sheets.map(sheet => sheet.text()).join("\n")
}

pub fn Sheet.text(self) -> Text {
  var lines: List<Text> = [@title.upper_ascii()] + @summary
  if not @rows.is_empty() { lines += ["", @heading] + @rows.map(row => row.text) }
  lines.join("\n") + "\n"
}

fn sheet(
  title: Str,
  summary: [Text],
  columns: [(Str, Align)],
  rows: [(List<Text>, Point?)],
) -> Sheet {
  cells = [columns.map(((heading, _)) => "{heading}")] + rows.map(((row, _)) => row)
  lines = unicode.format_table(cells, columns.map(((_, align)) => align)).lines()
  Sheet {
    title,
    summary: copy summary,
    heading: lines[0],
    rows: List.filled_by(rows.size, index => Row { text: lines[index + 1], at: rows[index].1 }),
  }
}

fn aligned(rows: [List<Text>], alignments: [Align]) -> List<Text> {
  unicode.format_table(rows, alignments).lines().map(line => "{line}")
}

// A name that the user gave could hold a terminal's commands. A table makes its cells harmless, so
// a line outside one is made into a table of one cell, and the name reads the same in both.
fn printable(line: Str) -> Text { aligned([[line]], [])[0] }

pub fn flag_sheet(job: Job, takeoff: Takeoff) -> Sheet {
  var summary: List<Text> = ["{takeoff.flags.size.with_noun("flag", "flags")}."]
  details = takeoff.coverage.details
  if details.is_empty() { summary.push("No room is closed, so no wall was measured.") }
  exempt = details.filter(room => not room.is_measured).map(room => room.name)
  if not exempt.is_empty() {
    summary.push(printable("Not measured: {exempt.join(", ")}."))
  }

  rows = takeoff.flags.map(flag => {
    (at, sentence) = explain(flag, job, takeoff)
    place = at.map(point => "{squares_as_length(point.x)}, {squares_as_length(point.y)}")
    cells: List<Text> = [place else "", sentence]
    (cells, at)
  })

  sheet("Flags", summary, [("At x, y", :right), ("What's wrong", :left)], rows)
}

const panel_columns: List<(Str, Align)> = [
  ("No.", :right),
  ("Amps", :right),
  ("AWG", :right),
  ("Outlets", :right),
  ("Lamps", :right),
  ("Switches", :right),
  ("Load VA", :right),
  ("Limit", :right),
  ("Serves", :left),
]

// There's a row for each of the takeoff's breakers.
pub fn panel_sheet(job: Job, takeoff: Takeoff) -> Sheet {
  load = takeoff.breakers.sum(breaker => breaker.load)
  var summary: List<Text> = [
    "{takeoff.breakers.size.with_noun("circuit", "circuits")}, {load.with_commas()} VA in all.",
    "Leg A carries {takeoff.legs.a.with_commas()} VA, and leg B {takeoff.legs.b.with_commas()} VA.",
  ]
  untraced = takeoff.feeds.count(feed => feed is not :fed(_))
  if untraced > 0 {
    summary.push("This leaves out {untraced.with_noun("box", "boxes")} not on exactly one breaker.")
  }

  rows = takeoff.breakers.map(breaker => {
    circuit = breaker.circuit
    boxes = breaker.boxes.map(box => job.boxes[box])
    rooms = Set.of(boxes.map(box => takeoff.coverage.place_name(box.at))).keys().join(", ")
    serves = joined([boxes.filter_map(box => appliance_name(box)).join(", "), rooms], "; ")
    cells: List<Text> = [
      circuit.listing(),
      "{circuit.rating.amps}",
      "{circuit.rating.gauge.awg}",
      "{boxes.count(box => box.device is :outlet(_))}",
      "{boxes.count(box => box.device is :lamp(_))}",
      "{boxes.sum(box => if box.device is :switches(_, groups) { groups.size } else { 0 })}",
      "{breaker.load}",
      "{breaker.max_load}",
      joined([circuit.name, serves], ": "),
    ]

    (cells, boxes.first()?.at)
  })

  sheet("Panel schedule", summary, panel_columns, rows)
}

fn appliance_name(box: WiringBox) -> Text? {
  :appliance(_, appliance) = box.device else return none
  if appliance.name.is_empty() { box.name() } else { appliance.name }
}

fn joined(parts: [Text], separator: Str) -> Text {
  parts.filter(part => not part.is_empty()).join(separator)
}

// All the runs of one kind of cable, with the guesses apart from the rest. `feet_to_buy` includes
// waste, and is rounded up.
data CableTotal { kind: Text, runs: Size, inches: Int, feet_to_buy: Int }

fn cable_totals(cables: [Cable], limits: Limits) -> List<CableTotal> {
  in_order =
    cables.sorted_by(cable => (-cable.gauge.awg, cable.conductors.size, not cable.is_known))
  in_order.group_by(cable => cable_kind(cable)).map((kind, alike) => {
    inches = alike.sum(cable => cable.inches)
    feet_to_buy = (inches * (100 + limits.waste_percent)).ceil_div(12 * 100)
    CableTotal { kind, runs: alike.size, inches, feet_to_buy }
  })
}

const cable_columns: List<(Str, Align)> = [
  ("Circuit", :right),
  ("Run", :left),
  ("Cable", :left),
  ("Length", :right),
  ("Path", :left),
  ("Conductors besides the ground", :left),
]

pub fn cable_sheet(job: Job, takeoff: Takeoff) -> Sheet {
  total_rows: List<List<Text>> = cable_totals(takeoff.cables, job.limits).map(total => [
    total.kind,
    total.runs.with_noun("run", "runs"),
    feet_and_inches(total.inches),
    "buy {total.feet_to_buy} ft, with {job.limits.waste_percent}% for waste",
  ])

  var summary = aligned(total_rows, [:left, :left, :right])
  if takeoff.cables.is_empty() { summary.push("No runs.") }
  if takeoff.cables.any(cable => not cable.is_known) {
    summary.push("? marks a guess: a run that isn't on a sound branch counts as 2 conductors.")
  }

  rows = takeoff.cables.sorted_by(cable => cable.circuit).map(cable => {
    cells: List<Text> = [
      "{cable.circuit}",
      cable.name,
      cable_kind(cable),
      feet_and_inches(cable.inches),
      if cable.is_overhead { "ceiling" } else { "wall" },
      if cable.is_known { conductor_list(cable.conductors) } else { "" },
    ]

    (cells, some(cable.middle()))
  })

  sheet("Cable", summary, cable_columns, rows)
}

const box_columns: List<(Str, Align)> = [
  ("Box", :left),
  ("Holds", :left),
  ("Wires", :right),
  ("Grounds", :right),
  ("Cu in", :right),
  ("Use", :left),
  ("Room", :left),
]

pub fn box_sheet(job: Job, takeoff: Takeoff) -> Sheet {
  var counts = Map<Text, Int>(), rows = List<(List<Text>, Point?)>()
  for index, box in job.boxes {
    fill = takeoff.fills[index]
    counts.increment(box_to_buy(box.device, fill))

    // An appliance's details come last, so that they don't push the sizes off the screen.
    var place = takeoff.coverage.place_name(box.at)
    if box.device is :appliance(_, appliance) { place += ": {appliance.description()}" }
    cells: List<Text> = [
      box.name(),
      box.device.description(),
      wire_count(fill),
      "{fill.grounds}",
      volume_needed(fill),
      box_to_use(box.device, fill),
      place,
    ]

    rows.push((cells, box.at))
  }

  total_rows: List<List<Text>> = counts.keys().sorted().map(kind => ["{counts[kind]}", kind])
  var summary = aligned(total_rows, [:right])
  summary.push(if rows.is_empty() { "No boxes." } else { "A box's wires include its grounds." })
  if takeoff.fills.any(fill => not fill.is_known) {
    summary.push("? marks a guess: a box that isn't on a sound branch may need more room.")
  }

  if takeoff.fills.any(fill => fill.is_picked) { summary.push("* marks a size that you picked.") }

  sheet("Boxes", summary, box_columns, rows)
}

// There's a row for each Limit.
pub fn limit_sheet(limits: Limits) -> Sheet {
  var rows = List<(List<Text>, Point?)>()
  for limit in Limit.all { rows.push(([limit.title, limit.value_in(limits)], none)) }
  summary: List<Text> = ["Everything is worked out from these. Check them against your own code."]
  sheet("Limits", summary, [("Limit", :left), ("Value", :left)], rows)
}

// The lines under the plan, which describe what's at the cursor.
part of view

// So that a very long name doesn't crowd out the plan or the box's figures.
const most_description_rows = 3

data DetailRow { text: Text, style: Style = Style {} }

fn detail_rows(app: App, columns: Size) -> List<DetailRow> {
  if app.job.boxes.find_where(box => box.at == app.cursor) is some(index) {
    rows = describe_box(app.job.boxes[index], app.takeoff.fills[index], columns)
    return rows.map(text => DetailRow { text }) + [flag_or_cables(app, index, columns)]
  }

  (first, second) = describe_square(app)
  [
    DetailRow { text: shortened(first, " ", columns) },
    DetailRow { text: shortened(second, ", ", columns) },
  ]
}

// Returns two lines about what's under the cursor, where there's no box.
fn describe_square(app: App) -> (Text, Text) {
  (job, takeoff) = (app.job, app.takeoff)
  if job.panel == app.cursor {
    home_runs = job.runs.count(run => run.touches(:panel))
    return ("The panel, with {home_runs.with_noun("home run", "home runs")}", "")
  }

  if takeoff.coverage.gaps.first_where(gap => gap.faces.any(face => face.at == app.cursor))
      is some(gap) {
    return ("{feet_and_inches(gap.inches)} of wall is out of reach of an outlet", "")
  }

  cable = takeoff.cables.last_where(cable => cable.route.has(app.cursor)) else return ("", "")
  (
    "Run {cable.name}, circuit {cable.circuit}: {cable_kind(cable)}, {feet_and_inches(cable.inches)}",
    if cable.is_known { conductor_list(cable.conductors) + ", ground" } else { "" },
  )
}

// Returns the rows of a box's line. An appliance's figures start a row of their own.
fn describe_box(box: WiringBox, fill: Fill, columns: Size) -> List<Text> {
  count = "{wire_count_with_noun(fill)},"
  holds = if box.device is :appliance(_, appliance) {
    appliance.description()
  } else {
    box.device.description()
  }

  var rows = wrapped("{box.name()} {holds}, circuit {box.circuit}:", columns, most_description_rows)
  if box.device is :appliance(_, _) {
    rows.push(count)
  } else {
    add_figure(edit rows, count, columns)
  }

  add_figure(edit rows, "{volume_needed(fill)} cu in,", columns)
  add_figure(edit rows, "use {box_to_use(box.device, fill)}", columns)
  rows
}

fn flag_or_cables(app: App, index: Size, columns: Size) -> DetailRow {
  if app.takeoff.flags.first_where(flag => flag.box() == index) is some(flag) {
    sentence = explain(flag, app.job.value, app.takeoff.value).1
    return DetailRow { text: shortened(sentence, " ", columns), style: warning_style }
  }

  (end, gap) = (End.box(app.job.boxes[index].number), "   ")
  cables = app.takeoff.cables.filter(cable => cable.touches(end))
  line = cables.map(cable => "{cable.name} {cable_kind(cable)}").join(gap)
  DetailRow { text: shortened(line, gap, columns) }
}

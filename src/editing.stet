// The changes that can be made to a job. Each may leave it half changed or unsound, so make it on a
// copy, and keep that only if it passes `Job.check`.
import ./coverage { Coverage }
import ./fill { kind_of, stock_for }
import ./grid { Area, Point, Side }
import ./job {
  Appliance, BoxNumber, Circuit, CircuitNumber, Device, End, Group, Job, RoomLabel, Run, WiringBox,
  are_exempt, refuse,
}
import ./limit_entry { Limit, parse_volume }
import ./plan { Plan }
import ./rooms { Rooms }
import ./routes { routes_of }

const no_box = "There's no box here."

// Changes the walls. A room loses its exemption if it takes in floor that wasn't exempt.
pub fn redraw(edit job: Job, draw: fn(edit Plan)) {
  (earlier_plan, earlier) = (copy job.plan, Coverage.of(job))
  draw(edit job.plan)

  area = job.plan.bounds() else return
  rooms = Rooms.find(job.plan)
  var measured = Set<Size>()
  for y in area.top..=area.bottom {
    for x in area.left..=area.right {
      point = Point { x, y }
      room = rooms.at(point) else continue
      was_exempt = earlier.room_at(point)?.is_measured == false
      if earlier_plan.at(point) is :floor and not was_exempt { measured.add(room) }
    }
  }

  for edit label in job.labels {
    if rooms.at(label.at) is some(room) and measured.has(room) { label.is_exempt = false }
  }
}

// Replaces the labels of the room at this square with one label here.
pub fn name_room(edit job: Job, at: Point, name: Str) {
  labels = take_labels(edit job, at)
  job.labels.push(RoomLabel { at, name, is_exempt: are_exempt(labels) })
}

pub fn toggle_exemption(edit job: Job, at: Point) {
  var labels = take_labels(edit job, at)
  is_exempt = not are_exempt(labels)
  if labels.is_empty() { labels.push(RoomLabel { at }) }
  job.labels.extend(labels.map(label => RoomLabel { ..label, is_exempt }))
}

fn take_labels(edit job: Job, at: Point) -> List<RoomLabel> {
  rooms = Rooms.find(job.plan)
  room = rooms.at(at) else refuse("The cursor isn't in a closed room.")
  labels = job.labels.filter(label => rooms.at(label.at) == room)
  job.labels.retain(label => rooms.at(label.at) != room)
  labels
}

pub fn add_box(edit job: Job, at: Point, circuit: CircuitNumber, take device: Device) {
  if job.plan.at(at) is not :floor { refuse("A box goes on the floor square in front of a wall.") }
  highest = job.boxes.map(box => Int(box.number)).max() else 0
  number = BoxNumber.of(highest + 1) else refuse("The box numbers have run out.")
  job.boxes.push(WiringBox { number, at, circuit, device })
}

pub fn add_outlet(edit job: Job, at: Point, circuit: CircuitNumber) {
  add_box(edit job, at, circuit, :outlet(wall_beside(job, at, :north)))
}

// If there's a switch here already, the new one shares its box.
pub fn add_switch(edit job: Job, at: Point, circuit: CircuitNumber, group: Group) {
  if edit job.box_at(at) is some(box) and box.device is :switches(wall, groups) {
    refit(edit box, :switches(wall, groups + [group]))
    return
  }

  add_box(edit job, at, circuit, :switches(wall_beside(job, at, :north), [group]))
}

// If there's an appliance here already, it keeps its number, wall, circuit and runs.
pub fn set_appliance(edit job: Job, at: Point, circuit: CircuitNumber, appliance: Appliance) {
  if edit job.box_at(at) is some(box) and box.device is :appliance(wall, _) {
    refit(edit box, :appliance(wall, appliance))
    return
  }

  add_box(edit job, at, circuit, :appliance(wall_beside(job, at, :north), appliance))
}

// A pick is for one kind of box, so it goes if the new device takes another.
fn refit(edit box: WiringBox, take device: Device) {
  if kind_of(device) != kind_of(box.device) { box.pick = none }
  box.device = device
}

// Looks toward `first`, and then clockwise.
fn wall_beside(job: Job, at: Point, first: Side) -> Side {
  var side = first
  for _ in 0..4 {
    if job.plan.at(at.step(side)) is :wall { return side }
    side = side.turned_right()
  }

  refuse("That goes on a wall. Put the cursor on the floor square in front of one.")
}

// In a corner, this moves a box from one wall to the other.
pub fn turn_box(edit job: Job, at: Point) {
  wall = job.box_at(at)?.device.wall() else refuse("There's no outlet, switch or appliance here.")
  mount(edit job, at, wall.turned_right())
}

pub fn move_box(edit job: Job, from: Point, to: Point) {
  if job.panel == from {
    job.panel = to
    return
  }

  if from != to and job.box_at(to) is not none { refuse("There's a box here already.") }
  edit box = job.box_at(from) else refuse(no_box)
  box.at = to
  if box.device.wall() is some(wall) { mount(edit job, to, wall) }
}

fn mount(edit job: Job, at: Point, preferred: Side) {
  wall = wall_beside(job, at, preferred)
  edit box = job.box_at(at) else refuse(no_box)
  match edit box.device {
    :outlet(side) | :switches(side, _) | :appliance(side, _) => side = wall
    :lamp(_) | :junction => {}
  }
}

pub fn set_circuit(edit job: Job, at: Point, circuit: CircuitNumber) {
  edit box = job.box_at(at) else refuse(no_box)
  box.circuit = circuit
}

pub fn set_circuits(edit job: Job, area: Area, circuit: CircuitNumber) {
  for edit box in job.boxes {
    if area.has(box.at) { box.circuit = circuit }
  }
}

// Leaves the house, the panel and the limits, to be marked up again.
pub fn clear_wiring(edit job: Job) {
  if job.boxes.is_empty() and job.circuits.is_empty() { refuse("There's no wiring to clear.") }
  job = Job { ..job, boxes: [], runs: [], circuits: [] }
}

pub fn set_up_circuit(edit job: Job, circuit: Circuit) {
  job.circuits.retain(other => other.number != circuit.number)
  if circuit != Circuit { number: circuit.number } { job.circuits.push(circuit) }
  job.circuits.sort_by(each => each.number)
}

// An empty answer hands the choice back to the program.
pub fn pick_size(edit job: Job, at: Point, answer: Str) {
  // Nothing changes but the pick of the box on that square.
  claim identical(job, Job { ..old job, boxes: job.boxes })
  claim job.boxes.size == (old job).boxes.size and every i, box in (old job).boxes {
    job.boxes[i] == if box.at == at { WiringBox { ..box, pick: job.boxes[i].pick } } else { box }
  }

  edit box = job.box_at(at) else refuse(no_box)
  size = parse_volume(answer)
  is_in_stock = size is some(volume) and stock_for(box.device, job.limits).has(volume)
  if not is_in_stock and not answer.is_empty() {
    refuse("Enter a size in stock, or leave it blank.")
  }

  box.pick = size
}

// A size that leaves the stock takes its picks with it.
pub fn enter_limit(edit job: Job, limit: Limit, text: Str) {
  limit.enter(text, edit job.limits)
  for edit box in job.boxes {
    if box.has_unstocked_pick(job.limits) { box.pick = none }
  }
}

// In a box of several switches, this changes the last one.
pub fn set_group(edit job: Job, at: Point, group: Group) {
  edit box = job.box_at(at) else refuse(no_box)
  box.device = match box.device {
    :lamp(_) => :lamp(group)
    :switches(wall, groups) => :switches(wall, groups[..groups.size - 1] + [group])
    :outlet(_) | :junction | :appliance(_, _) => refuse("Only lamps and switches have a group.")
  }
}

fn end_at(job: Job, at: Point) -> End { job.end_at(at) else refuse(no_box) }

// This replaces any run that already joins the two.
pub fn add_run(edit job: Job, from: Point, bends: [Point], to: Point) {
  run = Run { from: end_at(job, from), to: end_at(job, to), bends: copy bends }
  job.runs.retain(other => not (other.touches(run.from) and other.touches(run.to)))
  job.runs.push(run)
}

pub fn add_home_run(edit job: Job, at: Point) {
  panel = job.panel else refuse("Place the panel first.")
  add_run(edit job, panel, [], at)
}

pub fn cut_run(edit job: Job, from: Point, to: Point) {
  (first, second) = (end_at(job, from), end_at(job, to))
  index = job.runs.find_where(run => first != second and run.touches(first) and run.touches(second))
    else refuse("No run joins those two.")
  _ = job.runs.remove(index)
}

// Removes the panel or box that's here with its runs, or else a run or a label. A box of several
// switches loses just its last one.
pub fn remove_at(edit job: Job, at: Point) {
  if job.panel == at {
    job.panel = none
    job.runs.retain(run => not run.touches(:panel))
    return
  }

  edit box = job.box_at(at) else return remove_run_or_label(edit job, at)
  if box.device is :switches(wall, groups) and groups.size > 1 {
    refit(edit box, :switches(wall, copy groups[..groups.size - 1]))
    return
  }

  end = End.box(box.number)
  job.runs.retain(run => not run.touches(end))
  job.boxes.retain(other => other.at != at)
}

fn remove_run_or_label(edit job: Job, at: Point) {
  if routes_of(job).find_last_where(route => route.has(at)) is some(newest) {
    _ = job.runs.remove(newest)
    return
  }

  index =
    job.labels.find_where(label => label.at == at) else refuse("There's nothing here to delete.")
  _ = job.labels.remove(index)
}

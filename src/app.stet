// The editor's state, and what each command does to it. This module knows nothing about the screen.
import ./editing
import ./grid { Area, Point, Side }
import ./job { Appliance, Circuit, CircuitNumber, Group, Job, Refusal, is_well_formed }
import ./limit_entry { Limit }
import ./takeoff { Takeoff }

pub table Stroke | title: Str {
  walls          | "Walls"
  doorway        | "Doorway"
  erase          | "Erase"
  circuit        | "Put in this circuit"
}

// A command that has been started at one square, and will be finished at another.
pub type Tool =
  | idle
  | stroke(Stroke, from: Point)
  | move(from: Point)
  | run(from: Point, bends: List<Point>)

// A command that acts on the square under the cursor.
pub type Command =
  | outlet
  | switch
  | lamp
  | junction
  | appliance(Appliance)
  | panel
  | home_run
  | turn
  | set_circuit
  | set_group
  | remove
  | clear_wiring
  | toggle_exemption
  | name_room(Text)

pub type App {
  pub readonly job: Frozen<Job>,
  pub readonly takeoff: Frozen<Takeoff>,
  pub readonly revision: Int = 0,  // This goes up whenever the job changes, even by an undo.
  past: List<Frozen<Job>> = [],
  undone: List<Frozen<Job>> = [],
  pub readonly cursor: Point,
  pub readonly tool: Tool = :idle,

  // What new boxes, lamps and switches join.
  pub readonly circuit: CircuitNumber = 1,
  pub readonly group: Group = 1,

  // A warning about the last key, such as why it did nothing, or else empty.
  pub notice: Text = "",
}
  claim is_well_formed(@job.value)
  // What's shown is never left over from an earlier job.
  claim identical(@takeoff.value, Takeoff.of(@job.value))
  // No change to the job goes unnoticed by the code that saves it.
  claim every method {
    @revision > old @revision or (@revision == old @revision and identical(@job, old @job))
  }
  claim every job in @past { is_well_formed(job.value) }
  claim every job in @undone { is_well_formed(job.value) }

pub fn App.new(take job: Job) -> App {
  proved require is_well_formed(job)

  cursor = job.plan.bounds().map(area => Point { x: area.left, y: area.top })
  App {
    cursor: cursor else Point { x: 0, y: 0 },
    takeoff: Frozen.of(Takeoff.of(job)),
    job: Frozen.of(job),
  }
}

// Returns the job that this one replaces.
fn App.show_job(edit self, take job: Frozen<Job>) -> Frozen<Job> {
  proved require is_well_formed(job.value)

  @takeoff = Frozen.of(Takeoff.of(job.value))
  @revision += 1
  replace(edit @job, job)
}

// Returns the job as a change would leave it, or none if that's refused, and the notice says why.
fn App.try_out(edit self, apply: fn(edit Job) fails Refusal) -> Job? {
  claim if result is some(job) { is_well_formed(job) }

  var draft = copy @job.value
  {
    apply(edit draft)
    draft.check()
  } catch refusal {
    @notice = refusal.message
    return none
  }

  draft
}

// Every change to the job comes through here. Returns false if it's refused, and then nothing
// changes but the notice.
fn App.change(edit self, apply: fn(edit Job) fails Refusal) -> Bool {
  draft = @try_out(apply) else return false
  if draft != @job.value {
    previous = @show_job(Frozen.of(draft))
    @past.push(previous)
    @undone.clear()
  }

  true
}

pub fn App.undo(edit self) {
  earlier = @past.pop() else return @refuse("There's nothing to undo.")
  later = @show_job(earlier)
  @undone.push(later)
}

pub fn App.redo(edit self) {
  later = @undone.pop() else return @refuse("There's nothing to redo.")
  earlier = @show_job(later)
  @past.push(earlier)
}

fn App.refuse(edit self, reason: Str) { @notice = reason }

pub fn App.move_cursor(edit self, side: Side, squares: Int) {
  target = @cursor.step(side, squares)
  if target.is_on_sheet() { @cursor = target }
}

pub fn App.go_to(edit self, point: Point) { @cursor = point }

// Goes to the next box in the order that they were placed, or with -1, to the one before.
pub fn App.visit_box(edit self, step: Int) {
  var stops = @job.boxes.map(box => box.at)
  if @job.panel is some(panel) { stops.insert(0, panel) }
  if stops.is_empty() { return @refuse("There are no boxes yet.") }
  @cursor = match stops.find(@cursor) {
    some(index) => stops[(index + step).floor_mod(stops.size)]
    none => stops.min_by(stop => stop.squares_to(@cursor)) else panic("there's a stop")
  }
}

pub fn App.step_circuit(edit self, step: Int) {
  if CircuitNumber.of(@circuit + step) is some(circuit) { @circuit = circuit }
}

pub fn App.step_group(edit self, step: Int) {
  if Group.of(@group + step) is some(group) { @group = group }
}

// Changes to the first group that no lamp or switch is in.
pub fn App.start_group(edit self) {
  used = Set.of(@job.boxes.flat_map(box => box.device.groups()))
  @group = 1
  while used.has(@group) { @group += 1 }
}

pub fn App.perform(edit self, command: Command) {
  (at, circuit, group) = (@cursor, @circuit, @group)
  is_done = @change((edit job) => match command {
    :outlet => editing.add_outlet(edit job, at, circuit)
    :switch => editing.add_switch(edit job, at, circuit, group)
    :lamp => editing.add_box(edit job, at, circuit, :lamp(group))
    :junction => editing.add_box(edit job, at, circuit, :junction)
    :appliance(appliance) => editing.set_appliance(edit job, at, circuit, appliance)
    :panel => job.panel = at
    :home_run => editing.add_home_run(edit job, at)
    :turn => editing.turn_box(edit job, at)
    :set_circuit => editing.set_circuit(edit job, at, circuit)
    :set_group => editing.set_group(edit job, at, group)
    :remove => editing.remove_at(edit job, at)
    :clear_wiring => editing.clear_wiring(edit job)
    :toggle_exemption => editing.toggle_exemption(edit job, at)
    :name_room(name) => editing.name_room(edit job, at, name)
  })

  if is_done and command is :clear_wiring {
    @notice = "All the wiring is cleared. Press u to bring it back."
  }
}

// Returns false, with a notice, if no appliance can go under the cursor. That doesn't depend on its
// name, load or supply, so trying out a stand-in gives the real refusal before those are asked for.
pub fn App.check_place_for_appliance(edit self) -> Bool {
  (at, circuit) = (@cursor, @circuit)
  stand_in = Appliance { name: "", load: 1, supply: :volts_120 }
  @try_out((edit job) => editing.set_appliance(edit job, at, circuit, stand_in)) is not none
}

pub fn App.set_up_circuit(edit self, circuit: Circuit) {
  _ = @change((edit job) => editing.set_up_circuit(edit job, circuit))
}

// Returns false if the text is refused.
pub fn App.enter_limit(edit self, limit: Limit, text: Str) -> Bool {
  @change((edit job) => editing.enter_limit(edit job, limit, text))
}

// Returns false if the answer is refused.
pub fn App.pick_size(edit self, answer: Str) -> Bool {
  at = @cursor
  @change((edit job) => editing.pick_size(edit job, at, answer))
}

pub fn App.start_stroke(edit self, stroke: Stroke) { @tool = :stroke(stroke, @cursor) }

pub fn App.start_move(edit self) {
  if @job.end_at(@cursor) is none { return @refuse("There's no box here.") }
  @tool = :move(@cursor)
}

pub fn App.start_run(edit self) {
  if @job.end_at(@cursor) is none { return @refuse("A run starts at a box or the panel.") }
  @tool = :run(@cursor, [])
}

pub fn App.add_bend(edit self) {
  if edit @tool is :run(_, bends) { bends.push(@cursor) }
}

// Removes the run that the tool in hand would replace.
pub fn App.cut_run(edit self) {
  :run(from, _) = @tool else return
  to = @cursor
  if @change((edit job) => editing.cut_run(edit job, from, to)) { @tool = :idle }
}

pub fn App.cancel_tool(edit self) { @tool = :idle }

// If the change is refused, the tool stays in hand, to be finished somewhere else.
pub fn App.finish_tool(edit self) {
  (tool, at, circuit) = (@tool, @cursor, @circuit)
  is_done = @change((edit job) => match tool {
    :idle => {}
    :stroke(:walls, from) =>
      editing.redraw(edit job, (edit plan) => plan.build_walls(Area.between(from, at)))
    :stroke(:doorway, from) => job.plan.open_doorway(Area.between(from, at))
    :stroke(:erase, from) =>
      editing.redraw(edit job, (edit plan) => plan.erase(Area.between(from, at)))
    :stroke(:circuit, from) => editing.set_circuits(edit job, Area.between(from, at), circuit)
    :move(from) => editing.move_box(edit job, from, at)
    :run(from, bends) => editing.add_run(edit job, from, bends, at)
  })

  if is_done { @tool = :idle }
}

// One house with its markup. This is all that the user enters, and the rest is worked out from it.
import json { Json }
import ./fill { stock_for }
import ./grid { Point, Side }
import ./limits { Gauge, Limits, Volume }
import ./plan { Plan }

pub type BoxNumber = Int where 1 <= it <= 1_000_000_000
pub type CircuitNumber = Int where 1 <= it <= 999

// A set of lamps and the switches that control them. It's shown as a letter, as on a drawing.
pub type Group = Int where 1 <= it <= 1_000_000_000

// A box can hold several switches side by side, each for another group of lamps.
pub type Gangs = List<Group> where not it.is_empty(), "a switch box needs a switch"

pub type Load = Int where 1 <= it <= 100_000  // In volt-amps.

pub table Supply         | title: Str           | is_240: Bool | has_neutral: Bool {
  volts_120              | "120 V"              | false        | true
  volts_240              | "240 V"              | true         | false
  volts_240_with_neutral | "240 V with neutral" | true         | true
}

pub data Appliance { name: Text, load: Load, supply: Supply }

// A Side is the wall that the box is mounted on, as seen from the square in front of it.
pub type Device =
  | outlet(wall: Side)
  | switches(wall: Side, groups: Gangs)
  | lamp(Group)
  | junction
  | appliance(wall: Side, Appliance)

pub data WiringBox {
  number: BoxNumber,
  at: Point,
  circuit: CircuitNumber,
  device: Device,
  pick: Volume? = none,  // The size that the user picked. If it's none, the program chooses.
}

pub table Rating | amps: Int | gauge: Gauge {
  amps_15        | 15        | :awg_14
  amps_20        | 20        | :awg_12
  amps_30        | 30        | :awg_10
  amps_40        | 40        | :awg_8
  amps_50        | 50        | :awg_6
}

pub fn Rating.next(self) -> Rating { Rating.all[(Int(self) + 1) % Rating.all.size] }

// A circuit has the number of its breaker.
pub data Circuit {
  number: CircuitNumber,
  name: Text = "",
  rating: Rating = :amps_15,
  is_two_pole: Bool = false,
}

// A breaker's first space in the panel is its number. The one below that is two higher.
pub fn Circuit.last_space(self) -> Int {
  if @is_two_pole { @number + 2 } else { @number }
}

// As the schedule lists it, such as 4 or 5+7.
pub fn Circuit.listing(self) -> Text {
  if @is_two_pole { "{@number}+{@last_space()}" } else { "{@number}" }
}

pub type End = panel | box(BoxNumber)

// One cable. A run with an end at the panel is a home run, and lands on the breaker of the circuit
// that its box is in.
pub data Run { from: End, to: End, bends: List<Point> = [] }

// Names the room that it's in. An exempt room, such as a closet, needs no outlets.
pub data RoomLabel { at: Point, name: Text = "", is_exempt: Bool = false }

pub data Job {
  plan: Plan = Plan.new(),
  labels: List<RoomLabel> = [],
  panel: Point? = none,
  boxes: List<WiringBox> = [],
  runs: List<Run> = [],
  circuits: List<Circuit> = [],  // Only those that the user has set up.
  limits: Limits = Limits {},
}

pub Job is Json { is_saved = true }

// Why a change wasn't made, as a sentence for the user.
pub data Refusal { message: Text }

// A room has several labels once the wall between them is erased, and is then exempt only if they
// all say so.
pub fn are_exempt(labels: [RoomLabel]) -> Bool {
  not labels.is_empty() and labels.all(label => label.is_exempt)
}

// After z come aa, ab and so on.
pub fn group_letter(group: Group) -> Text {
  last = Char(u8('a' + (group - 1) % 26))
  if group <= 26 { "{last}" } else { "{group_letter((group - 1) / 26)}{last}" }
}

pub table Device.letter(self) -> Char {
  :outlet(_)       => 'O'
  :switches(_, _)  => 'S'
  :lamp(_)         => 'L'
  :junction        => 'J'
  :appliance(_, _) => 'A'
}

pub fn Device.wall(self) -> Side? {
  match self {
    :outlet(wall) | :switches(wall, _) | :appliance(wall, _) => wall
    :lamp(_) | :junction => none
  }
}

pub fn Device.groups(self) -> List<Group> {
  match self {
    :switches(_, groups) => groups
    :lamp(group) => [group]
    :outlet(_) | :junction | :appliance(_, _) => []
  }
}

pub fn Device.description(self) -> Text {
  letters = @groups().map(group => group_letter(group)).join(", ")
  match self {
    :outlet(_) => "outlet"
    :switches(_, groups) => if groups.size == 1 { "switch {letters}" } else { "switches {letters}" }
    :lamp(_) => "lamp {letters}"
    :junction => "junction"
    :appliance(_, _) => "appliance"
  }
}

pub fn Appliance.description(self) -> Text {
  figures = "{@load} VA, {@supply.title}"
  if @name.is_empty() { figures } else { "{@name}, {figures}" }
}

pub fn WiringBox.name(self) -> Text { "{@device.letter()}{@number}" }

pub fn WiringBox.has_unstocked_pick(self, limits: Limits) -> Bool {
  @pick is some(pick) and not stock_for(@device, limits).has(pick)
}

pub fn Job.box_at(self, point: Point) -> edit WiringBox? {
  @boxes.first_where(box => box.at == point)
}

pub fn Job.circuit(self, number: CircuitNumber) -> Circuit {
  claim result.number == number and result.is_two_pole == has_two_poles(self, number)
  claim result.rating.gauge == gauge_for(self, number)

  @circuits.first_where(circuit => circuit.number == number) else Circuit { number }
}

// The gauge of wire that a circuit's breaker calls for. A breaker is 15 amps until it's rated.
pub spec fn gauge_for(job: Job, number: CircuitNumber) -> Gauge {
  circuit = job.circuits.first_where(each => each.number == number) else return :awg_14
  match circuit.rating {
    :amps_15 => :awg_14
    :amps_20 => :awg_12
    :amps_30 => :awg_10
    :amps_40 => :awg_8
    :amps_50 => :awg_6
  }
}

pub spec fn has_two_poles(job: Job, number: CircuitNumber) -> Bool {
  job.circuits.first_where(each => each.number == number) is some(circuit) and circuit.is_two_pole
}

pub fn Job.end_at(self, point: Point) -> End? {
  if @panel == point { :panel } else { :box(try @box_at(point)?.number) }
}

// Returns the square of everything that a run can end at.
pub fn Job.places(self) -> Map<End, Point> {
  claim every end, _ in result { is_a_place(self, end) }

  var places = Map.of(@boxes, box => (End.box(box.number), box.at))
  if @panel is some(panel) { places[:panel] = panel }
  places
}

// Returns each box's position in `boxes`.
pub fn Job.box_indexes(self) -> Map<End, Size> {
  claim are_box_indexes(self, result)

  var indexes = Map<End, Size>()
  for index, box in @boxes { indexes[:box(box.number)] = index }
  indexes
}

pub spec fn are_box_indexes(job: Job, indexes: Map<End, Size>) -> Bool {
  (every end, box in indexes { box < job.boxes.size and end == end_of(job, box) })
    and every box in 0..job.boxes.size { indexes.has(end_of(job, box)) }
}

// Returns the positions in `runs` of those that end at each place.
pub fn Job.runs_by_end(self) -> Map<End, List<Size>> {
  claim are_runs_by_end(@runs, result)

  var runs_at = Map<End, List<Size>>()
  for index, run in @runs {
    invariant are_runs_by_end(@runs[..index], runs_at)

    runs_at.get_or_insert(run.from, []).push(index)
    runs_at.get_or_insert(run.to, []).push(index)
  }

  runs_at
}

pub spec fn are_runs_by_end(runs: [Run], runs_at: Map<End, List<Size>>) -> Bool {
  every end: End, run: Size {
    (runs_at.get(end) is some(listed) and listed.has(run))
      == (run < runs.size and (runs[run].from == end or runs[run].to == end))
  }
}

pub fn Run.other_end(self, end: End) -> End {
  if @from == end { @to } else { @from }
}

pub fn Run.touches(self, end: End) -> Bool { @from == end or @to == end }

// No two boxes have one number, no box has two switches for the same lamps, and no run ends at a
// box or a panel that isn't there. This is the part of `Job.check` that the proofs rely on.
pub spec fn is_well_formed(job: Job) -> Bool {
  (every j in 0..job.boxes.size {
    every i in 0..j { job.boxes[i].number != job.boxes[j].number }
  })
    and (every box in job.boxes { has_distinct_gangs(box.device) })
    and every run in job.runs { is_a_place(job, run.from) and is_a_place(job, run.to) }
}

spec fn is_a_place(job: Job, end: End) -> Bool {
  (end is :panel and job.panel is not none) or any i in 0..job.boxes.size { end == end_of(job, i) }
}

// The box at this position in the job's list, as the end of a run.
pub spec fn end_of(job: Job, box: Int) -> End {
  if 0 <= box < job.boxes.size { :box(job.boxes[box].number) } else { :panel }
}

pub spec fn has_distinct_gangs(device: Device) -> Bool {
  if device is :switches(_, groups) { groups.all_distinct(group => group) } else { true }
}

// Fails unless the job could be built as it's drawn. Each edit and each file has to pass this, so
// other code relies on it. Unfinished or mistaken wiring does pass, and is flagged instead.
pub fn Job.check(self) {
  claim if succeeds { is_well_formed(self) }

  if not @labels.all(label => label.at.is_on_sheet()) { refuse("A label would be off the sheet.") }
  if Set.of(@circuits.map(circuit => circuit.number)).size < @circuits.size {
    refuse("Two circuits have the same number.")
  }

  var numbers = Set<BoxNumber>(), taken = Set<Point>()
  if @panel is some(panel) {
    @check_square("The panel", panel)
    taken.add(panel)
  }

  for at, box in @boxes {
    invariant every done in @boxes[..at] {
      numbers.has(done.number) and has_distinct_gangs(done.device)
    }

    invariant every j in 0..at {
      every i in 0..j { @boxes[i].number != @boxes[j].number }
    }

    name = box.name()
    if numbers.has(box.number) { refuse("Two boxes have the number {box.number}.") }
    if taken.has(box.at) { refuse("That would put two boxes on one square.") }
    numbers.add(box.number)
    taken.add(box.at)

    @check_square(name, box.at)
    if box.device.wall() is some(side) and @plan.at(box.at.step(side)) is not :wall {
      refuse("{name} would have no wall behind it.")
    }

    groups = box.device.groups()
    if Set.of(groups).size < groups.size {
      refuse("{name} would have two switches for the same lamps.")
    }

    if box.has_unstocked_pick(@limits) { refuse("That size isn't in stock for {name}.") }
  }

  @check_runs()
}

fn Job.check_runs(self) {
  claim if succeeds {
    every run in @runs { is_a_place(self, run.from) and is_a_place(self, run.to) }
  }

  places = @places()
  var joined = Set<(End, End)>()
  for run in @runs {
    if not places.has(run.from) or not places.has(run.to) { refuse("A run would end at nothing.") }
    if run.from == run.to { refuse("A run has to end at another box.") }
    if not run.bends.all(bend => bend.is_on_sheet()) { refuse("A run would leave the sheet.") }
    if joined.has((run.from, run.to)) { refuse("Two runs would join the same two boxes.") }
    joined.extend([(run.from, run.to), (run.to, run.from)])
  }
}

fn Job.check_square(self, name: Str, point: Point) {
  if not point.is_on_sheet() { refuse("{name} would be off the sheet.") }
  if @plan.at(point) is not :floor { refuse("{name} would be inside a wall or a doorway.") }
}

pub fn refuse(message: Str) -> never { fail Refusal { message } }

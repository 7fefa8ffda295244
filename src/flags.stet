// Finds what's wrong with a job, from the figures that have been worked out for it.
import ./branches { Branch, are_branches_of }
import ./cables { Cable }
import ./coverage { Coverage }
import ./fill { Fill }
import ./grid { Point }
import ./job { CircuitNumber, Group, Job, RoomLabel }
import ./limits { Volume }
import ./rooms { Rooms, room_of }
import ./schedule { Breaker, is_schedule_of, takes_space }
import ./suiting { is_suited, suits }
import ./tracing { Feed }
import ./walls { is_floor }
import ./working { has_member, is_in_group, is_split }

// A box, a run, a label or a gap is a position in its list, and a row is one in the schedule.
pub type Flag =
  | feed(box: Size)  // It isn't fed by its own circuit's breaker, and by that alone.
  | unsuited(box: Size, breaker: CircuitNumber)
  | shared_breaker(box: Size, breaker: CircuitNumber)  // It's an appliance, and isn't alone.
  | wiring_loop(run: Size)
  | no_switch(box: Size, Group)
  | no_lamp(box: Size, Group)
  | split_group(box: Size, Group)
  | overfull(box: Size)
  | pick_too_small(box: Size, pick: Volume)
  | too_many_conductors(run: Size)
  | overloaded(row: Size)
  | no_space(row: Size)
  | shared_space(CircuitNumber, CircuitNumber)  // The space has the second circuit's number.
  | loose_end(Point)
  | open_room(label: Size)
  | gap(Size)

pub fn Flag.box(self) -> Size? {
  match self {
    :feed(box) | :unsuited(box, _) | :shared_breaker(box, _) | :overfull(box) => box
    :no_switch(box, _) | :no_lamp(box, _) | :split_group(box, _) => box
    :pick_too_small(box, _) => box
    :wiring_loop(_) | :too_many_conductors(_) | :overloaded(_) | :no_space(_) => none
    :shared_space(_, _) | :loose_end(_) | :open_room(_) | :gap(_) => none
  }
}

// The flags are in the order that the user sees them.
pub fn all_flags(
  job: Job,
  coverage: Coverage,
  feeds: [Feed],
  branches: [Branch],
  cables: [Cable],
  fills: [Fill],
  breakers: [Breaker],
) -> List<Flag> {
  proved require feeds.size == job.boxes.size,
    fills.size == job.boxes.size,
    are_branches_of(job, branches),
    is_schedule_of(job, breakers)
  claim every i in 0..feeds.size {
    every breaker: CircuitNumber {
      result.has(:unsuited(i, breaker)) == is_wired_to_unsuited(job, feeds, i, breaker)
    }
  }

  claim flags_shared_spaces(job, result) and flags_missing_spaces(job, breakers, result)
  claim every i in 0..feeds.size {
    result.has(:feed(i)) == (feeds[i] != :fed(job.boxes[i].circuit))
  }

  claim every i in 0..fills.size { result.has(:overfull(i)) == (fills[i].size is none) }
  claim flags_unused_picks(job, fills, result)
  claim every gap in 0..coverage.gaps.size { result.has(:gap(gap)) }
  claim every i in 0..job.labels.size {
    result.has(:open_room(i)) == is_left_outdoors(job.labels[i], job, coverage.rooms)
  }

  claim every branch in branches { branch.closing_run is none or has_loop_flag(result) }
  claim every group: Group {
    if is_split(job, branches, group) { has_split_flag(result, group) }
  }

  joined([
    feed_flags(job, feeds),
    unsuited_flags(job, feeds),
    shared_breaker_flags(job, breakers),
    loop_flags(branches),
    group_flags(job, branches),
    overfull_flags(fills),
    conductor_flags(job, cables),
    breaker_flags(job, breakers),
    pick_flags(job, fills),
    shared_space_flags(breakers),
    open_room_flags(job, coverage.rooms),
    wall_flags(job, coverage),
  ])
}

fn joined(kinds: [List<Flag>]) -> List<Flag> {
  claim every kind in kinds {
    every flag in kind { result.has(flag) }
  }

  claim every flag in result {
    any kind in kinds { kind.has(flag) }
  }

  var flags = List<Flag>()
  for kind in kinds { flags.extend(kind) }
  flags
}

fn feed_flags(job: Job, feeds: [Feed]) -> List<Flag> {
  require feeds.size == job.boxes.size
  claim every flag in result { flag is :feed(_) }
  claim every i in 0..feeds.size {
    result.has(:feed(i)) == (feeds[i] != :fed(job.boxes[i].circuit))
  }

  var flags = List<Flag>()
  for index, box in job.boxes {
    if feeds[index] != :fed(box.circuit) { flags.push(:feed(index)) }
  }

  flags
}

fn unsuited_flags(job: Job, feeds: [Feed]) -> List<Flag> {
  require feeds.size == job.boxes.size
  claim every flag in result { flag is :unsuited(_, _) }
  claim every i in 0..feeds.size {
    every breaker: CircuitNumber {
      result.has(:unsuited(i, breaker)) == is_wired_to_unsuited(job, feeds, i, breaker)
    }
  }

  var flags = List<Flag>()
  for index, box in job.boxes {
    if feeds[index] is :fed(breaker) and not suits(box.device, job.circuit(breaker)) {
      flags.push(:unsuited(index, breaker))
    }
  }

  flags
}

fn shared_breaker_flags(job: Job, breakers: [Breaker]) -> List<Flag> {
  claim every flag in result { flag is :shared_breaker(_, _) }

  var flags = List<Flag>()
  for breaker in breakers {
    devices = breaker.boxes.filter(box => job.boxes[box].device is not :junction)
    for box in devices {
      if devices.size > 1 and job.boxes[box].device is :appliance(_, _) {
        flags.push(:shared_breaker(box, breaker.circuit.number))
      }
    }
  }

  flags
}

fn loop_flags(branches: [Branch]) -> List<Flag> {
  claim every flag in result { flag is :wiring_loop(_) }
  claim has_loop_flag(result) == any branch in branches { branch.closing_run is not none }

  branches.filter_map(branch => branch.closing_run.map(run => Flag.wiring_loop(run)))
}

// A group works only if it has a lamp and a switch, and they're all on one branch.
fn group_flags(job: Job, branches: [Branch]) -> List<Flag> {
  proved require are_branches_of(job, branches)
  claim every flag in result {
    flag is :no_lamp(_, _) | :no_switch(_, _) | :split_group(_, _)
  }

  claim every group: Group {
    if is_split(job, branches, group) { has_split_flag(result, group) }
  }

  (branch_of, members) = (branch_by_box(job, branches), boxes_by_group(job))
  var flags = List<Flag>()
  for group, boxes in members {
    invariant every flag in flags {
      flag is :no_lamp(_, _) | :no_switch(_, _) | :split_group(_, _)
    }

    invariant every done, _ in members {
      if not _rest.has(done) and is_split(job, branches, done) { has_split_flag(flags, done) }
    }

    lamp_count = boxes.count(box => job.boxes[box].device is :lamp(_))
    if lamp_count == 0 { flags.push(:no_lamp(boxes[0], group)) }
    if lamp_count == boxes.size { flags.push(:no_switch(boxes[0], group)) }

    // A box that's on no branch has a flag already.
    wired = boxes.filter(box => branch_of.has(box))
    prove every i in 0..branches.size {
      if has_member(job, branches[i], group) {
        any box in wired { branch_of.get(box) == i }
      }
    }

    if wired.first_where(box => branch_of[box] != branch_of[wired[0]]) is some(stray) {
      flags.push(:split_group(stray, group))
    }
  }

  flags
}

// Returns the position in `branches` of each box that's on one.
fn branch_by_box(job: Job, branches: [Branch]) -> Map<Size, Size> {
  proved require are_branches_of(job, branches)
  claim every index, branch in branches {
    every stop in branch.stops { result.get(stop.box) == index }
  }

  var branch_of = Map<Size, Size>()
  for index, branch in branches {
    for at, stop in branch.stops {
      invariant every done in 0..index {
        every each in branches[done].stops { branch_of.get(each.box) == done }
      }

      invariant every done in branch.stops[..at] { branch_of.get(done.box) == index }

      branch_of[stop.box] = index
    }
  }

  branch_of
}

// Returns each group's lamps and switch boxes.
fn boxes_by_group(job: Job) -> Map<Group, List<Size>> {
  claim lists_members(job, result, job.boxes.size)

  var members = Map<Group, List<Size>>()
  for index, box in job.boxes {
    invariant lists_members(job, members, index)

    groups = box.device.groups()
    for at, group in groups {
      invariant lists_members(job, members, index)
      invariant every done in groups[..at] { members.get(done) is some(boxes) and boxes.has(index) }

      members.get_or_insert(group, []).push(index)
    }
  }

  members
}

fn overfull_flags(fills: [Fill]) -> List<Flag> {
  claim every flag in result { flag is :overfull(_) }
  claim every i in 0..fills.size { result.has(:overfull(i)) == (fills[i].size is none) }

  var flags = List<Flag>()
  for index, fill in fills {
    if fill.size is none { flags.push(:overfull(index)) }
  }

  flags
}

fn conductor_flags(job: Job, cables: [Cable]) -> List<Flag> {
  claim every flag in result { flag is :too_many_conductors(_) }

  var flags = List<Flag>()
  for index, cable in cables {
    if cable.conductors.size > job.limits.most_conductors {
      flags.push(:too_many_conductors(index))
    }
  }

  flags
}

// These two kinds share a loop so that a breaker's flags are listed together.
fn breaker_flags(job: Job, breakers: [Breaker]) -> List<Flag> {
  claim every flag in result { flag is :overloaded(_) | :no_space(_) }
  claim every i in 0..breakers.size {
    result.has(:no_space(i)) == (breakers[i].circuit.last_space() > job.limits.panel_spaces)
  }

  var flags = List<Flag>()
  for row, breaker in breakers {
    if breaker.load > breaker.max_load { flags.push(:overloaded(row)) }
    if breaker.circuit.last_space() > job.limits.panel_spaces { flags.push(:no_space(row)) }
  }

  flags
}

fn pick_flags(job: Job, fills: [Fill]) -> List<Flag> {
  require fills.size == job.boxes.size
  claim every flag in result { flag is :pick_too_small(_, _) }
  claim flags_unused_picks(job, fills, result)

  var flags = List<Flag>()
  for index, box in job.boxes {
    invariant every i: Size, pick: Volume {
      flags.has(:pick_too_small(i, pick))
        == (i < index and job.boxes[i].pick == pick and fills[i].size != pick)
    }

    if box.pick is some(pick) and fills[index].size != pick {
      flags.push(:pick_too_small(index, pick))
    }
  }

  flags
}

fn shared_space_flags(breakers: [Breaker]) -> List<Flag> {
  claim every flag in result { flag is :shared_space(_, _) }
  claim every first in breakers {
    every second in breakers {
      if first.circuit.is_two_pole and second.circuit.number == first.circuit.number + 2 {
        result.has(:shared_space(first.circuit.number, second.circuit.number))
      }
    }
  }

  breakers.filter_map(breaker => {
    circuit = breaker.circuit
    if not circuit.is_two_pole { return none }
    other = try breakers.first_where(each => each.circuit.number == circuit.last_space())
    Flag.shared_space(circuit.number, other.circuit.number)
  })
}

// A label is only ever put in a closed room, so one that's outdoors has lost a piece of its wall.
fn open_room_flags(job: Job, rooms: Rooms) -> List<Flag> {
  claim every flag in result { flag is :open_room(_) }
  claim every i in 0..job.labels.size {
    result.has(:open_room(i)) == is_left_outdoors(job.labels[i], job, rooms)
  }

  var flags = List<Flag>()
  for index, label in job.labels {
    if not label.is_exempt and rooms.is_outdoors(job.plan, label.at) {
      flags.push(:open_room(index))
    }
  }

  flags
}

fn wall_flags(job: Job, coverage: Coverage) -> List<Flag> {
  claim every flag in result { flag is :loose_end(_) | :gap(_) }
  claim every gap in 0..coverage.gaps.size { result.has(:gap(gap)) }

  coverage.rooms.loose_ends(job.plan).map(point => Flag.loose_end(point))
    + List.filled_by(coverage.gaps.size, gap => Flag.gap(gap))
}

// The rest of this file is what the claims mean.

pub spec fn is_left_outdoors(label: RoomLabel, job: Job, rooms: Rooms) -> Bool {
  not label.is_exempt
    and is_floor(job.plan, label.at.x, label.at.y)
    and room_of(rooms, label.at.x, label.at.y) is none
}

pub spec fn has_loop_flag(flags: [Flag]) -> Bool {
  any flag in flags { flag is :wiring_loop(_) }
}

pub spec fn has_unsuited_flag(flags: [Flag], breaker: CircuitNumber) -> Bool {
  any flag in flags { flag is :unsuited(_, its_breaker) and its_breaker == breaker }
}

pub spec fn has_split_flag(flags: [Flag], group: Group) -> Bool {
  any flag in flags { flag is :split_group(_, split) and split == group }
}

pub spec fn flags_shared_spaces(job: Job, flags: [Flag]) -> Bool {
  every first: CircuitNumber, second: CircuitNumber, space: Int {
    if first < second and takes_space(job, first, space) and takes_space(job, second, space) {
      space == second and flags.has(:shared_space(first, second))
    }
  }
}

pub spec fn flags_missing_spaces(job: Job, breakers: [Breaker], flags: [Flag]) -> Bool {
  every i in 0..breakers.size {
    every space: Int {
      if takes_space(job, breakers[i].circuit.number, space) and space > job.limits.panel_spaces {
        flags.has(:no_space(i))
      }
    }
  }
}

pub spec fn flags_unused_picks(job: Job, fills: [Fill], flags: [Flag]) -> Bool {
  fills.size == job.boxes.size and every i in 0..fills.size {
    every pick: Volume {
      flags.has(:pick_too_small(i, pick)) == (job.boxes[i].pick == pick and fills[i].size != pick)
    }
  }
}

spec fn is_wired_to_unsuited(job: Job, feeds: [Feed], box: Int, breaker: CircuitNumber) -> Bool {
  0 <= box < min(feeds.size, job.boxes.size)
    and feeds[box] == :fed(breaker)
    and not is_suited(job, job.boxes[box].device, breaker)
}

// Whether each of the first `count` boxes is listed under its groups.
spec fn lists_members(job: Job, members: Map<Group, List<Size>>, count: Int) -> Bool {
  every box: Size, group: Group {
    if box < count and is_in_group(job, box, group) {
      members.get(group) is some(boxes) and boxes.has(box)
    }
  }
}

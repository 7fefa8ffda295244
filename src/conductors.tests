import random
import ./branches { Stop }
import ./job { Device }

const outlet = Device.outlet(:north)
const lamp = Device.lamp(1)
const switch = Device.switches(:north, [1])

// Each device comes with its parent.
fn branch_of(stops: [(Device, Size)]) -> Branch {
  Branch {
    breaker: 1,
    stops: List.filled_by(stops.size, i => Stop {
      box: i,
      device: stops[i].0,
      run: i,
      parent: stops[i].1,
    }),
  }
}

fn counts(stops: [(Device, Size)], neutrals: Bool = false) -> List<Int> {
  wire(branch_of(stops), neutrals).conductors.map(run => Int(run.size))
}

// The counts in these tests are the ones in any book of wiring diagrams.
test "one switch" {
  expect counts([(switch, 0), (lamp, 0), (lamp, 1)]) == [2, 2, 2]
  expect counts([(lamp, 0), (switch, 0)]) == [2, 2]
  expect counts([(lamp, 0), (switch, 0)], neutrals: true) == [2, 3]
  expect counts([(switch, 0), (lamp, 0), (outlet, 1)]) == [2, 3, 2]
  expect counts([(lamp, 0), (lamp, 0), (switch, 1)]) == [2, 3, 2]
}

test "a lamp controlled from two places" {
  expect counts([(switch, 0), (switch, 0), (lamp, 1)]) == [2, 3, 2]
  expect counts([(switch, 0), (lamp, 0), (switch, 1)]) == [2, 3, 3]
  expect counts([(switch, 0), (lamp, 0), (switch, 0)]) == [2, 2, 3]
  expect counts([(lamp, 0), (switch, 0), (switch, 1)]) == [2, 2, 3]
  expect counts([(lamp, 0), (switch, 0), (switch, 1)], neutrals: true) == [2, 3, 4]
  expect counts([(lamp, 0), (switch, 0), (switch, 0)]) == [2, 3, 3]
  expect counts([(switch, 0), (lamp, 0), (lamp, 1), (switch, 2)]) == [2, 3, 4, 3]
  expect counts([(switch, 0), (switch, 0), (lamp, 1), (outlet, 1)]) == [2, 4, 2, 2]
}

test "the hot goes to whichever switch takes less wire" {
  expect counts([(:junction, 0), (switch, 0), (lamp, 1), (switch, 0)]) == [2, 3, 2, 3]
}

test "a lamp controlled from three places" {
  expect counts([(switch, 0), (switch, 0), (switch, 1), (lamp, 2)]) == [2, 3, 3, 2]
}

test "two switches in a box share their hot and neutral" {
  wiring = wire(branch_of([(:switches(:north, [1, 2]), 0), (lamp, 0), (:lamp(2), 1)]), true)
  expect wiring.conductors
    == [[:hot, :neutral], [:neutral, :switched(1), :switched(2)], [:neutral, :switched(2)]]
}

test "a cable's unused conductor is a spare" {
  expect wire(branch_of([(outlet, 0), (switch, 0)]), false).conductors[1] == [:hot, :spare]
}

table Choice  | device: Device {
  an_outlet   | outlet
  lamp_a      | lamp
  lamp_b      | Device.lamp(2)
  switch_a    | switch
  switch_b    | Device.switches(:north, [2])
  switch_both | Device.switches(:north, [1, 2])
  a_junction  | Device.junction
}

// Whether a wire gets from one stop to another, through runs that each have `wires` of it.
fn carries(
  branch: Branch,
  wiring: Wiring,
  conductor: Conductor,
  from: Size,
  to: Size,
  wires: Int = 1,
) -> Bool {
  var joined = Set.of([from])
  for _ in branch.stops {
    for index, stop in branch.stops {
      is_present = wiring.conductors[index].count(each => each == conductor) == wires
      if is_present and (joined.has(index) or joined.has(stop.parent)) {
        joined.extend([index, stop.parent])
      }
    }
  }

  joined.has(to)
}

// This checks the wires as an electrician would, by ringing each one out from end to end. A chain
// of switches with two whole travelers between each pair changes over whenever any one is flipped.
fn ring_out(branch: Branch, neutrals: Bool) {
  wiring = wire(branch, neutrals)
  expect wiring.conductors[0] == [:hot, :neutral] and wiring.conductors.all(run => run.size >= 2)

  for index, stop in branch.stops {
    has_hot = carries(branch, wiring, :hot, 0, index)
    has_neutral = carries(branch, wiring, :neutral, 0, index)
    match stop.device {
      :outlet(_) => expect has_hot and has_neutral
      :switches(_, groups) => {
        expect has_neutral or not neutrals
        expect groups.all(group => wiring.chains[group].count(each => each == index) == 1)
      }
      :lamp(group) => match wiring.chains.get(group)?.last() {
        some(last) => expect has_neutral and carries(branch, wiring, :switched(group), last, index)
        none => expect has_neutral and has_hot
      }
      :junction => {}
    }
  }

  for group, chain in wiring.chains {
    expect carries(branch, wiring, :hot, 0, chain[0])
    for pair in 0..chain.size - 1 {
      expect carries(
        branch,
        wiring,
        :travelers(group, pair),
        chain[pair],
        chain[pair + 1],
        wires: 2,
      )
    }
  }
}

test "every outlet is live, and every switch works its lamps" (
  picks: [(Choice, u8); 9],
  size: u8,
  neutrals: Bool,
) {
  branch = branch_of(List.filled_by(1 + size % 9, i => (picks[i].0.device, picks[i].1 % max(i, 1))))
  ring_out(branch, neutrals)
}

// A slow model of the rule for ordering switches. It shares no code with `wire`.

fn is_at_or_beyond(branch: Branch, stop: Size, run: Size) -> Bool {
  stop == run or (stop != 0 and is_at_or_beyond(branch, branch.stops[stop].parent, run))
}

// A wire is in a run if it joins boxes on both sides of it.
fn wires_in(branch: Branch, run: Size, joined: [Size]) -> Int {
  beyond = joined.count(stop => is_at_or_beyond(branch, stop, run))
  if 0 < beyond < joined.size { 1 } else { 0 }
}

fn every_order(stops: [Size]) -> List<List<Size>> {
  if stops.is_empty() { return [[]] }
  stops.flat_map(first => {
    every_order(stops.filter(stop => stop != first)).map(rest => [first] + rest)
  })
}

// The boxes that the hot joins, and the number of other wires in each run.
type Layout { live: List<Size>, others: List<Int> }

// Returns the conductors in each run, for every way that the switches could be chained.
fn every_wiring(branch: Branch, neutrals: Bool) -> List<List<Int>> {
  var switches = Map<Group, List<Size>>(), lamps = Map<Group, List<Size>>()
  var live: List<Size> = [0], with_neutral: List<Size> = [0]
  for index, stop in branch.stops {
    is_dead_end = not branch.stops.any(other => other.parent == index)
    if stop.device is :outlet(_) or (stop.device is :junction and is_dead_end) {
      live.push(index)
      with_neutral.push(index)
    }

    if stop.device is :lamp(group) {
      lamps.get_or_insert(group, []).push(index)
      with_neutral.push(index)
    }

    if stop.device is :switches(_, groups) {
      for group in groups { switches.get_or_insert(group, []).push(index) }
      if neutrals { with_neutral.push(index) }
    }
  }

  for group, stops in lamps {
    if not switches.has(group) { live.extend(stops) }
  }

  runs = branch.stops.size
  var layouts: List<Layout> = [
    Layout { live, others: List.filled_by(runs, run => wires_in(branch, run, with_neutral)) },
  ]
  for group, stops in switches {
    layouts = every_order(stops).flat_map(order => {
      leg = order.last_items(1) + (lamps.get(group) else [])
      added = List.filled_by(runs, run => {
        var count = wires_in(branch, run, leg)
        for i in 1..order.size { count += 2 * wires_in(branch, run, [order[i - 1], order[i]]) }
        count
      })

      layouts.map(layout => Layout {
        live: layout.live + [order[0]],
        others: List.filled_by(runs, run => layout.others[run] + added[run]),
      })
    })
  }

  layouts.map(layout => {
    List.filled_by(runs, run => max(2, layout.others[run] + wires_in(branch, run, layout.live)))
  })
}

// Draws a branch of any shape. It has a group for each of `sizes`, with that many switches, which
// may share their boxes. Most of the other boxes are lamps, though a group may get none.
fn drawn_branch(seed: u64, sizes: [Size]) -> List<(Device, Size)> {
  var rng = random.new(seed)
  size = (sizes.max() else 0) + 1 + rng.below(sizes.sum() + 3)
  var places = List.filled_by(size, stop => stop), gangs = List.filled(size, List<Group>())
  for index, count in sizes {
    rng.shuffle(edit places)
    for stop in places[..count] { gangs[stop].push(index + 1) }
  }

  // Stops are in depth-first order, so each hangs from the one before it or from one above that.
  var stops = List<(Device, Size)>(), parent: Size = 0
  for stop, groups in gangs {
    while parent != 0 and rng.below(3) == 0 { parent = stops[parent].1 }
    device: Device = if not groups.is_empty() {
      :switches(:north, groups)
    } else {
      match rng.below(6) {
        0 => outlet
        1 => :junction
        else => :lamp(1 + rng.below(sizes.size + 1))
      }
    }

    stops.push((device, parent))
    parent = stop
  }

  stops
}

type GroupSize = Int where 1 <= it <= 4

// Leaves out the groups that would make more than twelve switches that share their lamps.
fn within_limit(sizes: [GroupSize]) -> List<Size> {
  var kept = List<Size>()
  for size in sizes {
    if size == 1 or kept.filter(each => each > 1).sum() + size <= 12 { kept.push(size) }
  }

  kept
}

fn total_and_largest(wiring: [Int]) -> (Int, Int) { (wiring.sum(), wiring.max() else 0) }

fn expect_fewest(stops: [(Device, Size)], neutrals: Bool) {
  wirings = every_wiring(branch_of(stops), neutrals)
  chosen = counts(stops, neutrals)
  expect total_and_largest(chosen) == wirings.map(wiring => total_and_largest(wiring)).min()
  expect wirings.has(chosen)
}

// It takes five switches before the order of those on one side road can matter.
type LoneGroupSize = Int where 1 <= it <= 6

test "no other order of a lamp's switches takes fewer conductors" (
  seed: u64,
  size: LoneGroupSize,
  neutrals: Bool,
) {
  expect_fewest(drawn_branch(seed, [size]), neutrals)
}

// The chain is from stop 4 to stop 9. Stops 0 and 11 are both behind the junction, and stop 6 comes
// between them in the branch's order.
test "the travelers go back toward the home run only once" {
  to_first: List<(Device, Size)> = [
    (switch, 0),
    (:junction, 0),
    (:junction, 1),
    (:junction, 2),
    (switch, 3),
    (outlet, 4),
  ]
  to_last: List<(Device, Size)> = [
    (switch, 1),
    (:junction, 1),
    (:junction, 7),
    (switch, 8),
    (lamp, 9),
    (switch, 0),
  ]
  expect_fewest(to_first + to_last, false)
}

test "no other orders of all the lamps' switches take fewer conductors, or a smaller cable" (
  seed: u64,
  sizes: [GroupSize; 7],
  groups: u8,
  neutrals: Bool,
) {
  set_time_limit(120s)
  expect_fewest(drawn_branch(seed, within_limit(sizes[..2 + groups % 6])), neutrals)
}

test "the fewest are found for twelve switches, besides those that have a lamp to themselves" {
  set_time_limit(120s)
  mixes: List<List<Size>> = [[4, 4, 4], [3, 3, 3, 3], [2, 2, 2, 2, 2, 2], [2, 3, 3, 4]]
  for sizes in mixes {
    for seed in 0..10 {
      expect_fewest(drawn_branch(u64(seed), sizes + [1, 1]), seed % 2 == 0)
    }
  }
}

test "giving the groups other letters changes no run's count" (
  seed: u64,
  sizes: [GroupSize; 7],
  letters_seed: u64,
  neutrals: Bool,
) {
  stops = drawn_branch(seed, within_limit(sizes))
  var letters: List<Group> = [1, 2, 3, 4, 5, 6, 7, 8], rng = random.new(letters_seed)
  rng.shuffle(edit letters)
  relettered = stops.map(((device, parent)) => match device {
    :lamp(group) => (Device.lamp(letters[group - 1]), parent)
    :switches(wall, groups) => {
      (Device.switches(wall, groups.map(group => letters[group - 1]).sorted()), parent)
    }
    :outlet(_) | :junction => (device, parent)
  })

  expect counts(relettered, neutrals) == counts(stops, neutrals)
}

type LargeGroupSize = Int where 1 <= it <= 9

test "the wiring works, however many switches there are" (
  seed: u64,
  sizes: [LargeGroupSize; 6],
  neutrals: Bool,
) {
  ring_out(branch_of(drawn_branch(seed, sizes.map(size => Size(size)))), neutrals)
}

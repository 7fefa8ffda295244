import random
import ./drawn_branches { GroupSize, branch_of, drawn_branch, within_limit }
import ./every_order { expect_fewest }
import ./job { Device }
import ./samples { dryer, freezer, heater, lamp, outlet, regrouped, switch }

fn counts(stops: [(Device, Size)], neutrals: Bool = false) -> List<Int> {
  wire_single_pole(branch_of(stops), neutrals).conductors.map(run => Int(run.size))
}

// The counts in these tests are the ones in any book of wiring diagrams.
test "one switch" {
  expect counts([(switch, 0), (lamp, 0), (lamp, 1)]) == [2, 2, 2]
  expect counts([(lamp, 0), (switch, 0)]) == [2, 2]
  expect counts([(lamp, 0), (switch, 0)], neutrals: true) == [2, 3]
  expect counts([(switch, 0), (lamp, 0), (outlet, 1)]) == [2, 3, 2]
  expect counts([(lamp, 0), (lamp, 0), (switch, 1)]) == [2, 3, 2]
}

test "a lamp controlled from two places" {
  expect counts([(switch, 0), (switch, 0), (lamp, 1)]) == [2, 3, 2]
  expect counts([(switch, 0), (lamp, 0), (switch, 1)]) == [2, 3, 3]
  expect counts([(switch, 0), (lamp, 0), (switch, 0)]) == [2, 2, 3]
  expect counts([(lamp, 0), (switch, 0), (switch, 1)]) == [2, 2, 3]
  expect counts([(lamp, 0), (switch, 0), (switch, 1)], neutrals: true) == [2, 3, 4]
  expect counts([(lamp, 0), (switch, 0), (switch, 0)]) == [2, 3, 3]
  expect counts([(switch, 0), (lamp, 0), (lamp, 1), (switch, 2)]) == [2, 3, 4, 3]
  expect counts([(switch, 0), (switch, 0), (lamp, 1), (outlet, 1)]) == [2, 4, 2, 2]
}

test "the hot goes to whichever switch takes less wire" {
  expect counts([(:junction, 0), (switch, 0), (lamp, 1), (switch, 0)]) == [2, 3, 2, 3]
}

test "a lamp controlled from three places" {
  expect counts([(switch, 0), (switch, 0), (switch, 1), (lamp, 2)]) == [2, 3, 3, 2]
}

test "two switches in a box share their hot and neutral" {
  wiring =
    wire_single_pole(branch_of([(:switches(:north, [1, 2]), 0), (lamp, 0), (:lamp(2), 1)]), true)
  expect wiring.conductors
    == [[:hot, :neutral], [:neutral, :switched(1), :switched(2)], [:neutral, :switched(2)]]
}

test "a junction box that's alone on its home run gets a hot and a neutral" {
  expect wire_single_pole(branch_of([(:junction, 0)]), false).conductors == [[:hot, :neutral]]
}

test "a cable's unused conductor is a spare" {
  expect wire_single_pole(branch_of([(outlet, 0), (switch, 0)]), false).conductors[1]
    == [:hot, :spare]
}

table Choice  | device: Device {
  an_outlet   | outlet
  lamp_a      | lamp
  lamp_b      | Device.lamp(2)
  switch_a    | switch
  switch_b    | Device.switches(:north, [2])
  switch_both | Device.switches(:north, [1, 2])
  a_junction  | Device.junction
  a_freezer   | freezer
}

// Whether a wire gets from one stop to another, through runs that each have `wires` of it.
fn carries(
  branch: Branch,
  wiring: Wiring,
  conductor: Conductor,
  from: Size,
  to: Size,
  wires: Int = 1,
) -> Bool {
  var joined = Set.of([from])
  for _ in branch.stops {
    for index, stop in branch.stops {
      is_present = wiring.conductors[index].count(each => each == conductor) == wires
      if is_present and (joined.has(index) or joined.has(stop.parent)) {
        joined.extend([index, stop.parent])
      }
    }
  }

  joined.has(to)
}

// This checks the wires as an electrician would, by ringing each one out from end to end. A chain
// of switches with two whole travelers between each pair changes over whenever any one is flipped.
fn ring_out(branch: Branch, neutrals: Bool) {
  wiring = wire_single_pole(branch, neutrals)
  expect wiring.conductors[0] == [:hot, :neutral] and wiring.conductors.all(run => run.size >= 2)

  for index, stop in branch.stops {
    has_hot = carries(branch, wiring, :hot, 0, index)
    has_neutral = carries(branch, wiring, :neutral, 0, index)
    match stop.device {
      :outlet(_) | :appliance(_, _) => expect has_hot and has_neutral
      :switches(_, groups) => {
        expect has_neutral or not neutrals
        expect groups.all(group => wiring.chains[group].count(each => each == index) == 1)
      }
      :lamp(group) => match wiring.chains.get(group)?.last() {
        some(last) => expect has_neutral and carries(branch, wiring, :switched(group), last, index)
        none => expect has_neutral and has_hot
      }
      :junction => {}
    }
  }

  for group, chain in wiring.chains {
    expect carries(branch, wiring, :hot, 0, chain[0])
    for pair in 0..chain.size - 1 {
      expect carries(
        branch,
        wiring,
        :travelers(group, pair),
        chain[pair],
        chain[pair + 1],
        wires: 2,
      )
    }
  }
}

test "every outlet is live, and every switch works its lamps" (
  picks: [(Choice, u8); 9],
  size: u8,
  neutrals: Bool,
) {
  branch = branch_of(List.filled_by(1 + size % 9, i => (picks[i].0.device, picks[i].1 % max(i, 1))))
  ring_out(branch, neutrals)
}

fn expect_wired_with_fewest(stops: [(Device, Size)], neutrals: Bool) {
  expect_fewest(stops, neutrals, counts(stops, neutrals))
}

// It takes five switches before the order of those on one side road can matter.
type LoneGroupSize = Int where 1 <= it <= 6

test "no other order of a lamp's switches takes fewer conductors" (
  seed: u64,
  size: LoneGroupSize,
  neutrals: Bool,
) {
  expect_wired_with_fewest(drawn_branch(seed, [size]), neutrals)
}

// The chain is from stop 4 to stop 9. Stops 0 and 11 are both behind the junction, and stop 6 comes
// between them in the branch's order.
test "the travelers go back toward the home run only once" {
  to_first: List<(Device, Size)> = [
    (switch, 0),
    (:junction, 0),
    (:junction, 1),
    (:junction, 2),
    (switch, 3),
    (outlet, 4),
  ]
  to_last: List<(Device, Size)> = [
    (switch, 1),
    (:junction, 1),
    (:junction, 7),
    (switch, 8),
    (lamp, 9),
    (switch, 0),
  ]
  expect_wired_with_fewest(to_first + to_last, false)
}

test "no other orders of all the lamps' switches take fewer conductors, or a smaller cable" (
  seed: u64,
  sizes: [GroupSize; 7],
  groups: u8,
  neutrals: Bool,
) {
  set_time_limit(120s)
  expect_wired_with_fewest(drawn_branch(seed, within_limit(sizes[..2 + groups % 6])), neutrals)
}

test "the fewest are found for twelve switches, besides those that have a lamp to themselves" {
  set_time_limit(120s)
  mixes: List<List<Size>> = [[4, 4, 4], [3, 3, 3, 3], [2, 2, 2, 2, 2, 2], [2, 3, 3, 4]]
  for sizes in mixes {
    for seed in 0..10 {
      expect_wired_with_fewest(drawn_branch(u64(seed), sizes + [1, 1]), seed % 2 == 0)
    }
  }
}

test "giving the groups other letters changes no run's count" (
  seed: u64,
  sizes: [GroupSize; 7],
  letters_seed: u64,
  neutrals: Bool,
) {
  stops = drawn_branch(seed, within_limit(sizes))
  var letters: List<Group> = [1, 2, 3, 4, 5, 6, 7, 8], rng = random.new(letters_seed)
  rng.shuffle(edit letters)
  relettered =
    stops.map(((device, parent)) => (regrouped(device, group => letters[group - 1]), parent))

  expect counts(relettered, neutrals) == counts(stops, neutrals)
}

type LargeGroupSize = Int where 1 <= it <= 9

test "the wiring works, however many switches there are" (
  seed: u64,
  sizes: [LargeGroupSize; 6],
  neutrals: Bool,
) {
  ring_out(branch_of(drawn_branch(seed, sizes.map(size => Size(size)))), neutrals)
}

test "a two-pole breaker's junction boxes get two hots and a neutral, even if there's only one" {
  stops = List.filled_by(each(1, 3), stop => (Device.junction, Size(stop / 2)))
  expect wire_two_pole(branch_of(stops)).conductors
    == List.filled(stops.size, [:hot, :hot, :neutral])
}

fn two_pole_counts(stops: [(Device, Size)]) -> List<Int> {
  wire_two_pole(branch_of(stops)).conductors.map(run => Int(run.size))
}

test "at 240 V, the neutral goes only toward an appliance that needs it, or a dead end" {
  expect two_pole_counts([(heater, 0)]) == [2] and two_pole_counts([(dryer, 0)]) == [3]
  expect two_pole_counts([(:junction, 0), (heater, 0)]) == [2, 2]
  expect two_pole_counts([(dryer, 0), (heater, 0)]) == [3, 2]
  expect two_pole_counts([(heater, 0), (dryer, 0)]) == [3, 3]
  expect two_pole_counts([(:junction, 0), (heater, 0), (:junction, 0)]) == [3, 2, 3]
}

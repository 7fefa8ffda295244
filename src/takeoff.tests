import ./figures { cable_kind }
import ./job { Circuit, CircuitNumber, Device, Rating }
import ./limits { Limits }
import ./samples { Place, distinct_runs, freezer, lamp, outlet, switch, wired }

// The samples' one wall stands outdoors, so its two ends are left out.
fn flags_of(job: Job) -> List<Flag> {
  Takeoff.of(job).flags.filter(flag => flag is not :loose_end(_))
}

fn in_a_row(devices: [Device]) -> Job {
  wired(
    devices.map(device => (CircuitNumber(1), device)),
    List.filled_by(devices.size, i => (Int(i), i + 1)),
  )
}

test "sound wiring has no flags" { expect flags_of(in_a_row([outlet, switch, lamp])).is_empty() }

test "a box is flagged if it's on no breaker, on two or on the wrong one" {
  expect flags_of(wired([(1, outlet), (1, outlet)], [(0, 1)])) == [:feed(1)]
  expect flags_of(wired([(1, outlet), (2, outlet)], [(0, 1), (1, 2)])) == [:feed(1)]
  expect flags_of(wired([(1, outlet), (2, outlet)], [(0, 1), (1, 2), (2, 0)]))
    == [:feed(0), :feed(1)]
}

test "a loop is flagged" {
  expect flags_of(wired([(1, outlet), (1, outlet)], [(0, 1), (1, 2), (2, 0)])) == [:wiring_loop(2)]
}

test "a group needs a lamp and a switch, on one branch" {
  expect flags_of(in_a_row([lamp])) == [:no_switch(0, 1)]
  expect flags_of(in_a_row([outlet, switch])) == [:no_lamp(1, 1)]
  expect flags_of(wired([(1, switch), (1, lamp)], [(0, 1), (0, 2)])) == [:split_group(1, 1)]
}

test "a cable or a box that isn't in stock is flagged" {
  job = in_a_row([switch, switch, lamp])
  expect flags_of(Job { ..job, limits: Limits { most_conductors: 3 } }).is_empty()
  expect flags_of(Job { ..job, limits: Limits { most_conductors: 2 } }) == [:too_many_conductors(1)]
  expect flags_of(Job { ..job, limits: Limits { ceiling_boxes: [7.99] } }) == [:overfull(2)]
}

test "a pick is flagged just when it's too small, whether or not another box will do" {
  var job = in_a_row([outlet, outlet])  // They need 16 and 12 cubic inches.
  job.limits.one_gang_boxes = [12, 18]
  for edit box in job.boxes { box.pick = 12 }
  expect flags_of(job) == [:pick_too_small(0, 12)]
  expect Takeoff.of(job).fills.map(fill => fill.size) == [18, 12]

  job.limits.one_gang_boxes = [12]
  expect flags_of(job) == [:overfull(0), :pick_too_small(0, 12)]
}

test "a breaker may be loaded up to its limit" {
  expect flags_of(in_a_row(List.filled(8, outlet))).is_empty()
  nine = in_a_row(List.filled(9, outlet))
  expect flags_of(nine) == [:overloaded(0)]
  expect flags_of(Job { ..nine, circuits: [Circuit { number: 1, rating: :amps_20 }] }).is_empty()
}

test "a load is counted on the breaker that really feeds it" {
  job = wired([(1, outlet), (2, lamp), (2, outlet)], [(0, 1), (1, 2)])
  expect Takeoff.of(job).breakers.map(breaker => breaker.load) == [180 + 100, 0]
}

test "a circuit needs a space in the panel" {
  expect flags_of(wired([(24, outlet), (25, outlet)], [(0, 1), (0, 2)])) == [:no_space(1)]
}

fn two_pole(number: CircuitNumber) -> Circuit { Circuit { number, is_two_pole: true } }

test "a two-pole breaker needs both its spaces" {
  expect flags_of(Job { circuits: [two_pole(22), two_pole(23), two_pole(999)] })
    == [:no_space(1), :no_space(2)]
}

test "two circuits that take one space are flagged, and nothing is a guess for it" {
  job = wired([(5, :junction), (6, outlet), (7, outlet)], [(0, 1), (0, 2), (0, 3)])
  expect flags_of(Job { ..job, circuits: [two_pole(7)] })
    .all(flag => flag is not :shared_space(_, _))

  crowded = Job { ..job, circuits: [two_pole(5), two_pole(3)] }
  expect flags_of(crowded) == [:shared_space(3, 5), :shared_space(5, 7)]
  expect Takeoff.of(crowded).cables.all(cable => cable.is_known)
}

test "an outlet, a lamp or a switch suits only a single-pole breaker of up to 30 amps" {
  circuit = Circuit { number: 1, rating: each(Rating.all), is_two_pole: each(false, true) }
  flags = flags_of(Job { ..in_a_row([:junction, outlet, switch, lamp]), circuits: [circuit] })
  is_suited = not circuit.is_two_pole and circuit.rating is :amps_15 | :amps_20 | :amps_30
  expected: List<Flag> = if is_suited {
    []
  } else {
    [:unsuited(1, 1), :unsuited(2, 1), :unsuited(3, 1)]
  }

  expect flags.filter(flag => flag is not :overfull(_)) == expected
}

test "a box that doesn't suit its breaker makes its whole branch a guess, and no other" {
  var job = wired(
    [(1, :junction), (1, outlet), (1, :junction), (1, :junction)],
    [(0, 1), (1, 2), (1, 3), (0, 4)],
  )
  job.circuits = [Circuit { number: 1, rating: :amps_40 }]
  takeoff = Takeoff.of(job)
  expect takeoff.cables.map(cable => cable_kind(cable)) == ["8/2?", "8/2?", "8/2?", "8/2"]
  expect takeoff.fills.map(fill => fill.is_known) == [false, false, false, true]
}

test "a box has to suit the breaker that really feeds it, if there's just one" {
  boxes: List<(CircuitNumber, Device)> = [(1, :junction), (2, outlet)]
  fed = wired(boxes, [(0, 1), (1, 2)])
  expect flags_of(Job { ..fed, circuits: [two_pole(1)] }) == [:feed(1), :unsuited(1, 1)]
  expect flags_of(Job { ..fed, circuits: [two_pole(2)] }) == [:feed(1)]

  crossed = wired(boxes, [(0, 1), (1, 2), (0, 2)])
  expect flags_of(Job { ..crossed, circuits: [two_pole(1), two_pole(2)] }) == [:feed(0), :feed(1)]
}

test "an appliance is flagged if it shares its breaker with anything but junction boxes" {
  expect flags_of(in_a_row([:junction, freezer, :junction])).is_empty()
  expect flags_of(in_a_row([freezer, freezer])) == [:shared_breaker(0, 1), :shared_breaker(1, 1)]
  expect flags_of(in_a_row([freezer, each(outlet, lamp, switch)])).has(:shared_breaker(0, 1))

  // What counts is the breaker that a box is wired to, by any home run.
  boxes: List<(CircuitNumber, Device)> = [(1, freezer), (1, outlet)]
  expect flags_of(wired(boxes, [(0, 1)])) == [:feed(1)]
  two_home_runs = wired(boxes, [(0, 1), (0, 2)])
  expect flags_of(two_home_runs) == [:shared_breaker(0, 1)]
  expect Takeoff.of(two_home_runs).cables.all(cable => cable.is_known)
}

// Seven boxes on two circuits, joined in any way at all.
fn tangled(picks: [(Bool, u8); 7], pairs: [(Place, Place)]) -> Job {
  devices = [outlet, lamp, switch, :junction, :lamp(2), :switches(:north, [2, 1])]
  wired(
    picks.map(
      ((is_first, pick)) => (CircuitNumber(if is_first { 1 } else { 2 }), devices[pick % 6])
    ),
    distinct_runs(pairs),
  )
}

test "however boxes are joined, every wire is counted at both ends" (
  picks: [(Bool, u8); 7],
  pairs: List<(Place, Place)>,
) {
  job = tangled(picks, pairs)
  takeoff = Takeoff.of(job)

  wires_in_boxes = takeoff.fills.sum(fill => fill.insulated + fill.grounds)
  expect wires_in_boxes == takeoff.cables.sum(cable => {
    (cable.conductors.size + 1) * if cable.from is :panel { 1 } else { 2 }
  })

  // A count is never a guess unless something says so.
  has_loop = takeoff.flags.any(flag => flag is :wiring_loop(_))
  for cable in takeoff.cables {
    :box(number) = cable.to else panic("the panel is always the first end here")
    expect cable.is_known or has_loop or takeoff.flags.has(:feed(number - 1))
  }
}

// Box 1 has the home run.
fn on_one_home_run(devices: [Device], runs: [(Int, Int)], neutrals: Bool = true) -> Takeoff {
  job = wired(devices.map(device => (CircuitNumber(1), device)), [(0, 1)] + runs)
  Takeoff.of(Job { ..job, limits: Limits { has_neutral_at_switches: neutrals } })
}

// The kinds of the runs after the home run.
fn Takeoff.kinds(self) -> List<Text> { @cables[1..].map(cable => cable_kind(cable)) }

// A box's wires with its grounds, and the hundredths of a cubic inch that it needs.
fn Takeoff.count_in(self, number: Int) -> (Int, Int) {
  fill = @fills[number - 1]
  (fill.insulated + fill.grounds, fill.needed)
}

test "a lamp at the second of two switches takes three conductors between them" {
  expect on_one_home_run([switch, switch, lamp], [(1, 2), (2, 3)]).kinds() == ["14/3", "14/2"]
}

test "four switches are chained without doubling back" {
  takeoff = on_one_home_run(
    [switch, switch, switch, switch, lamp],
    [(1, 2), (1, 3), (3, 4), (2, 5)],
    neutrals: false,
  )
  expect takeoff.kinds() == ["14/3", "14/3", "14/3", "14/2"]
  expect takeoff.count_in(4) == (4, 1400)
}

test "a lamp worked from two places shares the hot that goes on to another switch" {
  for (a, b) in [(1, 2), (2, 1)] {
    takeoff = on_one_home_run(
      [:switches(:north, [a]), :lamp(a), :switches(:north, [1, 2]), :lamp(b)],
      [(1, 2), (1, 3), (3, 4)],
    )
    expect takeoff.kinds() == ["14/2", "14/4", "14/2"]
    expect takeoff.cables[2].conductors == [:hot, :neutral, :travelers(a, 0), :travelers(a, 0)]
    expect takeoff.count_in(1) == (11, 2400) and takeoff.count_in(3) == (8, 2400)
    expect takeoff.flags.filter(flag => flag is not :loose_end(_)) == [:overfull(0)]
  }
}

test "the hot is shared with a switch in a box farther on" {
  takeoff = on_one_home_run(
    [switch, lamp, switch, :switches(:north, [2]), :lamp(2)],
    [(1, 2), (1, 3), (3, 4), (4, 5)],
  )
  expect takeoff.kinds() == ["14/2", "14/4", "14/2", "14/2"]
  expect takeoff.count_in(3) == (8, 2000) and takeoff.fills[2].size == 20.3
}

test "a lamp worked from three places shares the hot too" {
  takeoff = on_one_home_run(
    [switch, lamp, switch, :switches(:north, [1, 2]), :lamp(2)],
    [(1, 2), (1, 3), (3, 4), (4, 5)],
    neutrals: false,
  )
  expect takeoff.kinds() == ["14/2", "14/4", "14/4", "14/2"]
}

// Returns the boxes that runs lead to from this one, without going through the panel.
fn joined_to(first: Int, runs: [(Int, Int)]) -> Set<Int> {
  var boxes = Set.of([first])
  while runs.first_where(((a, b)) => a != 0 and boxes.has(a) != boxes.has(b)) is some((a, b)) {
    boxes.extend([a, b])
  }

  boxes
}

// The claims excuse whatever is flagged, so they'd allow a flag on sound wiring.
test "a loop or a split group is flagged only if there is one, and nothing else is a guess" (
  picks: [(Bool, u8); 7],
  pairs: List<(Place, Place)>,
) {
  job = tangled(picks, pairs)
  runs = distinct_runs(pairs)
  takeoff = Takeoff.of(job)

  var loops = Set<Int>(), branches_by_group = Map<Group, Set<Int>>()
  for box in job.boxes {
    boxes = joined_to(box.number, runs)
    its_runs = runs.filter(((_, to)) => boxes.has(to))
    breakers =
      Set.of(its_runs.filter(((from, _)) => from == 0).map(((_, to)) => job.boxes[to - 1].circuit))
    is_sound = breakers.size == 1 and its_runs.size == boxes.size
    expect takeoff.cables.all(
      cable => not cable.touches(:box(box.number)) or cable.is_known == is_sound
    )
    if breakers.size != 1 { continue }

    branch = boxes.keys().min() else panic("it has this box")
    if not is_sound { loops.add(branch) }
    for group in box.device.groups() { branches_by_group.get_or_insert(group, Set()).add(branch) }
  }

  flagged_loops = takeoff.flags.filter_map(flag => {
    if flag is :wiring_loop(run) { joined_to(runs[run].1, runs).keys().min() } else { none }
  })

  expect flagged_loops.sorted() == loops.keys().sorted()

  for group in [1, 2] {
    is_flagged = takeoff.flags.any(flag => flag is :split_group(_, its) and its == group)
    expect is_flagged == ((branches_by_group.get(group)?.size else 0) > 1)
  }
}

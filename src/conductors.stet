// Works out which insulated conductors each run of a branch needs.
//
// Each conductor joins a set of boxes, and so it's in every run between them. For a group of lamps,
// the hot goes to the first switch, a pair of travelers goes from each switch to the next, and a
// switched leg goes from the last switch to the lamps.
part conductors_proof

import ./branches { Branch, Stop, covers, is_between, is_tree }
import ./chains {
  Chain, are_switches_of, choose_chains, fewest_conductors, is_chain_of, is_switched,
}
import ./job { Device, Group, has_distinct_gangs }
import ./suiting { takes_two_hots }

pub type Conductor =
  | hot  // A run of a two-pole breaker lists this twice, once for each leg.
  | neutral
  | travelers(Group, pair: Size)  // A run that has these lists them twice, once for each wire.
  | switched(Group)
  | spare

// `conductors` is for the run to each stop, and `chains` has each group's switches in their order.
pub data Wiring { conductors: List<List<Conductor>>, chains: Map<Group, List<Size>> }

pub fn wire_single_pole(branch: Branch, has_neutral_at_switches: Bool) -> Wiring {
  proved require is_tree(branch.stops),
    every stop in branch.stops {
      has_distinct_gangs(stop.device) and not takes_two_hots(stop.device)
    }

  claim is_working(branch.stops, result, has_neutral_at_switches)
  claim result.conductors[0].count_of(:neutral) >= 1

  switched_groups = Set.of(branch.stops.flat_map(stop => {
    if stop.device is :switches(_, groups) { groups } else { [] }
  }))

  prove every group in switched_groups { is_switched(branch.stops, group) }

  // A lamp that has no switch is wired to stay on.
  is_dead_end = find_dead_ends(branch)
  var needs_hot: List<Size> = [0], needs_neutral: List<Size> = [0]
  for index, stop in branch.stops {
    invariant needs_hot.has(0) and needs_neutral.has(0)
    invariant every done in 0..index {
      (needs_hot.has(done) or not is_always_live(branch.stops, branch.stops[done].device))
        and (needs_neutral.has(done)
          or not takes_neutral(branch.stops[done].device, has_neutral_at_switches))
    }

    (is_hot, is_neutral) = match stop.device {
      :outlet(_) | :appliance(_, _) => (true, true)
      :lamp(group) => (not switched_groups.has(group), true)
      :switches(_, _) => (false, has_neutral_at_switches)
      :junction => (is_dead_end[index], is_dead_end[index])
    }

    if is_hot { needs_hot.push(index) }
    if is_neutral { needs_neutral.push(index) }
  }

  var hot = branch.span(needs_hot)
  neutral = branch.span(needs_neutral)
  prove every stop in needs_hot { covers(branch.stops, hot, 0, stop) }
  prove every stop in needs_neutral { covers(branch.stops, neutral, 0, stop) }
  chains = choose_chains(branch, hot, neutral)

  // The hot also goes to each group's first switch.
  spec always_hot = hot
  groups = chains.keys().sorted()
  for at, group in groups {
    invariant every run in always_hot { hot.has(run) }
    invariant every done in groups[..at] { covers(branch.stops, hot, 0, chains[done].switches[0]) }

    hot.add_all(branch.span([0, chains[group].switches[0]]))
  }

  var wiring = Wiring { conductors: List.filled(branch.stops.size, []), chains: Map() }
  wiring.conductors[0] = [:hot, :neutral]
  lay(edit wiring.conductors, hot, :hot)
  lay(edit wiring.conductors, neutral, :neutral)

  // The branch is powered from here on, since conductors are only ever added.
  spec powered = wiring.conductors
  prove is_in_each(powered, hot, :hot, 1) and is_in_each(powered, neutral, :neutral, 1)
  prove every stop in needs_hot { is_carried(branch.stops, powered, :hot, 1, 0, stop) }
  prove every stop in needs_neutral { is_carried(branch.stops, powered, :neutral, 1, 0, stop) }
  prove is_powered(branch.stops, powered, has_neutral_at_switches)
  for at, group in groups {
    invariant keeps_all(powered, wiring.conductors)
    invariant every done in groups[..at] {
      wiring.chains.get(done) == chains[done].switches
        and is_laid(wiring.conductors, done, chains[done])
    }

    lay_chain(edit wiring.conductors, group, chains[group])
    wiring.chains[group] = chains[group].switches
  }

  prove every group, _ in chains { groups.has(group) }
  prove every group in groups { wiring.chains.get(group) == chains[group].switches }
  add_spares(edit wiring.conductors)
  prove keeps_all(powered, wiring.conductors)
  prove is_powered(branch.stops, wiring.conductors, has_neutral_at_switches)
  prove every group in groups { is_laid(wiring.conductors, group, chains[group]) }
  prove every group in groups {
    is_chained(branch.stops, wiring.conductors, group, chains[group].switches)
  } by {
    laid_chain_works(branch.stops, wiring.conductors, hot, group, chains[group])
  }

  wiring
}

// The branch has only 240 V appliances and junction boxes.
pub fn wire_two_pole(branch: Branch) -> Wiring {
  proved require is_tree(branch.stops),
    every stop in branch.stops { stop.device is :junction or takes_two_hots(stop.device) }
  claim every has_neutral_at_switches: Bool {
    is_working(branch.stops, result, has_neutral_at_switches)
  }

  is_dead_end = find_dead_ends(branch)
  var needs_neutral = List<Size>()
  for index, stop in branch.stops {
    invariant every done in 0..index {
      needs_neutral.has(done) or not takes_neutral(branch.stops[done].device, true)
    }

    is_neutral = if stop.device is :appliance(_, appliance) {
      appliance.supply.has_neutral
    } else {
      is_dead_end[index]
    }

    if is_neutral { needs_neutral.push(index) }
  }

  var neutral = branch.span([0] + needs_neutral)
  prove every stop in needs_neutral { covers(branch.stops, neutral, 0, stop) }
  if not needs_neutral.is_empty() { neutral.add(0) }
  conductors: List<List<Conductor>> = List.filled_by(branch.stops.size, run => {
    if neutral.has(run) { [:hot, :hot, :neutral] } else { [:hot, :hot] }
  })

  prove is_in_each(conductors, neutral, :neutral, 1)
  prove every run in conductors { run.count_of(:hot) == 2 }
  prove every stop in needs_neutral { is_carried(branch.stops, conductors, :neutral, 1, 0, stop) }
  Wiring { conductors, chains: Map() }
}

// Says of each stop whether no run goes on from it. A junction box there is kept ready for whatever
// is added to it.
fn find_dead_ends(branch: Branch) -> List<Bool> {
  var is_dead_end = List.filled(branch.stops.size, true)

  // The first stop is its own parent, and may still be a dead end.
  for stop in branch.stops[1..] { is_dead_end[stop.parent] = false }
  is_dead_end
}

// Adds one conductor to the run to each of these stops.
fn lay(edit runs: List<List<Conductor>>, stops: Set<Size>, conductor: Conductor) {
  claim keeps_all(old runs, runs)
  claim every run in 0..runs.size {
    if stops.has(run) {
      runs[run].count_of(conductor) > (old runs)[run].count_of(conductor)
    }
  }

  for stop in stops {
    invariant keeps_all(old runs, runs)
    invariant every run in 0..runs.size {
      if stops.has(run) and not _rest.has(run) {
        runs[run].count_of(conductor) > (old runs)[run].count_of(conductor)
      }
    }

    runs[stop].push(conductor)
  }
}

fn lay_chain(edit runs: List<List<Conductor>>, group: Group, chain: Chain) {
  claim keeps_all(old runs, runs) and is_laid(runs, group, chain)

  for pair, stops in chain.travelers {
    invariant every done in 0..pair {
      is_in_each(runs, chain.travelers[done], :travelers(group, done), 2)
    }

    lay(edit runs, stops, :travelers(group, pair))
    lay(edit runs, stops, :travelers(group, pair))
  }

  lay(edit runs, chain.switched_leg, :switched(group))
}

fn add_spares(edit runs: List<List<Conductor>>) {
  claim keeps_all(old runs, runs)

  for edit run in runs { run.grow_to(fewest_conductors, :spare) }
}

// The rest of this file is what the claims mean.

// Whether the branch is powered, and each group that has a switch is chained as `wiring` says.
pub spec fn is_working(stops: [Stop], wiring: Wiring, has_neutral_at_switches: Bool) -> Bool {
  is_powered(stops, wiring.conductors, has_neutral_at_switches) and every group: Group {
    if is_switched(stops, group) {
      wiring.chains.get(group) is some(switches)
        and is_chained(stops, wiring.conductors, group, switches)
    }
  }
}

// The home run brings a hot, and each stop gets the hots and the neutral that it needs from there.
pub spec fn is_powered(
  stops: [Stop],
  runs: [List<Conductor>],
  has_neutral_at_switches: Bool,
) -> Bool {
  runs.size == stops.size
    and runs.size > 0
    and runs[0].count_of(:hot) >= 1
    and every stop in 0..stops.size {
      (if is_always_live(stops, stops[stop].device) { is_carried(stops, runs, :hot, 1, 0, stop) })
        and (if takes_two_hots(stops[stop].device) {
          runs[0].count_of(:hot) >= 2 and is_carried(stops, runs, :hot, 2, 0, stop)
        })
        and if takes_neutral(stops[stop].device, has_neutral_at_switches) {
          runs[0].count_of(:neutral) >= 1 and is_carried(stops, runs, :neutral, 1, 0, stop)
        }
    }
}

spec fn is_always_live(stops: [Stop], device: Device) -> Bool {
  device is :outlet(_) | :appliance(_, _)
    or (device is :lamp(group) and not is_switched(stops, group))
}

pub spec fn takes_neutral(device: Device, has_neutral_at_switches: Bool) -> Bool {
  device is :outlet(_) | :lamp(_)
    or (device is :switches(_, _) and has_neutral_at_switches)
    or (device is :appliance(_, appliance) and appliance.supply is not :volts_240)
}

// The hot gets to the first switch, two travelers go from each to the next, and the switched leg
// goes from the last to each lamp.
pub spec fn is_chained(
  stops: [Stop],
  runs: [List<Conductor>],
  group: Group,
  switches: [Size],
) -> Bool {
  switches.size > 0
    and are_switches_of(stops, group, switches)
    and is_carried(stops, runs, :hot, 1, 0, switches[0])
    and (every pair: Size {
      if pair + 1 < switches.size {
        is_carried(stops, runs, :travelers(group, pair), 2, switches[pair], switches[pair + 1])
      }
    })
    and every lamp in 0..stops.size {
      if stops[lamp].device == :lamp(group) {
        is_carried(stops, runs, :switched(group), 1, switches[switches.size - 1], lamp)
      }
    }
}

// Whether every run between two stops has this many wires of a conductor.
pub spec fn is_carried(
  stops: [Stop],
  runs: [List<Conductor>],
  conductor: Conductor,
  wires: Int,
  a: Int,
  b: Int,
) -> Bool {
  every run in 0..runs.size {
    if is_between(stops, run, a, b) { runs[run].count_of(conductor) >= wires }
  }
}

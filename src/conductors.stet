// Works out which insulated conductors each run of a branch needs.
//
// Each conductor joins a set of boxes, and so it's in every run between them. For a group of lamps,
// the hot goes to the first switch, a pair of travelers goes from each switch to the next, and a
// switched leg goes from the last switch to the lamps.
import ./branches { Branch, is_tree }
import ./chains { choose_chains, fewest_conductors }
import ./job { Group, has_distinct_gangs }

pub type Conductor =
  | hot
  | neutral
  | travelers(Group, pair: Size)  // A run that has these lists them twice, once for each wire.
  | switched(Group)
  | spare

// `conductors` is for the run to each stop, and `chains` has each group's switches in their order.
pub data Wiring { conductors: List<List<Conductor>>, chains: Map<Group, List<Size>> }

pub fn wire(branch: Branch, has_neutral_at_switches: Bool) -> Wiring {
  proved require is_tree(branch.stops),
    every stop in branch.stops { has_distinct_gangs(stop.device) }

  switched_groups = Set.of(branch.stops.flat_map(stop => {
    if stop.device is :switches(_, groups) { groups } else { [] }
  }))

  // A lamp that has no switch is wired to stay on, and a junction box at a dead end is kept ready
  // for whatever is added to it.
  parents = Set.of(branch.stops.map(stop => stop.parent))
  var needs_hot: List<Size> = [0], needs_neutral: List<Size> = [0]
  for index, stop in branch.stops {
    (is_hot, is_neutral) = match stop.device {
      :outlet(_) => (true, true)
      :lamp(group) => (not switched_groups.has(group), true)
      :switches(_, _) => (false, has_neutral_at_switches)
      :junction => (not parents.has(index), not parents.has(index))
    }

    if is_hot { needs_hot.push(index) }
    if is_neutral { needs_neutral.push(index) }
  }

  var hot = branch.span(needs_hot)
  neutral = branch.span(needs_neutral)
  chains = choose_chains(branch, hot, neutral)

  var wiring = Wiring { conductors: List.filled(branch.stops.size, []), chains: Map() }
  var switching = List<(Set<Size>, Conductor)>()
  for group in chains.keys().sorted() {
    chain = chains[group]
    hot.add_all(branch.span([0, chain.switches[0]]))
    for pair, stops in chain.travelers {
      for _ in 0..2 { switching.push((stops, :travelers(group, pair))) }
    }

    switching.push((chain.switched_leg, :switched(group)))
    wiring.chains[group] = chain.switches
  }

  wiring.conductors[0] = [:hot, :neutral]
  for (stops, conductor) in [(hot, Conductor.hot), (neutral, :neutral)] + switching {
    for stop in stops { wiring.conductors[stop].push(conductor) }
  }

  for edit run in wiring.conductors { run.grow_to(fewest_conductors, :spare) }
  wiring
}

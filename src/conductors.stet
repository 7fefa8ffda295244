// Works out which insulated conductors each run of a branch needs.
//
// Each conductor joins a set of boxes, and so it's in every run between them. For a group of lamps,
// the hot goes to the first switch, a pair of travelers goes from each switch to the next, and a
// switched leg goes from the last switch to the lamps.
import ./branches { Branch }
import ./job { Group }

pub type Conductor =
  | hot
  | neutral
  | travelers(Group, pair: Size)  // A run that has these lists them twice, once for each wire.
  | switched(Group)
  | spare

// No cable has fewer.
pub const fewest_conductors = 2

// `conductors` is for the run to each stop, and `chains` has each group's switches in their order.
pub data Wiring { conductors: List<List<Conductor>>, chains: Map<Group, List<Size>> }

pub fn wire(branch: Branch, has_neutral_at_switches: Bool) -> Wiring {
  switched_groups = Set.of(branch.stops.flat_map(stop => {
    if stop.device is :switches(_, groups) { groups } else { [] }
  }))

  // A lamp that has no switch is wired to stay on, and a junction box at a dead end is kept ready
  // for whatever is added to it.
  parents = Set.of(branch.stops.map(stop => stop.parent))
  var needs_hot: List<Size> = [0], needs_neutral: List<Size> = [0]
  for index, stop in branch.stops {
    (is_hot, is_neutral) = match stop.device {
      :outlet(_) => (true, true)
      :lamp(group) => (not switched_groups.has(group), true)
      :switches(_, _) => (false, has_neutral_at_switches)
      :junction => (not parents.has(index), not parents.has(index))
    }

    if is_hot { needs_hot.push(index) }
    if is_neutral { needs_neutral.push(index) }
  }

  var wiring = Wiring { conductors: List.filled(branch.stops.size, []), chains: Map() }
  var hot = branch.span(needs_hot), switching = List<(Set<Size>, Conductor)>()
  for group in switched_groups.keys().sorted() {
    lamps = branch.stops_with(device => device == :lamp(group))
    switches = branch.stops_with(device => device is :switches(_, groups) and groups.has(group))
    chain = best_chain(branch, switches, lamps, hot)
    hot.add_all(branch.span([0, chain[0]]))
    for pair in 0..chain.size - 1 {
      for _ in 0..2 {
        switching.push((branch.span(chain[pair..pair + 2]), :travelers(group, pair)))
      }
    }

    switching.push((switched_leg(branch, chain, lamps), :switched(group)))
    wiring.chains[group] = chain
  }

  wiring.conductors[0] = [:hot, :neutral]
  for (stops, conductor) in [(hot, Conductor.hot), (branch.span(needs_neutral), :neutral)]
      + switching {
    for stop in stops { wiring.conductors[stop].push(conductor) }
  }

  for edit run in wiring.conductors { run.grow_to(fewest_conductors, :spare) }
  wiring
}

fn switched_leg(branch: Branch, chain: [Size], lamps: [Size]) -> Set<Size> {
  branch.span(chain.last_items(1) + lamps)
}

// Returns the chain that takes the fewest conductors.
fn best_chain(branch: Branch, switches: [Size], lamps: [Size], hot: Set<Size>) -> List<Size> {
  chains =
    ends_to_try(switches).map(((first, last)) => order_between(branch, switches, first, last))
  chains.min_by(chain => added_conductors(branch, chain, lamps, hot)) else panic("there's a switch")
}

// In a group with more switches than this, only so many are tried at each end of the chain.
const most_ends = 6

// Returns the choices of a first and a last switch.
fn ends_to_try(switches: [Size]) -> List<(Size, Size)> {
  if switches is [only] { return [(only, only)] }
  lasts = switches.last_items(most_ends).reversed()
  switches.first_items(most_ends)
    .flat_map(first => lasts.filter(last => last != first).map(last => (first, last)))
}

// Orders the switches so that the travelers go once along the way from `first` to `last`, and once
// out and back along each side road that has a switch. No order with those ends can put fewer in
// any run, so the ends are all that there is to choose.
fn order_between(branch: Branch, switches: [Size], first: Size, last: Size) -> List<Size> {
  if first == last { return [first] }
  between = switches.filter(switch => switch != first and switch != last).map(switch => {
    // This grows with how far along the way the switch's side road turns off.
    turning = branch.span([first, switch]).size - branch.span([switch, last]).size

    // Depth-first order keeps a side road together, if it starts at `first` and wraps around.
    (turning, switch < first, switch)
  })

  [first] + between.sorted().map(((_, _, switch)) => switch) + [last]
}

fn added_conductors(branch: Branch, chain: [Size], lamps: [Size], hot: Set<Size>) -> Int {
  var count = branch.span([0, chain[0]]).count(stop => not hot.has(stop))
  for pair in 0..chain.size - 1 { count += 2 * branch.span(chain[pair..pair + 2]).size }
  count + switched_leg(branch, chain, lamps).size
}

// Chooses the order in which each group's switches are chained.
//
// The groups on a branch have to be chosen together. They share one hot, so a first switch is
// cheaper if the hot already goes there for another group.
import ./branches { Branch, is_tree }
import ./job { Group }

// No cable has fewer.
pub const fewest_conductors = 2

// Three groups of four switches have this many choices of ends, and no other way to group twelve
// switches in fours or fewer has more.
const most_choices = 12 * 12 * 12

// In a group with more switches than this, only so many are tried at each end of the chain.
const most_ends = 6

// A group's switches in their order, and the runs that its wires are in. `travelers` has the runs
// for the pair from each switch to the next.
pub data Chain { switches: List<Size>, travelers: List<Set<Size>>, switched_leg: Set<Size> }

// A group's stops on the branch.
type Members { group: Group, switches: List<Size> = [], lamps: List<Size> = [] }

// Returns a chain for each group that has a switch. `hot` and `neutral` are the runs that have
// those however the switches are chained.
pub fn choose_chains(branch: Branch, hot: Set<Size>, neutral: Set<Size>) -> Map<Group, Chain> {
  proved require is_tree(branch.stops)

  var tally = Tally.new(branch, hot, neutral), chains = Map<Group, Chain>()
  var shared = List<Members>()
  for members in switched_groups(branch) {
    if members.switches.size > 1 {
      shared.push(members)
      continue
    }

    chain = Chain.new(branch, members.switches, members.lamps)
    tally.add(branch, chain)
    chains[members.group] = chain
  }

  // If there are too many choices to try together, each group does its best after those before it.
  for batch in shared.chunks(if has_few_choices(shared) { max(shared.size, 1) } else { 1 }) {
    options = batch.map(members => chains_to_try(branch, members))
    for index, pick in cheapest(branch, tally, options).picks {
      tally.add(branch, options[index][pick])
      chains[batch[index].group] = options[index][pick]
    }
  }

  chains
}

// These are in the order of where their boxes are, so that their letters never settle a tie.
fn switched_groups(branch: Branch) -> List<Members> {
  var groups = Map<Group, Members>()
  for index, stop in branch.stops {
    for group in stop.device.groups() {
      edit members = groups.get_or_insert(group, Members { group })
      if stop.device is :lamp(_) { members.lamps.push(index) } else { members.switches.push(index) }
    }
  }

  groups.values()
    .filter(members => not members.switches.is_empty())
    .sorted_by(members => (members.switches[..], members.lamps[..]))
}

fn has_few_choices(groups: [Members]) -> Bool {
  var choices = 1
  for members in groups {
    choices *= ends_to_try(members.switches).size
    if choices > most_choices { return false }
  }

  true
}

fn chains_to_try(branch: Branch, members: Members) -> List<Chain> {
  proved require is_tree(branch.stops)

  ends_to_try(members.switches).map(((first, last)) => {
    Chain.new(branch, order_between(branch, members.switches, first, last), members.lamps)
  })
}

// Returns the choices of a first and a last switch.
fn ends_to_try(switches: [Size]) -> List<(Size, Size)> {
  lasts = switches.last_items(most_ends).reversed()
  switches.first_items(most_ends)
    .flat_map(first => lasts.filter(last => last != first).map(last => (first, last)))
}

// Orders the switches so that the travelers go once along the way from `first` to `last`, and once
// out and back along each side road that has a switch. No order with those ends can put fewer in
// any run, so the ends are all that there is to choose.
fn order_between(branch: Branch, switches: [Size], first: Size, last: Size) -> List<Size> {
  proved require is_tree(branch.stops)

  between = switches.filter(switch => switch != first and switch != last).map(switch => {
    // This grows with how far along the way the switch's side road turns off.
    turning = branch.span([first, switch]).size - branch.span([switch, last]).size

    // Depth-first order keeps a side road together, if it starts at `first` and wraps around.
    (turning, switch < first, switch)
  })

  [first] + between.sorted().map(((_, _, switch)) => switch) + [last]
}

fn Chain.new(branch: Branch, take switches: List<Size>, lamps: [Size]) -> Chain {
  proved require is_tree(branch.stops)

  Chain {
    travelers: List.filled_by(switches.size - 1, pair => branch.span(switches[pair..pair + 2])),
    switched_leg: branch.span(switches.last_items(1) + lamps),
    switches,
  }
}

// `picks` has a position in each group's options.
type Choice { cost: (Int, Int), picks: List<Size> }

// Tries every way to add one of each group's options to the tally. The earliest wins a tie.
fn cheapest(branch: Branch, tally: Tally, options: [List<Chain>]) -> Choice {
  if options.is_empty() { return Choice { cost: tally.cost(), picks: [] } }
  var best: Choice? = none
  for pick, chain in options[0] {
    var with_chain = copy tally
    with_chain.add(branch, chain)
    rest = cheapest(branch, with_chain, options[1..])
    if best is some(earlier) and earlier.cost <= rest.cost { continue }
    best = Choice { cost: rest.cost, picks: [pick] + rest.picks }
  }

  best else panic("each group has a chain to try")
}

// The conductors so far in the run to each stop.
type Tally { runs: List<RunTally> }
type RunTally { has_hot: Bool, others: Int }

fn Tally.new(branch: Branch, hot: Set<Size>, neutral: Set<Size>) -> Tally {
  Tally {
    runs: List.filled_by(branch.stops.size, stop => RunTally {
      has_hot: stop == 0 or hot.has(stop),
      others: if neutral.has(stop) { 1 } else { 0 },
    }),
  }
}

fn Tally.add(edit self, branch: Branch, chain: Chain) {
  var unfed = chain.switches[0]
  while not @runs[unfed].has_hot {
    @runs[unfed].has_hot = true
    unfed = branch.stops[unfed].parent
  }

  for pair in chain.travelers {
    for stop in pair { @runs[stop].others += 2 }
  }

  for stop in chain.switched_leg { @runs[stop].others += 1 }
}

// Returns the conductors in all the runs, and then those in the largest cable, which settles a tie.
fn Tally.cost(self) -> (Int, Int) {
  var total = 0, largest = 0
  for run in @runs {
    count = max(run.others + if run.has_hot { 1 } else { 0 }, fewest_conductors)
    total += count
    largest = max(largest, count)
  }

  (total, largest)
}

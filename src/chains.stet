// Chooses the order in which each group's switches are chained.
//
// The groups on a branch have to be chosen together. They share one hot, so a first switch is
// cheaper if the hot already goes there for another group.
import ./branches { Branch, Stop, covers, is_tree }
import ./job { Device, Group, has_distinct_gangs }

// No cable has fewer.
pub const fewest_conductors = 2

// Three groups of four switches have this many choices of ends, and no other way to group twelve
// switches in fours or fewer has more.
const most_choices = 12 * 12 * 12

// In a group with more switches than this, only so many are tried at each end of the chain.
const most_ends = 6

// A group's switches in their order, and the runs that its wires are in. `travelers` has the runs
// for the pair from each switch to the next.
pub data Chain { switches: List<Size>, travelers: List<Set<Size>>, switched_leg: Set<Size> }

// A group's stops on the branch.
type Members { group: Group, switches: List<Size> = [], lamps: List<Size> = [] }

// Returns a chain for each group that has a switch. `hot` and `neutral` are the runs that have
// those however the switches are chained.
pub fn choose_chains(branch: Branch, hot: Set<Size>, neutral: Set<Size>) -> Map<Group, Chain> {
  proved require is_tree(branch.stops),
    every stop in branch.stops { has_distinct_gangs(stop.device) }
  claim every group, chain in result { is_chain_of(branch.stops, group, chain) }
  claim every group: Group {
    if is_switched(branch.stops, group) { result.has(group) }
  }

  var tally = Tally.new(branch, hot, neutral), chains = Map<Group, Chain>()
  var shared = List<Members>()
  groups = switched_groups(branch)
  for at, members in groups {
    invariant every group, chain in chains { is_chain_of(branch.stops, group, chain) }
    invariant every each in shared { are_members(branch.stops, each) }
    invariant every done in groups[..at] {
      chains.has(done.group) or any each in shared { each.group == done.group }
    }

    if members.switches.size > 1 {
      shared.push(members)
      continue
    }

    chain = Chain.new(branch, members.switches, members.lamps)
    tally.add(branch, chain)
    chains[members.group] = chain
  }

  // If there are too many choices to try together, each group does its best after those before it.
  spec alone = chains
  for batch in shared.chunks(if has_few_choices(shared) { max(shared.size, 1) } else { 1 }) {
    invariant every group, chain in chains { is_chain_of(branch.stops, group, chain) }
    invariant every group, _ in alone { chains.has(group) }
    invariant every left in _rest.remaining() {
      every each in left { are_members(branch.stops, each) }
    }

    invariant every each in shared {
      chains.has(each.group) or any left in _rest.remaining() { left.has(each) }
    }

    options = batch.map(members => chains_to_try(branch, members))
    spec before = chains
    for index, pick in cheapest(branch, tally, options).picks {
      invariant every group, chain in chains { is_chain_of(branch.stops, group, chain) }
      invariant every group, _ in before { chains.has(group) }
      invariant every done in 0..index { chains.has(batch[done].group) }

      tally.add(branch, options[index][pick])
      chains[batch[index].group] = options[index][pick]
    }
  }

  chains
}

// These are in the order of where their boxes are, so that their letters never settle a tie.
fn switched_groups(branch: Branch) -> List<Members> {
  proved require every stop in branch.stops { has_distinct_gangs(stop.device) }
  claim every members in result {
    are_members(branch.stops, members) and not members.switches.is_empty()
  }

  claim every group: Group {
    if is_switched(branch.stops, group) {
      any members in result { members.group == group }
    }
  }

  var groups = Map<Group, Members>()
  for index, stop in branch.stops {
    invariant every group, members in groups {
      members.group == group and are_members(branch.stops[..index], members)
    }

    invariant every group: Group {
      groups.has(group) or every done in branch.stops[..index] {
        not has_switch(done.device, group) and done.device != :lamp(group)
      }
    }

    its_groups = stop.device.groups()
    for at, group in its_groups {
      invariant every each, members in groups {
        members.group == each
          and are_members(
            branch.stops[..if its_groups[..at].has(each) { index + 1 } else { index }],
            members,
          )
      }

      invariant every each: Group {
        groups.has(each)
          or (not its_groups[..at].has(each) and every done in branch.stops[..index] {
            not has_switch(done.device, each) and done.device != :lamp(each)
          })
      }

      edit members = groups.get_or_insert(group, Members { group })
      if stop.device is :lamp(_) { members.lamps.push(index) } else { members.switches.push(index) }
    }
  }

  groups.values()
    .filter(members => not members.switches.is_empty())
    .sorted_by(members => (members.switches[..], members.lamps[..]))
}

fn has_few_choices(groups: [Members]) -> Bool {
  var choices = 1
  for members in groups {
    choices *= ends_to_try(members.switches).size
    if choices > most_choices { return false }
  }

  true
}

fn chains_to_try(branch: Branch, members: Members) -> List<Chain> {
  proved require is_tree(branch.stops), are_members(branch.stops, members)
  claim every chain in result { is_chain_of(branch.stops, members.group, chain) }

  ends_to_try(members.switches).map(((first, last)) => {
    Chain.new(branch, order_between(branch, members.switches, first, last), members.lamps)
  })
}

// Returns the choices of a first and a last switch.
fn ends_to_try(switches: [Size]) -> List<(Size, Size)> {
  claim every ends in result {
    ends.0 != ends.1 and switches.has(ends.0) and switches.has(ends.1)
  }

  lasts = switches.last_items(most_ends).reversed()
  switches.first_items(most_ends)
    .flat_map(first => lasts.filter(last => last != first).map(last => (first, last)))
}

// Orders the switches so that the travelers go once along the way from `first` to `last`, and once
// out and back along each side road that has a switch. No order with those ends can put fewer in
// any run, so the ends are all that there is to choose.
fn order_between(branch: Branch, switches: [Size], first: Size, last: Size) -> List<Size> {
  proved require is_tree(branch.stops), switches.all_distinct(switch => switch)
  proved require first != last, switches.has(first), switches.has(last)
  claim result.all_distinct(switch => switch)
  claim every stop: Size { result.has(stop) == switches.has(stop) }

  others = switches.filter(switch => switch != first and switch != last)
  between = others.map(switch => {
    // This grows with how far along the way the switch's side road turns off.
    turning = branch.span([first, switch]).size - branch.span([switch, last]).size

    // Depth-first order keeps a side road together, if it starts at `first` and wraps around.
    (turning, switch < first, switch)
  })

  prove between.size == others.size and every i in 0..others.size { between[i].2 == others[i] }
  in_order = between.sorted()
  prove in_order.all_distinct(place => place.2)
  middle = in_order.map(((_, _, switch)) => switch)
  prove every stop in middle { others.has(stop) }
  prove every stop in others { middle.has(stop) }
  [first] + middle + [last]
}

fn Chain.new(branch: Branch, take switches: List<Size>, lamps: [Size]) -> Chain {
  proved require is_tree(branch.stops)
  claim result.switches == old switches and has_travelers(branch.stops, result)
  claim every lamp in lamps {
    covers(branch.stops, result.switched_leg, result.switches[result.switches.size - 1], lamp)
  }

  Chain {
    travelers: List.filled_by(switches.size - 1, pair => branch.span(switches[pair..pair + 2])),
    switched_leg: branch.span(switches.last_items(1) + lamps),
    switches,
  }
}

// `picks` has a position in each group's options.
type Choice { cost: (Int, Int), picks: List<Size> }

// Tries every way to add one of each group's options to the tally. The earliest wins a tie.
fn cheapest(branch: Branch, tally: Tally, options: [List<Chain>]) -> Choice {
  claim result.picks.size == options.size

  if options.is_empty() { return Choice { cost: tally.cost(), picks: [] } }
  var best: Choice? = none
  for pick, chain in options[0] {
    var with_chain = copy tally
    with_chain.add(branch, chain)
    rest = cheapest(branch, with_chain, options[1..])
    if best is some(earlier) and earlier.cost <= rest.cost { continue }
    best = Choice { cost: rest.cost, picks: [pick] + rest.picks }
  }

  best else panic("each group has a chain to try")
}

// The conductors so far in the run to each stop.
type Tally { runs: List<RunTally> }
type RunTally { has_hot: Bool, others: Int }

fn Tally.new(branch: Branch, hot: Set<Size>, neutral: Set<Size>) -> Tally {
  Tally {
    runs: List.filled_by(branch.stops.size, stop => RunTally {
      has_hot: stop == 0 or hot.has(stop),
      others: if neutral.has(stop) { 1 } else { 0 },
    }),
  }
}

fn Tally.add(edit self, branch: Branch, chain: Chain) {
  var unfed = chain.switches[0]
  while not @runs[unfed].has_hot {
    @runs[unfed].has_hot = true
    unfed = branch.stops[unfed].parent
  }

  for pair in chain.travelers {
    for stop in pair { @runs[stop].others += 2 }
  }

  for stop in chain.switched_leg { @runs[stop].others += 1 }
}

// Returns the conductors in all the runs, and then those in the largest cable, which settles a tie.
fn Tally.cost(self) -> (Int, Int) {
  var total = 0, largest = 0
  for run in @runs {
    count = max(run.others + if run.has_hot { 1 } else { 0 }, fewest_conductors)
    total += count
    largest = max(largest, count)
  }

  (total, largest)
}

// The rest of this file is what the claims mean.

pub spec fn has_switch(device: Device, group: Group) -> Bool {
  device is :switches(_, groups) and groups.has(group)
}

pub spec fn is_switched(stops: [Stop], group: Group) -> Bool {
  any stop in stops { has_switch(stop.device, group) }
}

// Whether these are all of the group's switches, each once.
pub spec fn are_switches_of(stops: [Stop], group: Group, switches: [Size]) -> Bool {
  switches.all_distinct(switch => switch) and every stop: Size {
    switches.has(stop) == (stop < stops.size and has_switch(stops[stop].device, group))
  }
}

spec fn are_members(stops: [Stop], members: Members) -> Bool {
  are_switches_of(stops, members.group, members.switches) and every stop in 0..stops.size {
    if stops[stop].device == :lamp(members.group) { members.lamps.has(stop) }
  }
}

spec fn has_travelers(stops: [Stop], chain: Chain) -> Bool {
  chain.travelers.size == chain.switches.size - 1 and every pair in 0..chain.travelers.size {
    covers(stops, chain.travelers[pair], chain.switches[pair], chain.switches[pair + 1])
  }
}

// The chain goes through each of the group's switches, and from the last to each of its lamps.
pub spec fn is_chain_of(stops: [Stop], group: Group, chain: Chain) -> Bool {
  are_switches_of(stops, group, chain.switches)
    and has_travelers(stops, chain)
    and every lamp in 0..stops.size {
      if stops[lamp].device == :lamp(group) {
        covers(stops, chain.switched_leg, chain.switches[chain.switches.size - 1], lamp)
      }
    }
}

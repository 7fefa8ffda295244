// Shows that if each branch's wiring works, then so do the job's cables.
part of working

pub proof fn house_works(job: Job, branches: [Branch], cables: [Cable]) {
  require is_taken_off(job, branches, cables)
  claim every box in 0..job.boxes.size {
    is_worked_out(job, cables, box) == is_on_sound_branch(job, branches, box)
  }

  claim every box in 0..job.boxes.size {
    if is_worked_out(job, cables, box) { is_supplied(job, cables, box) }
  } by {
    box_is_supplied(job, branches, cables, box)
  }

  claim every group: Group {
    if not is_split(job, branches, group) { is_switching_right(job, cables, group) }
  } by {
    group_is_switched_right(job, branches, cables, group)
  }
}

spec fn is_on_sound_branch(job: Job, branches: [Branch], box: Int) -> Bool {
  any branch in branches { is_sound_branch(job, branch) and is_on(branch.stops, box) }
}

spec fn is_taken_off(job: Job, branches: [Branch], cables: [Cable]) -> Bool {
  is_well_formed(job)
    and are_branches_of(job, branches)
    and has_cable_for_each_run(job, cables)
    and are_wired(job, branches, cables)
}

pub spec fn is_in_group(job: Job, box: Int, group: Group) -> Bool {
  0 <= box < job.boxes.size
    and (job.boxes[box].device == :lamp(group) or has_switch(job.boxes[box].device, group))
}

pub spec fn has_member(job: Job, branch: Branch, group: Group) -> Bool {
  any stop in branch.stops { is_in_group(job, stop.box, group) }
}

pub spec fn is_split(job: Job, branches: [Branch], group: Group) -> Bool {
  any j in 0..branches.size {
    any i in 0..j {
      has_member(job, branches[i], group) and has_member(job, branches[j], group)
    }
  }
}

proof fn box_is_supplied(job: Job, branches: [Branch], cables: [Cable], box: Int) {
  require is_taken_off(job, branches, cables), is_worked_out(job, cables, box)
  claim is_supplied(job, cables, box)

  prove every branch in branches {
    every wiring: Wiring {
      every stop in 0..branch.stops.size {
        if has_wiring(job, cables, branch, wiring) and branch.stops[stop].box == box {
          is_supplied(job, cables, box)
        }
      }
    }
  } by {
    stop_is_supplied(job, cables, branch, wiring, stop)
  }
}

proof fn group_is_switched_right(job: Job, branches: [Branch], cables: [Cable], group: Group) {
  require is_taken_off(job, branches, cables), not is_split(job, branches, group)
  claim is_switching_right(job, cables, group)

  prove every box in 0..job.boxes.size {
    is_worked_out(job, cables, box) == is_on_sound_branch(job, branches, box)
  }

  match branches.find_where(
    branch => is_sound_branch(job, branch) and has_member(job, branch, group)
  ) {
    none => { chain_is_found(job, cables, group, []) }
    some(at) => {
      prove has_whole_group(job, cables, branches[at], group)
      prove every wiring: Wiring {
        if has_wiring(job, cables, branches[at], wiring) { is_switching_right(job, cables, group) }
      } by {
        branch_switches_right(job, cables, branches[at], wiring, group)
      }
    }
  }
}

spec fn has_wiring(job: Job, cables: [Cable], branch: Branch, wiring: Wiring) -> Bool {
  is_branch_of(job, branch)
    and has_cable_for_each_run(job, cables)
    and is_working(branch.stops, wiring, job.limits.has_neutral_at_switches)
    and is_installed(cables, branch, wiring)
}

spec fn has_whole_group(job: Job, cables: [Cable], branch: Branch, group: Group) -> Bool {
  every box in 0..job.boxes.size {
    if is_in_group(job, box, group) { is_worked_out(job, cables, box) == is_on(branch.stops, box) }
  }
}

spec fn place_of(job: Job, branch: Branch, stop: Int) -> End {
  if 0 <= stop < branch.stops.size { end_of(job, branch.stops[stop].box) } else { :panel }
}

proof fn stop_is_supplied(job: Job, cables: [Cable], branch: Branch, wiring: Wiring, stop: Int) {
  require has_wiring(job, cables, branch, wiring), 0 <= stop < branch.stops.size
  claim is_supplied(job, cables, branch.stops[stop].box)

  rings_from_panel(job, cables, branch, wiring, :hot, 1, stop)
  rings_from_panel(job, cables, branch, wiring, :hot, 2, stop)
  rings_from_panel(job, cables, branch, wiring, :neutral, 1, stop)
}

proof fn branch_switches_right(
  job: Job,
  cables: [Cable],
  branch: Branch,
  wiring: Wiring,
  group: Group,
) {
  require has_wiring(job, cables, branch, wiring), has_whole_group(job, cables, branch, group)
  claim is_switching_right(job, cables, group)

  stops = branch.stops
  if is_switched(stops, group) and wiring.chains.get(group) is some(switches) {
    chain_rings_out(job, cables, branch, wiring, group, switches)
  } else {
    prove every lamp in 0..stops.size {
      if stops[lamp].device == :lamp(group) {
        rings_out(cables, :hot, 1, :panel, place_of(job, branch, lamp))
      }
    } by {
      rings_from_panel(job, cables, branch, wiring, :hot, 1, lamp)
    }

    chain_is_found(job, cables, group, [])
  }
}

proof fn chain_rings_out(
  job: Job,
  cables: [Cable],
  branch: Branch,
  wiring: Wiring,
  group: Group,
  switches: List<Size>,
) {
  require has_wiring(job, cables, branch, wiring), has_whole_group(job, cables, branch, group)
  require is_chained(branch.stops, wiring.conductors, group, switches), switches.size <= 1 << 48
  claim is_switching_right(job, cables, group)

  stops = branch.stops
  chain = switches.map(stop => stops.get(stop)?.box else 0)
  prove chain.size == switches.size and every i in 0..chain.size {
    switches[i] < stops.size and chain[i] == stops[switches[i]].box
  }

  prove chain.all_distinct(box => box)
  prove every box in chain {
    is_worked_out(job, cables, box) and has_switch(job.boxes[box].device, group)
  }

  prove every stop in 0..stops.size {
    if has_switch(stops[stop].device, group) { switches.has(stop) and chain.has(stops[stop].box) }
  }

  rings_from_panel(job, cables, branch, wiring, :hot, 1, switches[0])
  prove every pair: Size {
    if pair + 1 < chain.size {
      rings_out(
        cables,
        :travelers(group, pair),
        2,
        end_of(job, chain[pair]),
        end_of(job, chain[pair + 1]),
      )
    }
  } by {
    rings_between(
      job,
      cables,
      branch,
      wiring,
      :travelers(group, pair),
      2,
      switches[pair],
      switches[pair + 1],
    )
  }

  prove every lamp in 0..stops.size {
    if stops[lamp].device == :lamp(group) {
      rings_out(
        cables,
        :switched(group),
        1,
        end_of(job, chain[chain.size - 1]),
        place_of(job, branch, lamp),
      )
    }
  } by {
    rings_between(
      job,
      cables,
      branch,
      wiring,
      :switched(group),
      1,
      switches[switches.size - 1],
      lamp,
    )
  }

  chain_is_found(job, cables, group, chain)
}

proof fn chain_is_found(job: Job, cables: [Cable], group: Group, chain: List<Size>) {
  require is_working_chain(job, cables, group, chain), chain.size <= 1 << 48
  claim is_switching_right(job, cables, group)
}

proof fn rings_from_panel(
  job: Job,
  cables: [Cable],
  branch: Branch,
  wiring: Wiring,
  conductor: Conductor,
  wires: Int,
  stop: Int,
) {
  require has_wiring(job, cables, branch, wiring), 0 <= stop < branch.stops.size
  claim if wiring.conductors[0].count_of(conductor) >= wires
      and is_carried(branch.stops, wiring.conductors, conductor, wires, 0, stop) {
    rings_out(cables, conductor, wires, :panel, place_of(job, branch, stop))
  }

  if wiring.conductors[0].count_of(conductor) >= wires
      and is_carried(branch.stops, wiring.conductors, conductor, wires, 0, stop) {
    rings_between(job, cables, branch, wiring, conductor, wires, 0, stop)
    extend_start(
      cables,
      conductor,
      wires,
      branch.stops[0].run,
      :panel,
      place_of(job, branch, 0),
      place_of(job, branch, stop),
    )
  }
}

// The later of the two stops is never above the other, so the way between them is through its run.
proof fn rings_between(
  job: Job,
  cables: [Cable],
  branch: Branch,
  wiring: Wiring,
  conductor: Conductor,
  wires: Int,
  a: Int,
  b: Int,
) {
  require has_wiring(job, cables, branch, wiring),
    0 <= a < branch.stops.size,
    0 <= b < branch.stops.size
  require is_carried(branch.stops, wiring.conductors, conductor, wires, a, b)
  claim rings_out(cables, conductor, wires, place_of(job, branch, a), place_of(job, branch, b))
  decreases a + b

  (from, to) = (place_of(job, branch, a), place_of(job, branch, b))
  if a == b {} else if a < b {
    stop = branch.stops[b]
    prove is_between(branch.stops, b, a, b)
    rings_between(job, cables, branch, wiring, conductor, wires, a, stop.parent)
    extend_end(cables, conductor, wires, stop.run, from, place_of(job, branch, stop.parent), to)
  } else {
    stop = branch.stops[a]
    rings_between(job, cables, branch, wiring, conductor, wires, stop.parent, b)
    extend_start(cables, conductor, wires, stop.run, from, place_of(job, branch, stop.parent), to)
  }
}

spec fn links(cables: [Cable], conductor: Conductor, wires: Int, run: Int, a: End, b: End) -> Bool {
  0 <= run < cables.size
    and holds(cables[run], conductor, wires)
    and ((cables[run].from == a and cables[run].to == b)
      or (cables[run].from == b and cables[run].to == a))
}

proof fn rings_within(
  cables: [Cable],
  conductor: Conductor,
  wires: Int,
  from: End,
  to: End,
  hops: Hops,
) {
  require leads(cables, conductor, wires, from, to, hops.count)
  claim rings_out(cables, conductor, wires, from, to)
}

proof fn extend_end(
  cables: [Cable],
  conductor: Conductor,
  wires: Int,
  run: Int,
  from: End,
  via: End,
  to: End,
) {
  require rings_out(cables, conductor, wires, from, via),
    links(cables, conductor, wires, run, via, to),
    to is :box(_)
  claim rings_out(cables, conductor, wires, from, to)

  prove every hops: Hops {
    if leads(cables, conductor, wires, from, via, hops.count) {
      rings_out(cables, conductor, wires, from, to)
    }
  } by {
    rings_within(cables, conductor, wires, from, to, Hops { count: max(hops.count, 0) + 1 })
  }
}

proof fn extend_start(
  cables: [Cable],
  conductor: Conductor,
  wires: Int,
  run: Int,
  from: End,
  via: End,
  to: End,
) {
  require links(cables, conductor, wires, run, from, via),
    rings_out(cables, conductor, wires, via, to),
    via is :box(_)
  claim rings_out(cables, conductor, wires, from, to)

  prove every hops: Hops {
    if leads(cables, conductor, wires, via, to, hops.count) {
      rings_out(cables, conductor, wires, from, to)
    }
  } by {
    start_earlier(cables, conductor, wires, run, from, via, to, hops.count)
  }
}

proof fn start_earlier(
  cables: [Cable],
  conductor: Conductor,
  wires: Int,
  run: Int,
  from: End,
  via: End,
  to: End,
  hops: Int,
) {
  require links(cables, conductor, wires, run, from, via),
    leads(cables, conductor, wires, via, to, hops),
    via is :box(_)
  claim leads(cables, conductor, wires, from, to, max(hops, 0) + 1)
  decreases hops

  if to != via {
    prove every earlier: End {
      if leads(cables, conductor, wires, via, earlier, hops - 1) {
        leads(cables, conductor, wires, from, earlier, hops)
      }
    } by {
      start_earlier(cables, conductor, wires, run, from, via, earlier, hops - 1)
    }
  }
}

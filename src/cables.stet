// Works out the cable for each run: its conductors, its gauge and its length.
import ./branches { Branch, are_branches_of, is_branch_of, is_sound_branch }
import ./chains { fewest_conductors }
import ./conductors { Conductor, Wiring, is_working, wire_single_pole, wire_two_pole }
import ./grid { Point, inches_per_square }
import ./job { CircuitNumber, End, Job, end_of, gauge_for, is_well_formed }
import ./limits { Gauge, Limits }
import ./routes { keeps_to_wall, routes_of }
import ./tracing { is_fed_by }

pub data Cable {
  name: Text,  // Such as O3-S4.
  from: End,
  to: End,
  circuit: CircuitNumber,
  gauge: Gauge,

  // These are the insulated ones, and every cable has a ground as well. They can't be known unless
  // the run is on a sound branch, and until then it counts as the thinnest cable, all spares.
  conductors: List<Conductor>,
  is_known: Bool,

  route: List<Point>,
  is_overhead: Bool,
  inches: Int,
}

pub fn Cable.touches(self, end: End) -> Bool { @from == end or @to == end }

pub fn Cable.middle(self) -> Point { @route[@route.size / 2] }

// Returns a Cable for each of the job's runs.
pub fn cables_of(job: Job, branches: [Branch]) -> List<Cable> {
  proved require is_well_formed(job), are_branches_of(job, branches)
  claim has_cable_for_each_run(job, result)
  claim every cable in result { has_right_gauge(job, cable) }
  claim are_wired(job, branches, result)

  var cables = guessed_cables(job)
  for at, branch in branches {
    invariant are_wired(job, branches[..at], cables)

    if not branch.is_sound(job) { continue }
    wiring = if job.circuit(branch.breaker).is_two_pole {
      wire_two_pole(branch)
    } else {
      wire_single_pole(branch, job.limits.has_neutral_at_switches)
    }

    install(edit cables, job, branch, wiring)

    // That can't have overwritten an earlier branch's cable.
    prove every done in 0..at {
      every stop in branches[done].stops { not has_run(branch, stop.run) }
    } by {
      no_run_is_shared(job, branches, done, at)
    }
  }

  cables
}

// Returns a Cable for each run, as if none of them were on a sound branch.
fn guessed_cables(job: Job) -> List<Cable> {
  proved require is_well_formed(job)
  claim has_cable_for_each_run(job, result)
  claim every cable in result { not cable.is_known and has_right_gauge(job, cable) }

  indexes = job.box_indexes()
  var cables = List<Cable>()
  for index, route in routes_of(job) {
    invariant cables.size == index and every done in 0..index {
      cables[done].from == job.runs[done].from and cables[done].to == job.runs[done].to
    }

    run = job.runs[index]
    ends = [run.from, run.to].map(end => indexes.get(end))
    circuit = heaviest_circuit(job, ends)
    prove every box in 0..job.boxes.size {
      if run.from == end_of(job, box) or run.to == end_of(job, box) {
        ends[0] == box or ends[1] == box
      }
    }

    mounts = ends.map(end => job.boxes[try end].device.wall())
    is_overhead = not keeps_to_wall(job.plan, route, mounts[0], mounts[1])
    heights = ends.map(end => height_of(job, end))
    cables.push(Cable {
      name: ends.map(end => end.map(box => job.boxes[box].name()) else "Panel").join("-"),
      from: run.from,
      to: run.to,
      circuit,
      gauge: job.circuit(circuit).rating.gauge,
      conductors: List.filled(fewest_conductors, :spare),
      is_known: false,
      inches: length(route.size - 1, heights[0], heights[1], is_overhead, job.limits),
      route,
      is_overhead,
    })
  }

  cables
}

// Of the circuits of a run's boxes, returns the one with the most amps. The panel's end is none.
fn heaviest_circuit(job: Job, ends: [Size?]) -> CircuitNumber {
  claim every end in ends {
    if end is some(box) and box < job.boxes.size {
      gauge_for(job, result).awg <= gauge_for(job, job.boxes[box].circuit).awg
    }
  }

  ends
      .filter_map(end => end.map(box => job.boxes[box].circuit))
      .max_by(number => job.circuit(number).rating.amps)
    else panic("a run has a box at one end")
}

// Puts a sound branch's conductors in its cables.
fn install(edit cables: List<Cable>, job: Job, branch: Branch, wiring: Wiring) {
  proved require is_well_formed(job), is_branch_of(job, branch), has_cable_for_each_run(job, cables)
  claim has_cable_for_each_run(job, cables) and is_installed(cables, branch, wiring)
  claim every run in 0..cables.size {
    if has_run(branch, run) {
      has_right_gauge(job, cables[run])
    } else {
      cables[run] == (old cables)[run]
    }
  }

  for index, stop in branch.stops {
    invariant index <= wiring.conductors.size and every done in 0..index {
      cables[branch.stops[done].run].is_known
        and cables[branch.stops[done].run].conductors == wiring.conductors[done]
        and has_right_gauge(job, cables[branch.stops[done].run])
    }

    invariant every run in 0..cables.size {
      has_run(branch, run) or cables[run] == (old cables)[run]
    }

    prove every done in 0..index { branch.stops[done].run != stop.run }
    edit cable = cables[stop.run]
    cable.circuit = branch.breaker
    cable.gauge = job.circuit(branch.breaker).rating.gauge
    cable.conductors = wiring.conductors[index]
    cable.is_known = true
  }
}

// `box` is none for the panel.
fn height_of(job: Job, box: Size?) -> Int {
  match job.boxes[box else return job.limits.panel_height].device {
    :outlet(_) | :appliance(_, _) => job.limits.outlet_height
    :switches(_, _) => job.limits.switch_height
    :lamp(_) | :junction => job.limits.ceiling_height
  }
}

fn length(
  squares: Int,
  from_height: Int,
  to_height: Int,
  is_overhead: Bool,
  limits: Limits,
) -> Int {
  climb = if is_overhead {
    (limits.ceiling_height - from_height).abs() + (limits.ceiling_height - to_height).abs()
  } else {
    (from_height - to_height).abs()
  }

  squares * inches_per_square + climb + 2 * limits.tail
}

// The rest of this file is what the claims mean.

pub spec fn has_cable_for_each_run(job: Job, cables: [Cable]) -> Bool {
  cables.size == job.runs.size and every i in 0..cables.size {
    cables[i].from == job.runs[i].from and cables[i].to == job.runs[i].to
  }
}

pub spec fn ends_at(cable: Cable, end: End) -> Bool { cable.from == end or cable.to == end }

// A cable has the gauge for the one breaker that feeds its boxes. If it's a guess, it's at least as
// heavy as the circuit of each of them calls for.
pub spec fn has_right_gauge(job: Job, cable: Cable) -> Bool {
  cable.gauge == gauge_for(job, cable.circuit) and every box in 0..job.boxes.size {
    if ends_at(cable, end_of(job, box)) {
      if cable.is_known {
        is_fed_by(job, box, cable.circuit)
      } else {
        cable.gauge.awg <= gauge_for(job, job.boxes[box].circuit).awg
      }
    }
  }
}

// Each sound branch has cables that work, and all other cables are marked as guesses.
pub spec fn are_wired(job: Job, branches: [Branch], cables: [Cable]) -> Bool {
  (every branch in branches {
    not is_sound_branch(job, branch) or is_wired(job, branch, cables)
  })
    and every run in 0..cables.size {
      if cables[run].is_known {
        any branch in branches { is_sound_branch(job, branch) and has_run(branch, run) }
      }
    }
}

pub spec fn is_wired(job: Job, branch: Branch, cables: [Cable]) -> Bool {
  any wiring: Wiring {
    is_working(branch.stops, wiring, job.limits.has_neutral_at_switches)
      and is_installed(cables, branch, wiring)
  }
}

pub spec fn is_installed(cables: [Cable], branch: Branch, wiring: Wiring) -> Bool {
  wiring.conductors.size >= branch.stops.size and every i, stop in branch.stops {
    stop.run < cables.size
      and cables[stop.run].is_known
      and cables[stop.run].conductors == wiring.conductors[i]
  }
}

pub spec fn has_run(branch: Branch, run: Int) -> Bool {
  any stop in branch.stops { stop.run == run }
}

proof fn no_run_is_shared(job: Job, branches: [Branch], earlier: Int, later: Int) {
  require is_well_formed(job), are_branches_of(job, branches), 0 <= earlier < later < branches.size
  claim every stop in branches[earlier].stops { not has_run(branches[later], stop.run) }
}

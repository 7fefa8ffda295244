// Works out the cable for each run: its conductors, its gauge and its length.
import ./branches { Branch, are_branches_of }
import ./chains { fewest_conductors }
import ./conductors { Conductor, wire }
import ./grid { Point, Side, inches_per_square }
import ./job { CircuitNumber, End, Job, is_well_formed }
import ./limits { Gauge, Limits }
import ./plan { Plan }
import ./routes { routes_of }

pub data Cable {
  name: Text,  // Such as O3-S4.
  from: End,
  to: End,
  circuit: CircuitNumber,
  gauge: Gauge,

  // These are the insulated ones, and every cable has a ground as well. They can't be known unless
  // the run is on a sound branch, and until then it counts as the thinnest cable, all spares.
  conductors: List<Conductor>,
  is_known: Bool,

  route: List<Point>,
  is_overhead: Bool,
  inches: Int,
}

// As it's sold, such as 14/3.
pub fn Cable.kind(self) -> Text { "{@gauge.awg}/{@conductors.size}" }

pub fn Cable.touches(self, end: End) -> Bool { @from == end or @to == end }

pub fn Cable.middle(self) -> Point { @route[@route.size / 2] }

pub spec fn has_cable_for_each_run(job: Job, cables: [Cable]) -> Bool {
  cables.size == job.runs.size and every i in 0..cables.size {
    cables[i].from == job.runs[i].from and cables[i].to == job.runs[i].to
  }
}

pub fn cables_of(job: Job, branches: [Branch]) -> List<Cable> {
  proved require is_well_formed(job), are_branches_of(job, branches)
  claim has_cable_for_each_run(job, result)

  indexes = job.box_indexes()
  var cables = List<Cable>()
  for index, route in routes_of(job) {
    run = job.runs[index]
    ends = [run.from, run.to].map(end => indexes.get(end))
    circuit = ends
        .filter_map(end => end.map(box => job.boxes[box].circuit))
        .max_by(number => job.circuit(number).rating.amps)
      else panic("a run has a box at one end")
    is_overhead = not route.all(point => is_along_wall(job.plan, point))
    heights = ends.map(end => height_of(job, end))
    cables.push(Cable {
      name: ends.map(end => end.map(box => job.boxes[box].name()) else "Panel").join("-"),
      from: run.from,
      to: run.to,
      circuit,
      gauge: job.circuit(circuit).rating.gauge,
      conductors: List.filled(fewest_conductors, :spare),
      is_known: false,
      inches: length(route.size - 1, heights[0], heights[1], is_overhead, job.limits),
      route,
      is_overhead,
    })
  }

  for branch in branches {
    if branch.closing_run is not none { continue }
    wiring = wire(branch, job.limits.has_neutral_at_switches)
    for index, stop in branch.stops {
      edit cable = cables[stop.run]
      cable.circuit = branch.breaker
      cable.gauge = job.circuit(branch.breaker).rating.gauge
      cable.conductors = wiring.conductors[index]
      cable.is_known = true
    }
  }

  cables
}

// Whether a cable here can be in the studs. Corners count, but it can't get past a doorway.
fn is_along_wall(plan: Plan, point: Point) -> Bool {
  if plan.at(point) is not :floor { return plan.at(point) is :wall }
  neighbors = Side.all.map(side => plan.at(point.step(side)))
  if neighbors.has(:doorway) { return false }
  neighbors.has(:wall)
    or Side.all.any(side => plan.at(point.step(side).step(side.turned_right())) is :wall)
}

// `box` is none for the panel.
fn height_of(job: Job, box: Size?) -> Int {
  match job.boxes[box else return job.limits.panel_height].device {
    :outlet(_) => job.limits.outlet_height
    :switches(_, _) => job.limits.switch_height
    :lamp(_) | :junction => job.limits.ceiling_height
  }
}

fn length(
  squares: Int,
  from_height: Int,
  to_height: Int,
  is_overhead: Bool,
  limits: Limits,
) -> Int {
  climb = if is_overhead {
    (limits.ceiling_height - from_height).abs() + (limits.ceiling_height - to_height).abs()
  } else {
    (from_height - to_height).abs()
  }

  squares * inches_per_square + climb + 2 * limits.tail
}

// All the runs of one kind of cable. `feet_to_buy` includes waste, and is rounded up.
pub data CableTotal { kind: Text, runs: Size, inches: Int, feet_to_buy: Int }

pub fn totals(cables: [Cable], limits: Limits) -> List<CableTotal> {
  in_order = cables.sorted_by(cable => (-cable.gauge.awg, cable.conductors.size))
  in_order.group_by(cable => cable.kind()).map((kind, alike) => {
    inches = alike.sum(cable => cable.inches)
    feet_to_buy = (inches * (100 + limits.waste_percent)).ceil_div(12 * 100)
    CableTotal { kind, runs: alike.size, inches, feet_to_buy }
  })
}

// A slow model of the rule for ordering switches. It shares no code with `wire_single_pole`.
import ./branches { Branch }
import ./drawn_branches { branch_of }
import ./job { Device, Group }

fn is_at_or_beyond(branch: Branch, stop: Size, run: Size) -> Bool {
  stop == run or (stop != 0 and is_at_or_beyond(branch, branch.stops[stop].parent, run))
}

// A wire is in a run if it joins boxes on both sides of it.
fn wires_in(branch: Branch, run: Size, joined: [Size]) -> Int {
  beyond = joined.count(stop => is_at_or_beyond(branch, stop, run))
  if 0 < beyond < joined.size { 1 } else { 0 }
}

fn every_order(stops: [Size]) -> List<List<Size>> {
  if stops.is_empty() { return [[]] }
  stops.flat_map(first => {
    every_order(stops.filter(stop => stop != first)).map(rest => [first] + rest)
  })
}

// The boxes that the hot joins, and the number of other wires in each run.
type Layout { live: List<Size>, others: List<Int> }

// Returns the conductors in each run, for every way that the switches could be chained.
fn every_wiring(branch: Branch, neutrals: Bool) -> List<List<Int>> {
  var switches = Map<Group, List<Size>>(), lamps = Map<Group, List<Size>>()
  var live: List<Size> = [0], with_neutral: List<Size> = [0]
  for index, stop in branch.stops {
    is_dead_end = not branch.stops.any(other => other.parent == index)
    if stop.device is :outlet(_) or (stop.device is :junction and is_dead_end) {
      live.push(index)
      with_neutral.push(index)
    }

    if stop.device is :lamp(group) {
      lamps.get_or_insert(group, []).push(index)
      with_neutral.push(index)
    }

    if stop.device is :switches(_, groups) {
      for group in groups { switches.get_or_insert(group, []).push(index) }
      if neutrals { with_neutral.push(index) }
    }
  }

  for group, stops in lamps {
    if not switches.has(group) { live.extend(stops) }
  }

  runs = branch.stops.size
  var layouts: List<Layout> = [
    Layout { live, others: List.filled_by(runs, run => wires_in(branch, run, with_neutral)) },
  ]
  for group, stops in switches {
    layouts = every_order(stops).flat_map(order => {
      leg = order.last_items(1) + (lamps.get(group) else [])
      added = List.filled_by(runs, run => {
        var count = wires_in(branch, run, leg)
        for i in 1..order.size { count += 2 * wires_in(branch, run, [order[i - 1], order[i]]) }
        count
      })

      layouts.map(layout => Layout {
        live: layout.live + [order[0]],
        others: List.filled_by(runs, run => layout.others[run] + added[run]),
      })
    })
  }

  layouts.map(layout => {
    List.filled_by(runs, run => max(2, layout.others[run] + wires_in(branch, run, layout.live)))
  })
}

fn total_and_largest(wiring: [Int]) -> (Int, Int) { (wiring.sum(), wiring.max() else 0) }

// `chosen` has the number of conductors in the run to each stop.
pub fn expect_fewest(stops: [(Device, Size)], neutrals: Bool, chosen: List<Int>) {
  wirings = every_wiring(branch_of(stops), neutrals)
  expect total_and_largest(chosen) == wirings.map(wiring => total_and_largest(wiring)).min()
  expect wirings.has(chosen)
}

// Arranges the boxes that hang from each home run as a tree.
part branches_proof

import ./job {
  CircuitNumber, Device, End, Job, are_box_indexes, are_runs_by_end, end_of, is_well_formed,
}
import ./suiting { is_suited, suits }
import ./tracing {
  Feed, are_neighbors, are_true_feeds, fed_boxes_are_marked, has_spread_fully, is_fed_by, joins,
  neighbors_share_a_breaker,
}

// A box on a branch. `box` and `run` are positions in the job's lists, and the run is the one that
// brings power to it, from the stop `parent`. The first stop's run is the home run, and it's its
// own parent.
pub data Stop { box: Size, device: Device, run: Size, parent: Size }

// The stops are in depth-first order. If the runs go around in a loop, `closing_run` is one of
// those on it.
pub data Branch { breaker: CircuitNumber, stops: List<Stop> = [], closing_run: Size? = none }

pub fn find_branches(job: Job, feeds: [Feed]) -> List<Branch> {
  proved require is_well_formed(job), are_true_feeds(job, feeds)

  // Each box that's fed by one breaker is on one branch, and no other box is on any. A branch is
  // a tree of the runs that were drawn, in depth-first order.
  claim are_branches_of(job, result)
  claim every box in 0..job.boxes.size {
    every breaker: CircuitNumber {
      if is_fed_by(job, box, breaker) { is_on_any(result, box) }
    }
  }

  indexes = job.box_indexes()
  runs_at = job.runs_by_end()
  home_runs = runs_at.get(:panel) else []
  var branches = List<Branch>(), is_placed = List.filled(job.boxes.size, false)
  for at, home_run in home_runs {
    invariant is_placed.size == job.boxes.size
    invariant are_branches_of(job, branches)
    invariant every box in 0..job.boxes.size { is_placed[box] == is_on_any(branches, box) }
    invariant has_no_stray_neighbor(job, is_placed, [])
    invariant every done in home_runs[..at] {
      every box in 0..job.boxes.size {
        if feeds[box] is :fed(_)
            and done < job.runs.size
            and joins(job.runs[done], :panel, end_of(job, box)) {
          is_placed[box]
        }
      }
    }

    first = indexes[job.runs[home_run].other_end(:panel)]
    prove joins(job.runs[home_run], :panel, end_of(job, first))
    :fed(breaker) = feeds[first] else continue
    if is_placed[first] { continue }

    start = stop_for(job, first, home_run, 0)
    branches.push(follow_branch(job, indexes, runs_at, start, breaker, edit is_placed))
  }

  prove has_spread_fully(job, feeds, is_placed)
  prove every box in 0..job.boxes.size {
    every breaker: CircuitNumber {
      if is_fed_by(job, box, breaker) { is_placed[box] }
    }
  } by {
    fed_boxes_are_marked(job, feeds, is_placed, box, breaker)
  }

  branches
}

// Places all the boxes that runs lead to from `start`.
fn follow_branch(
  job: Job,
  indexes: Map<End, Size>,
  runs_at: Map<End, List<Size>>,
  start: Stop,
  breaker: CircuitNumber,
  edit is_placed: List<Bool>,
) -> Branch {
  proved require is_well_formed(job),
    are_box_indexes(job, indexes),
    are_runs_by_end(job.runs, runs_at)
  proved require is_placed.size == job.boxes.size, has_no_stray_neighbor(job, is_placed, [])
  proved require start.parent == 0,
    is_stop_of(job, breaker, start, :panel),
    not is_placed[start.box]
  claim is_branch_of(job, result) and is_on(result.stops, start.box)
  claim is_placed.size == job.boxes.size and has_no_stray_neighbor(job, is_placed, [])
  claim are_newly_placed(result.stops, old is_placed, is_placed)

  var branch = Branch { breaker }
  var pending: List<Stop> = [start]
  while pending.pop() is some(stop) {
    invariant branch.breaker == breaker and is_placed.size == job.boxes.size
    invariant are_newly_placed(branch.stops, old is_placed, is_placed)
    invariant if branch.stops.is_empty() {
      pending == [start]
    } else {
      is_branch_of(job, branch)
        and branch.stops[0].box == start.box
        and can_follow(job, branch, pending)
    }

    invariant has_no_stray_neighbor(job, is_placed, pending)

    if is_placed[stop.box] {
      branch.closing_run = stop.run
      continue
    }

    is_placed[stop.box] = true
    here = End.box(job.boxes[stop.box].number)
    runs = runs_at[here].reversed()
    spec (stops, waiting) = (branch.stops, pending)
    for at, run in runs {
      invariant branch.breaker == breaker and branch.stops == stops
      invariant pending.size >= waiting.size
        and every i in 0..waiting.size { pending[i] == waiting[i] }
      invariant every i in waiting.size..pending.size {
        pending[i].parent == stops.size and is_stop_of(job, breaker, pending[i], here)
      }

      invariant every done in runs[..at] {
        every box in 0..job.boxes.size {
          if done != stop.run
              and done < job.runs.size
              and joins(job.runs[done], here, end_of(job, box)) {
            is_on(pending, box)
          }
        }
      }

      if run == stop.run { continue }
      match indexes.get(job.runs[run].other_end(here)) {
        some(next) => {
          prove joins(job.runs[run], here, end_of(job, next))
          proof neighbors_share_a_breaker(job, stop.box, next, breaker)
          pending.push(stop_for(job, next, run, branch.stops.size))
        }
        none => branch.closing_run = run  // It's a second home run.
      }
    }

    prove every box in 0..job.boxes.size {
      if are_neighbors(job, stop.box, box) { is_placed[box] or is_on(pending, box) }
    }

    branch.stops.push(stop)
  }

  branch
}

fn stop_for(job: Job, box: Size, run: Size, parent: Size) -> Stop {
  Stop { box, device: job.boxes[box].device, run, parent }
}

// Only a sound branch's conductors can be worked out.
pub fn Branch.is_sound(self, job: Job) -> Bool {
  claim result == is_sound_branch(job, self)

  circuit = job.circuit(@breaker)
  @closing_run is none and @stops.all(stop => suits(stop.device, circuit))
}

// Returns the stops whose runs join these stops together.
pub fn Branch.span(self, terminals: [Size]) -> Set<Size> {
  proved require is_tree(@stops)

  // It has all the runs between any two of them, and no other.
  claim every a in terminals {
    every b in terminals { covers(@stops, result, a, b) }
  }

  claim every run in result {
    any i in 1..terminals.size { is_between(@stops, run, terminals[i - 1], terminals[i]) }
  }

  var span = Set<Size>()
  for i in 1..terminals.size {
    invariant every j in 1..i { covers(@stops, span, terminals[0], terminals[j]) }

    // A stop comes after its parent, so the later of two is never above the other.
    var a = terminals[i - 1], b = terminals[i]
    spec before = span
    while a != b {
      invariant every run: Size {
        if is_between(@stops, run, a, b) { is_between(@stops, run, terminals[i - 1], terminals[i]) }
      }

      invariant every run: Size {
        span.has(run)
          == (before.has(run)
            or (is_between(@stops, run, terminals[i - 1], terminals[i])
              and not is_between(@stops, run, a, b)))
      }

      if a < b { swap(edit a, edit b) }
      span.add(a)
      a = @stops[a].parent
    }
  }

  span
}

// The rest of this file is what the claims mean.

// It has no loop, and each of its boxes suits its breaker.
pub spec fn is_sound_branch(job: Job, branch: Branch) -> Bool {
  branch.closing_run is none
    and every stop in branch.stops { is_suited(job, stop.device, branch.breaker) }
}

// Every stop but the first comes after its parent.
pub spec fn is_tree(stops: [Stop]) -> Bool {
  stops.size > 0 and stops[0].parent == 0 and every i in 1..stops.size { stops[i].parent < i }
}

// Whether power comes to `stop` by way of the run to the stop `run`.
pub spec fn is_beyond(stops: [Stop], stop: Int, run: Int) -> Bool {
  decreases stop
  claim if result { run <= stop }

  stop == run
    or (0 <= stop < stops.size
      and stops[stop].parent < stop
      and is_beyond(stops, stops[stop].parent, run))
}

// Whether a wire from one stop to the other has to go through the run to the stop `run`.
pub spec fn is_between(stops: [Stop], run: Int, a: Int, b: Int) -> Bool {
  is_beyond(stops, a, run) != is_beyond(stops, b, run)
}

pub spec fn covers(stops: [Stop], runs: Set<Size>, a: Int, b: Int) -> Bool {
  every run: Size {
    if is_between(stops, run, a, b) { runs.has(run) }
  }
}

// All the stops beyond any one come straight after it.
spec fn is_depth_first(stops: [Stop]) -> Bool {
  every j in 0..stops.size { is_next_in_order(stops[..j], stops[j].parent) }
}

spec fn is_next_in_order(stops: [Stop], parent: Int) -> Bool {
  every i in 0..stops.size {
    if i > parent { stops[i].parent >= parent }
  }
}

pub spec fn is_on(stops: [Stop], box: Int) -> Bool {
  any stop in stops { stop.box == box }
}

pub spec fn is_on_any(branches: [Branch], box: Int) -> Bool {
  any branch in branches { is_on(branch.stops, box) }
}

// Whether the stop is one of the job's boxes, on this breaker alone, with a run from `source`.
pub spec fn is_stop_of(job: Job, breaker: CircuitNumber, stop: Stop, source: End) -> Bool {
  is_fed_by(job, stop.box, breaker)
    and stop.device == job.boxes[stop.box].device
    and stop.run < job.runs.size
    and joins(job.runs[stop.run], source, end_of(job, stop.box))
}

// Where the run to a stop comes from.
pub spec fn source_of(job: Job, stops: [Stop], stop: Int) -> End {
  if 0 < stop < stops.size and stops[stop].parent < stop {
    end_of(job, stops[stops[stop].parent].box)
  } else {
    :panel
  }
}

pub spec fn is_branch_of(job: Job, branch: Branch) -> Bool {
  stops = branch.stops
  is_tree(stops)
    and is_depth_first(stops)
    and (every i in 0..stops.size {
      is_stop_of(job, branch.breaker, stops[i], source_of(job, stops, i))
    })
    and every j in 0..stops.size {
      every i in 0..j { stops[i].box != stops[j].box }
    }
}

pub spec fn are_branches_of(job: Job, branches: [Branch]) -> Bool {
  (every branch in branches { is_branch_of(job, branch) }) and every j in 0..branches.size {
    every i in 0..j {
      every stop in branches[j].stops { not is_on(branches[i].stops, stop.box) }
    }
  }
}

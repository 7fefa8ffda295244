// Arranges the boxes that hang from each home run as a tree.
import ./job { CircuitNumber, Device, End, Job }
import ./tracing { Feed }

// A box on a branch. `box` and `run` are positions in the job's lists, and the run is the one that
// brings power to it, from the stop `parent`. The first stop's run is the home run, and it's its
// own parent.
pub data Stop { box: Size, device: Device, run: Size, parent: Size }

// The stops are in depth-first order. If the runs go around in a loop, `closing_run` is one of
// those on it.
pub data Branch { breaker: CircuitNumber, stops: List<Stop> = [], closing_run: Size? = none }

// Each box that's fed by one breaker is on one branch, and no other box is on any.
pub fn find_branches(job: Job, feeds: [Feed]) -> List<Branch> {
  indexes = job.box_indexes()
  runs_at = job.runs_by_end()
  var branches = List<Branch>(), is_placed = List.filled(job.boxes.size, false)
  for home_run in runs_at.get(:panel) else [] {
    first = indexes[job.runs[home_run].other_end(:panel)]
    :fed(breaker) = feeds[first] else continue
    if is_placed[first] { continue }

    var branch = Branch { breaker }
    var pending: List<Stop> = [stop_for(job, first, home_run, 0)]
    while pending.pop() is some(stop) {
      if is_placed[stop.box] {
        branch.closing_run = stop.run
        continue
      }

      is_placed[stop.box] = true
      here = End.box(job.boxes[stop.box].number)
      for run in runs_at[here].reversed() {
        if run == stop.run { continue }
        match indexes.get(job.runs[run].other_end(here)) {
          some(next) => pending.push(stop_for(job, next, run, branch.stops.size))
          none => branch.closing_run = run  // It's a second home run.
        }
      }

      branch.stops.push(stop)
    }

    branches.push(branch)
  }

  branches
}

fn stop_for(job: Job, box: Size, run: Size, parent: Size) -> Stop {
  Stop { box, device: job.boxes[box].device, run, parent }
}

// Returns the stops whose runs join these stops together.
pub fn Branch.span(self, terminals: [Size]) -> Set<Size> {
  var span = Set<Size>()
  for i in 1..terminals.size {
    // A stop comes after its parent, so the later of two is never above the other.
    var a = terminals[i - 1], b = terminals[i]
    while a != b {
      if a < b { swap(edit a, edit b) }
      span.add(a)
      a = @stops[a].parent
    }
  }

  span
}

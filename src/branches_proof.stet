// What holds partway through following a branch.
part of branches

spec fn are_newly_placed(stops: [Stop], before: [Bool], after: [Bool]) -> Bool {
  before.size == after.size and every box in 0..after.size {
    if is_on(stops, box) { after[box] and not before[box] } else { after[box] == before[box] }
  }
}

// Each neighbor of a box that's placed is placed too, or is waiting to be.
spec fn has_no_stray_neighbor(job: Job, is_placed: [Bool], pending: [Stop]) -> Bool {
  every a in 0..is_placed.size {
    every b in 0..is_placed.size {
      if is_placed[a] and are_neighbors(job, a, b) { is_placed[b] or is_on(pending, b) }
    }
  }
}

// Whether these stops could be added to the branch, from the last to the first.
spec fn can_follow(job: Job, branch: Branch, pending: [Stop]) -> Bool {
  (every stop in pending {
    stop.parent < branch.stops.size
      and is_stop_of(job, branch.breaker, stop, end_of(job, branch.stops[stop.parent].box))
      and is_next_in_order(branch.stops, stop.parent)
  })
    and every j in 0..pending.size {
      every i in 0..j { pending[i].parent <= pending[j].parent }
    }
}

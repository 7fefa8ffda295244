// Lemmas about which boxes the runs connect.
part of tracing

spec fn leads_out(run: Run, boxes: Set<BoxNumber>) -> Bool {
  run.from is :box(a) and run.to is :box(b) and boxes.has(a) != boxes.has(b)
}

proof fn connected_within(job: Job, breaker: CircuitNumber, number: BoxNumber, hops: Hops) {
  require leads_to(job, breaker, number, hops.count)
  claim is_connected(job, breaker, number)
}

proof fn ends_are_alike(job: Job, breaker: CircuitNumber, at: Size, a: BoxNumber, b: BoxNumber) {
  require at < job.runs.size, job.runs[at].from == :box(a), job.runs[at].to == :box(b)
  claim is_connected(job, breaker, a) == is_connected(job, breaker, b)

  prove every hops: Hops {
    if leads_to(job, breaker, a, hops.count) { is_connected(job, breaker, b) }
  } by {
    connected_within(job, breaker, b, Hops { count: max(hops.count, 0) + 1 })
  }

  prove every hops: Hops {
    if leads_to(job, breaker, b, hops.count) { is_connected(job, breaker, a) }
  } by {
    connected_within(job, breaker, a, Hops { count: max(hops.count, 0) + 1 })
  }
}

proof fn nothing_is_missed(
  job: Job,
  breaker: CircuitNumber,
  boxes: Set<BoxNumber>,
  number: BoxNumber,
  hops: Int,
) {
  require every first: BoxNumber {
    if has_home_run(job, breaker, first) { boxes.has(first) }
  }

  require every run in job.runs { not leads_out(run, boxes) }
  claim if leads_to(job, breaker, number, hops) { boxes.has(number) }
  decreases hops

  if hops > 0 {
    prove every other: BoxNumber {
      if leads_to(job, breaker, other, hops - 1) { boxes.has(other) }
    } by {
      nothing_is_missed(job, breaker, boxes, other, hops - 1)
    }
  }
}

proof fn breaker_has_a_box(job: Job, breaker: CircuitNumber, number: BoxNumber) {
  claim if is_connected(job, breaker, number) {
    any box in job.boxes { box.circuit == breaker }
  }

  if every box in job.boxes { box.circuit != breaker } {
    prove every hops: Hops { not leads_to(job, breaker, number, hops.count) } by {
      nothing_is_missed(job, breaker, Set<BoxNumber>(), number, hops.count)
    }
  }
}

pub proof fn neighbors_share_a_breaker(job: Job, a: Int, b: Int, breaker: CircuitNumber) {
  require are_neighbors(job, a, b)
  claim is_fed_by(job, a, breaker) == is_fed_by(job, b, breaker)

  (first, second) = (job.boxes[a].number, job.boxes[b].number)
  if job.runs.find_where(run => joins(run, :box(first), :box(second))) is some(at) {
    prove every other: CircuitNumber {
      is_connected(job, other, first) == is_connected(job, other, second)
    } by {
      if job.runs[at].from == :box(first) {
        ends_are_alike(job, other, at, first, second)
      } else {
        ends_are_alike(job, other, at, second, first)
      }
    }
  }
}

// Whether each box that's on one breaker is marked, if it has a home run or a marked neighbor.
pub spec fn has_spread_fully(job: Job, feeds: [Feed], is_marked: [Bool]) -> Bool {
  feeds.size == job.boxes.size
    and is_marked.size == job.boxes.size
    and (every box in 0..job.boxes.size {
      if feeds[box] is :fed(_) and any run in job.runs { joins(run, :panel, end_of(job, box)) } {
        is_marked[box]
      }
    })
    and every a in 0..job.boxes.size {
      every b in 0..job.boxes.size {
        if is_marked[a] and are_neighbors(job, a, b) { is_marked[b] }
      }
    }
}

pub proof fn fed_boxes_are_marked(
  job: Job,
  feeds: [Feed],
  is_marked: [Bool],
  box: Size,
  breaker: CircuitNumber,
) {
  require is_well_formed(job), are_true_feeds(job, feeds), has_spread_fully(job, feeds, is_marked)
  require is_fed_by(job, box, breaker)
  claim is_marked[box]

  prove every hops: Hops {
    if leads_to(job, breaker, job.boxes[box].number, hops.count) { is_marked[box] }
  } by {
    marked_within(job, feeds, is_marked, box, breaker, hops.count)
  }
}

proof fn marked_within(
  job: Job,
  feeds: [Feed],
  is_marked: [Bool],
  box: Int,
  breaker: CircuitNumber,
  hops: Int,
) {
  require is_well_formed(job), are_true_feeds(job, feeds), has_spread_fully(job, feeds, is_marked)
  require is_fed_by(job, box, breaker), leads_to(job, breaker, job.boxes[box].number, hops)
  claim is_marked[box]
  decreases hops

  if not has_home_run(job, breaker, job.boxes[box].number) {
    prove every other in 0..job.boxes.size {
      if are_neighbors(job, other, box)
          and leads_to(job, breaker, job.boxes[other].number, hops - 1) {
        is_marked[other]
      }
    } by {
      neighbors_share_a_breaker(job, other, box, breaker)
      marked_within(job, feeds, is_marked, other, breaker, hops - 1)
    }
  }
}

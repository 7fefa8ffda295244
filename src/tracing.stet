// Follows the runs from each breaker, to find which breakers can make each box live.
part tracing_proof

import ./job { BoxNumber, CircuitNumber, End, Job, Run, end_of, is_well_formed }

// A box that's crossed is on at least these two breakers.
pub type Feed = unfed | fed(CircuitNumber) | crossed(CircuitNumber, CircuitNumber)

spec data Hops { count: Int }

pub spec fn joins(run: Run, a: End, b: End) -> Bool {
  (run.from == a and run.to == b) or (run.from == b and run.to == a)
}

// Whether a home run goes from this breaker to this box.
spec fn has_home_run(job: Job, breaker: CircuitNumber, number: BoxNumber) -> Bool {
  (any box in job.boxes { box.number == number and box.circuit == breaker })
    and any run in job.runs { joins(run, :panel, :box(number)) }
}

// Whether a home run and at most `hops` more runs lead from the breaker to the box.
spec fn leads_to(job: Job, breaker: CircuitNumber, number: BoxNumber, hops: Int) -> Bool {
  decreases hops

  if has_home_run(job, breaker, number) { return true }
  hops > 0 and any run in job.runs {
    run.from is :box(a)
      and run.to is :box(b)
      and (a == number or b == number)
      and leads_to(job, breaker, if a == number { b } else { a }, hops - 1)
  }
}

spec fn is_connected(job: Job, breaker: CircuitNumber, number: BoxNumber) -> Bool {
  any hops: Hops { leads_to(job, breaker, number, hops.count) }
}

pub spec fn is_true_feed(job: Job, number: BoxNumber, feed: Feed) -> Bool {
  match feed {
    :unfed => every breaker: CircuitNumber { not is_connected(job, breaker, number) }
    :fed(only) => every breaker: CircuitNumber {
      is_connected(job, breaker, number) == (breaker == only)
    }
    :crossed(a, b) => a != b and is_connected(job, a, number) and is_connected(job, b, number)
  }
}

pub spec fn are_true_feeds(job: Job, feeds: [Feed]) -> Bool {
  feeds.size == job.boxes.size
    and every i in 0..feeds.size { is_true_feed(job, job.boxes[i].number, feeds[i]) }
}

// Whether the box at this position in the job's list is on this breaker, and on no other.
pub spec fn is_fed_by(job: Job, box: Int, breaker: CircuitNumber) -> Bool {
  0 <= box < job.boxes.size and is_true_feed(job, job.boxes[box].number, :fed(breaker))
}

// Whether a run goes straight from one of these boxes to the other.
pub spec fn are_neighbors(job: Job, a: Int, b: Int) -> Bool {
  0 <= a < job.boxes.size
    and 0 <= b < job.boxes.size
    and any run in job.runs { joins(run, end_of(job, a), end_of(job, b)) }
}

// Returns a Feed for each of the job's boxes.
pub fn trace_feeds(job: Job) -> List<Feed> {
  claim are_true_feeds(job, result)

  var reached = Map<CircuitNumber, Set<BoxNumber>>()
  for at, box in job.boxes {
    invariant every earlier in job.boxes[..at] { reached.has(earlier.circuit) }
    invariant every breaker, boxes in reached { is_all_reached(job, breaker, boxes) }

    if not reached.has(box.circuit) { reached[box.circuit] = reached_from(job, box.circuit) }
  }

  prove every breaker: CircuitNumber, number: BoxNumber {
    if is_connected(job, breaker, number) { reached.has(breaker) }
  } by {
    breaker_has_a_box(job, breaker, number)
  }

  job.boxes.map(box => feed_of(reached, box.number))
}

fn feed_of(reached: Map<CircuitNumber, Set<BoxNumber>>, number: BoxNumber) -> Feed {
  claim match result {
    :unfed => every _, boxes in reached { not boxes.has(number) }
    :fed(only) => reached.has(only)
      and every breaker, boxes in reached { boxes.has(number) == (breaker == only) }
    :crossed(a, b) => a != b
      and reached.has(a)
      and reached.has(b)
      and reached[a].has(number)
      and reached[b].has(number)
  }

  var first: CircuitNumber? = none
  for breaker, boxes in reached {
    invariant if first is some(found) { reached.has(found) and not _rest.has(found) }
    invariant every done, its_boxes in reached {
      _rest.has(done) or its_boxes.has(number) == (first == done)
    }

    if not boxes.has(number) { continue }
    if first is some(other) { return :crossed(other, breaker) }
    first = breaker
  }

  if first is some(only) { :fed(only) } else { :unfed }
}

spec fn is_all_reached(job: Job, breaker: CircuitNumber, boxes: Set<BoxNumber>) -> Bool {
  every number: BoxNumber { boxes.has(number) == is_connected(job, breaker, number) }
}

fn reached_from(job: Job, breaker: CircuitNumber) -> Set<BoxNumber> {
  claim is_all_reached(job, breaker, result)

  var reached = first_boxes(job, breaker)

  loop {
    invariant every number in reached { is_connected(job, breaker, number) }
    invariant every number: BoxNumber {
      if has_home_run(job, breaker, number) { reached.has(number) }
    }

    var has_spread = false
    for at, run in job.runs {
      invariant every number in reached { is_connected(job, breaker, number) }
      invariant every number: BoxNumber {
        if has_home_run(job, breaker, number) { reached.has(number) }
      }

      invariant has_spread or every done in job.runs[..at] { not leads_out(done, reached) }

      if run.from is :box(a) and run.to is :box(b) and reached.has(a) != reached.has(b) {
        proof ends_are_alike(job, breaker, at, a, b)
        reached.add(a)
        reached.add(b)
        has_spread = true
      }
    }

    if not has_spread {
      prove every number: BoxNumber, hops: Hops {
        if leads_to(job, breaker, number, hops.count) { reached.has(number) }
      } by {
        nothing_is_missed(job, breaker, reached, number, hops.count)
      }

      return reached
    }
  }
}

// Returns the boxes that the breaker's home runs go to.
fn first_boxes(job: Job, breaker: CircuitNumber) -> Set<BoxNumber> {
  claim every number: BoxNumber { result.has(number) == has_home_run(job, breaker, number) }

  var numbers = Set<BoxNumber>()
  for box in job.boxes {
    if box.circuit == breaker
        and job.runs.any(run => run.touches(:panel) and run.touches(:box(box.number))) {
      numbers.add(box.number)
    }
  }

  numbers
}

// Gathers all that's worked out from a job, and makes the main claims about it.
import ./branches { find_branches, is_sound_branch }
import ./cables { Cable, cables_of, ends_at, has_cable_for_each_run, has_right_gauge }
import ./coverage { Coverage }
import ./fill {
  Fill, counts_every_wire, fill_of, has_exact_volume, has_only_known_cables, has_right_size,
  holds_all, is_in_box,
}
import ./flags {
  Flag, all_flags, flags_missing_spaces, flags_shared_spaces, flags_unused_picks, has_loop_flag,
  has_split_flag, has_unsuited_flag, is_left_outdoors,
}
import ./job { CircuitNumber, Group, Job, end_of, gauge_for, is_well_formed }
import ./limits { Gauge }
import ./schedule { Breaker, Legs, breakers_of, is_schedule_of, legs_of }
import ./suiting { is_suited }
import ./tracing { Feed, is_fed_by, trace_feeds }
import ./working { house_works, is_supplied, is_switching_right, is_worked_out }

// `feeds` and `fills` go with the job's boxes, and `cables` with its runs.
pub type Takeoff {
  pub readonly coverage: Coverage,
  pub readonly feeds: List<Feed>,
  pub readonly cables: List<Cable>,
  pub readonly fills: List<Fill>,
  pub readonly breakers: List<Breaker>,
  pub readonly legs: Legs,
  pub readonly flags: List<Flag>,
}

pub fn Takeoff.of(job: Job) -> Takeoff {
  proved require is_well_formed(job)

  // The gaps are those that `Coverage.of` finds, and each is flagged.
  claim result.coverage.gaps == Coverage.of(job).gaps
  claim every gap in 0..result.coverage.gaps.size { result.flags.has(:gap(gap)) }

  // A room that I've named and haven't exempted is flagged if it's open, and so isn't measured.
  claim every i in 0..job.labels.size {
    result.flags.has(:open_room(i)) == is_left_outdoors(job.labels[i], job, result.coverage.rooms)
  }

  // Every device traces back to exactly one breaker, which is its circuit's, or else it's flagged.
  claim every i in 0..job.boxes.size {
    is_fed_by(job, i, job.boxes[i].circuit) != result.flags.has(:feed(i))
  }

  // A box is flagged exactly when it doesn't suit the one breaker that feeds it, and no cable
  // without a ? joins a box to such a breaker.
  claim every i in 0..job.boxes.size {
    every breaker: CircuitNumber {
      result.flags.has(:unsuited(i, breaker))
        == (is_fed_by(job, i, breaker) and not is_suited(job, job.boxes[i].device, breaker))
    }
  }

  claim every cable in result.cables {
    every i in 0..job.boxes.size {
      if cable.is_known and ends_at(cable, end_of(job, i)) {
        is_fed_by(job, i, cable.circuit) and is_suited(job, job.boxes[i].device, cable.circuit)
      }
    }
  }

  // A box's cables are worked out, unless it's flagged, a loop is, or a box doesn't suit its
  // breaker.
  claim every i in 0..job.boxes.size {
    is_worked_out(job, result.cables, i)
      or result.flags.has(:feed(i))
      or has_loop_flag(result.flags)
      or has_unsuited_flag(result.flags, job.boxes[i].circuit)
  }

  // The cables that are worked out make the house work, but for a group that's flagged as split.
  claim every i in 0..job.boxes.size {
    if is_worked_out(job, result.cables, i) { is_supplied(job, result.cables, i) }
  }

  claim every group: Group {
    is_switching_right(job, result.cables, group) or has_split_flag(result.flags, group)
  }

  // Every run has its cable, at the right gauge, and every box is counted and sized from the cables
  // that end at it.
  claim has_cable_for_each_run(job, result.cables)
  claim every cable in result.cables { has_right_gauge(job, cable) }
  claim has_fill_for_each_box(job, result.cables, result.fills)

  // The box that I'm told to use is never too small. If I'm told of none, that's flagged.
  claim every i in 0..job.boxes.size {
    match result.fills[i].size {
      some(size) =>
        is_large_enough(size.units, job, i, result.cables) and not result.flags.has(:overfull(i))
      none => result.flags.has(:overfull(i))
    }
  }

  // I'm never given another size than the one that I picked without a flag, or flagged in vain.
  claim flags_unused_picks(job, result.fills, result.flags)

  // A box's size is marked as a guess, unless its cables are worked out.
  claim every i in 0..job.boxes.size {
    if result.fills[i].is_known { is_worked_out(job, result.cables, i) }
  }

  // No two breakers take one space, and none takes a space that the panel lacks, without a flag.
  claim is_schedule_of(job, result.breakers)
  claim flags_shared_spaces(job, result.flags)
    and flags_missing_spaces(job, result.breakers, result.flags)

  // The legs' totals add up to the schedule's load.
  claim result.legs.a + result.legs.b == result.breakers.sum(breaker => breaker.load)

  coverage = Coverage.of(job)
  feeds = trace_feeds(job)
  branches = find_branches(job, feeds)
  cables = cables_of(job, branches)
  fills = fills_of(job, cables)
  breakers = breakers_of(job, feeds)
  flags = all_flags(job, coverage, feeds, branches, cables, fills, breakers)

  proof house_works(job, branches, cables)
  prove every branch in branches {
    every stop in branch.stops {
      is_suited(job, stop.device, branch.breaker) or flags.has(:unsuited(stop.box, branch.breaker))
    }
  }

  prove every branch in branches {
    is_sound_branch(job, branch) or has_loop_flag(flags) or has_unsuited_flag(flags, branch.breaker)
  }

  Takeoff { coverage, feeds, cables, fills, breakers, legs: legs_of(breakers), flags }
}

fn fills_of(job: Job, cables: [Cable]) -> List<Fill> {
  claim has_fill_for_each_box(job, cables, result)

  job.boxes.map(box => fill_of(box, job.circuit(box.circuit).rating.gauge, cables, job.limits))
}

spec fn has_fill_for_each_box(job: Job, cables: [Cable], fills: [Fill]) -> Bool {
  fills.size == job.boxes.size and every i, box in job.boxes {
    counts_every_wire(fills[i], box, cables)
      and has_exact_volume(fills[i], box, gauge_for(job, box.circuit), cables, job.limits)
      and has_right_size(fills[i], box, job.limits)
      and fills[i].is_known == has_only_known_cables(box, cables)
  }
}

spec fn is_large_enough(volume: Int, job: Job, index: Size, cables: [Cable]) -> Bool {
  box = job.boxes.get(index) else return false
  every gauge: Gauge {
    if is_in_box(gauge, box, gauge_for(job, box.circuit), cables) {
      holds_all(volume, box, gauge, cables, job.limits)
    }
  }
}

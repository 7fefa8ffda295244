// What it means for a house's wiring to work, in terms of the job and its cables alone. Only the
// claims on `Takeoff.of` use this. A box is a position in the job's list.
part working_proof

import ./branches { Branch, are_branches_of, is_between, is_branch_of, is_on, is_sound_branch }
import ./cables { Cable, are_wired, ends_at, has_cable_for_each_run, is_installed }
import ./chains { has_switch, is_switched }
import ./conductors { Conductor, Wiring, is_carried, is_chained, is_working }
import ./job { End, Group, Job, end_of, is_well_formed }

spec data Hops { count: Int }

// Whether at most `hops` cables lead from one place to the other, each with this many wires of the
// conductor. A guess doesn't count, and nothing goes through the panel.
spec fn leads(
  cables: [Cable],
  conductor: Conductor,
  wires: Int,
  from: End,
  to: End,
  hops: Int,
) -> Bool {
  decreases hops

  from == to
    or (hops > 0 and to is :box(_) and any cable in cables {
      holds(cable, conductor, wires)
        and ends_at(cable, to)
        and leads(
          cables,
          conductor,
          wires,
          from,
          if cable.to == to { cable.from } else { cable.to },
          hops - 1,
        )
    })
}

spec fn holds(cable: Cable, conductor: Conductor, wires: Int) -> Bool {
  cable.is_known and cable.conductors.count_of(conductor) >= wires
}

spec fn rings_out(cables: [Cable], conductor: Conductor, wires: Int, from: End, to: End) -> Bool {
  any hops: Hops { leads(cables, conductor, wires, from, to, hops.count) }
}

// Whether the box has a cable that isn't marked as a guess.
pub spec fn is_worked_out(job: Job, cables: [Cable], box: Int) -> Bool {
  0 <= box < job.boxes.size
    and any cable in cables { cable.is_known and ends_at(cable, end_of(job, box)) }
}

// An outlet has a hot and a neutral from the panel. A lamp has a neutral, and so does a switch box
// if the limits ask for one. An appliance has what its supply calls for.
pub spec fn is_supplied(job: Job, cables: [Cable], box: Int) -> Bool {
  has_hot = rings_out(cables, :hot, 1, :panel, end_of(job, box))
  has_both_hots = rings_out(cables, :hot, 2, :panel, end_of(job, box))
  has_neutral = rings_out(cables, :neutral, 1, :panel, end_of(job, box))
  0 <= box < job.boxes.size and match job.boxes[box].device {
    :outlet(_) => has_hot and has_neutral
    :lamp(_) => has_neutral
    :switches(_, _) => has_neutral or not job.limits.has_neutral_at_switches
    :junction => true
    :appliance(_, appliance) => match appliance.supply {
      :volts_120 => has_hot and has_neutral
      :volts_240 => has_both_hots
      :volts_240_with_neutral => has_both_hots and has_neutral
    }
  }
}

pub spec fn is_switching_right(job: Job, cables: [Cable], group: Group) -> Bool {
  any chain: List<Size> { is_working_chain(job, cables, group, chain) }
}

// The chain has each of the group's switches once. The hot gets to the first, two travelers go from
// each to the next, and the switched leg goes from the last to each lamp, so flipping any one
// switch changes the lamps over. If there's no switch, the lamps get the hot.
spec fn is_working_chain(job: Job, cables: [Cable], group: Group, chain: [Size]) -> Bool {
  chain.all_distinct(box => box)
    and (every box: Size {
      chain.has(box)
        == (is_worked_out(job, cables, box) and has_switch(job.boxes[box].device, group))
    })
    and (chain.is_empty() or rings_out(cables, :hot, 1, :panel, end_of(job, chain[0])))
    and (every pair: Size {
      if pair + 1 < chain.size {
        rings_out(
          cables,
          :travelers(group, pair),
          2,
          end_of(job, chain[pair]),
          end_of(job, chain[pair + 1]),
        )
      }
    })
    and every lamp in 0..job.boxes.size {
      if is_worked_out(job, cables, lamp) and job.boxes[lamp].device == :lamp(group) {
        if chain.is_empty() {
          rings_out(cables, :hot, 1, :panel, end_of(job, lamp))
        } else {
          rings_out(
            cables,
            :switched(group),
            1,
            end_of(job, chain[chain.size - 1]),
            end_of(job, lamp),
          )
        }
      }
    }
}

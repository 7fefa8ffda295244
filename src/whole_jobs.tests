// Drawn jobs, followed from what the user enters to the cables that he's told to pull.
import random
import ./cables { Cable }
import ./conductors { Conductor }
import ./drawn_branches { GroupSize, drawn_branch, within_limit }
import ./every_order { expect_fewest }
import ./figures { cable_kind }
import ./job { CircuitNumber, Device, End, Group, Job, Run }
import ./samples { regrouped, switch, wired }
import ./takeoff { Takeoff }

// Each device comes with its parent.
type Tree = List<(Device, Size)>

// `runs` has the position in the job of the run to each stop of each tree.
type DrawnJob { job: Job, runs: List<List<Size>> }

// The trees' groups are kept apart by this much.
const groups_per_tree = 10

fn shuffled(edit rng: random.Rng, count: Size) -> List<Size> {
  var items = List.filled_by(count, item => Size(item))
  rng.shuffle(edit items)
  items
}

// Hangs each tree from a home run, on one of two breakers. The boxes are listed and numbered in any
// order, and the runs are drawn in any order and from either end.
fn drawn_job(seed: u64, trees: [Tree], neutrals: Bool) -> DrawnJob {
  var rng = random.new(seed)
  var boxes = List<(CircuitNumber, Device)>(), parents = List<Size?>(), firsts = List<Size>()
  for index, tree in trees {
    (first, circuit) = (boxes.size, 1 + rng.below(2))
    firsts.push(first)
    for stop, (device, parent) in tree {
      boxes.push((circuit, regrouped(device, group => group + index * groups_per_tree)))
      parents.push(if stop == 0 { none } else { first + parent })
    }
  }

  var job = wired(boxes, [])
  job.limits.has_neutral_at_switches = neutrals
  for index, number in shuffled(edit rng, boxes.size) { job.boxes[index].number = 3 * number + 2 }

  order = shuffled(edit rng, boxes.size)
  for box in order {
    here = End.box(job.boxes[box].number)
    source = parents[box].map(parent => End.box(job.boxes[parent].number)) else :panel
    job.runs.push(
      if rng.below(2) == 0 {
        Run { from: source, to: here }
      } else {
        Run { from: here, to: source }
      }
    )
  }

  rng.shuffle(edit job.boxes)
  job.check() catch refusal { panic("a bad sample: {refusal.message}") }
  runs: List<List<Size>> = List.filled_by(trees.size, tree => {
    List.filled_by(
      trees[tree].size,
      stop => order.find(firsts[tree] + stop) else panic("it has a run"),
    )
  })

  DrawnJob { job, runs }
}

// Returns the places that a conductor gets to, through cables that each have `wires` of it.
fn rung_out(cables: [Cable], conductor: Conductor, from: End, wires: Int = 1) -> Set<End> {
  carriers = cables.filter(cable => cable.conductors.count(each => each == conductor) == wires)
  var reached = Set.of([from])
  while carriers.first_where(cable => reached.has(cable.from) != reached.has(cable.to))
      is some(cable) {
    reached.extend([cable.from, cable.to])
  }

  reached
}

// Whether a chain that has come as far as the switch `last` can go on through each of the others,
// and then to the lamps. It isn't told the order, and finds one from the cables.
fn can_finish_chain(
  cables: [Cable],
  group: Group,
  pair: Size,
  last: End,
  others: [End],
  lamps: [End],
) -> Bool {
  if others.is_empty() {
    return rung_out(cables, :switched(group), last).has_all(Set.of(lamps))
  }

  reached = rung_out(cables, :travelers(group, pair), last, wires: 2)
  others.any(next => {
    reached.has(next)
      and can_finish_chain(
        cables,
        group,
        pair + 1,
        next,
        others.filter(other => other != next),
        lamps,
      )
  })
}

fn boxes_where(job: Job, is_wanted: fn(Device) -> Bool) -> List<End> {
  job.boxes.filter(box => is_wanted(box.device)).map(box => End.box(box.number))
}

fn expect_house_works(job: Job) {
  cables = Takeoff.of(job).cables
  (live, neutral) = (rung_out(cables, :hot, :panel), rung_out(cables, :neutral, :panel))
  expect cables.all(cable => cable.is_known and cable.conductors.size >= 2)

  for box in job.boxes {
    here = End.box(box.number)
    match box.device {
      :outlet(_) | :appliance(_, _) => expect live.has(here) and neutral.has(here)
      :lamp(_) => expect neutral.has(here)
      :switches(_, _) => expect neutral.has(here) or not job.limits.has_neutral_at_switches
      :junction => if job.runs.count(run => run.from == here or run.to == here) == 1 {
        expect live.has(here) and neutral.has(here)
      }
    }
  }

  for group in Set.of(job.boxes.flat_map(box => box.device.groups())) {
    lamps = boxes_where(job, device => device == :lamp(group))
    switches = boxes_where(job, device => device is :switches(_, groups) and groups.has(group))
    if switches.is_empty() {
      expect lamps.all(lamp => live.has(lamp))
      continue
    }

    expect switches.any(first => {
      live.has(first)
        and can_finish_chain(
          cables,
          group,
          0,
          first,
          switches.filter(other => other != first),
          lamps,
        )
    })
  }
}

type LargeGroupSize = Int where 1 <= it <= 8

test "in a whole job, every outlet is live, and every switch works its lamps" (
  seeds: [u64; 3],
  sizes: [[LargeGroupSize; 3]; 2],
  neutrals: Bool,
) {
  set_time_limit(120s)
  trees = List.filled_by(2, tree => drawn_branch(seeds[tree], sizes[tree].map(size => Size(size))))
  expect_house_works(drawn_job(seeds[2], trees, neutrals).job)
}

fn expect_fewest_in_job(seed: u64, trees: [Tree], neutrals: Bool) {
  drawn = drawn_job(seed, trees, neutrals)
  cables = Takeoff.of(drawn.job).cables
  for index, tree in trees {
    expect_fewest(tree, neutrals, drawn.runs[index].map(run => Int(cables[run].conductors.size)))
  }
}

test "in a whole job, no other order of a home run's switches takes fewer conductors" (
  seeds: [u64; 3],
  sizes: [GroupSize; 5],
  groups: u8,
  neutrals: Bool,
) {
  set_time_limit(120s)
  trees = [
    drawn_branch(seeds[0], within_limit(sizes[..1 + groups % 4])),
    drawn_branch(seeds[1], [sizes[4]]),
  ]
  expect_fewest_in_job(seeds[2], trees, neutrals)
}

// The chain is from stop 0 to stop 5, and passes a side road that forks, with two switches on each
// fork. The travelers would go down a fork twice if the stops weren't in depth-first order.
test "in a whole job, the travelers go down each fork of a side road only once" {
  junction = Device.junction
  way: Tree = [(switch, 0), (junction, 0), (junction, 1), (junction, 2), (junction, 3), (switch, 4)]
  side_road: Tree = [(junction, 2), (switch, 7), (switch, 8), (switch, 7), (switch, 10)]
  for seed in 0..8 {
    expect_fewest_in_job(u64(seed), [way + [(Device.lamp(1), Size(5))] + side_road], seed % 2 == 0)
  }
}

test "in a whole job, other letters change no cable's kind and no box's count" (
  seeds: [u64; 4],
  sizes: [[GroupSize; 7]; 2],
  neutrals: Bool,
) {
  set_time_limit(120s)
  trees = List.filled_by(2, tree => drawn_branch(seeds[tree], within_limit(sizes[tree])))
  job = drawn_job(seeds[2], trees, neutrals).job

  var rng = random.new(seeds[3]), relettered = copy job
  letters = shuffled(edit rng, trees.size * groups_per_tree)
  for edit box in relettered.boxes {
    box.device = regrouped(box.device, group => letters[group] + 1)
  }

  (before, after) = (Takeoff.of(job), Takeoff.of(relettered))
  expect after.cables.map(cable => cable_kind(cable))
    == before.cables.map(cable => cable_kind(cable))
  expect after.fills == before.fills
}

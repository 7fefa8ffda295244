import ./grid { Point, Side }
import ./rooms { Rooms }
import ./samples { Patch, generated_plan, plan_of }
import ./plan { Plan }

fn face(x: Int, y: Int, side: Side) -> Face { Face { at: Point { x, y }, side } }

fn gaps_in(plan: Plan, outlets: [Face], reach: Reach) -> List<Gap> {
  Rooms.find(plan).wall_lines(plan).flat_map(line => gaps_along(line, Set.of(outlets), reach))
}

fn gap_lengths(rows: [Text], outlets: [Face], reach: Reach) -> List<Int> {
  gaps_in(plan_of(rows), outlets, reach).map(gap => gap.inches).sorted()
}

test "outlets may be twice the reach apart, and not an inch more" {
  expect out_of_reach(288, false, [72, 216], 72).is_empty()
  expect out_of_reach(289, false, [72, 217], 72) == [Stretch { from: 144, to: 145 }]
}

test "a wall with no outlet is one gap" {
  expect gap_lengths(["#####", "#   #", "#   #", "#####"], [], 72) == [60]
  expect gap_lengths(["#####", "#   #", "#   #", "##D##"], [], 72) == [54]
}

test "an outlet reaches around corners, both ways around a room with no doorway" {
  expect gap_lengths(["#####", "#   #", "#   #", "#####"], [face(2, 2, :south)], 24) == [12]
  expect gap_lengths(["#####", "#   #", "#   #", "#####"], [face(2, 2, :south)], 30).is_empty()
}

test "an outlet doesn't reach across a doorway" {
  expect gap_lengths(["#####", "#   #", "#   #", "##D##"], [face(1, 2, :south)], 24) == [27]
}

test "an outlet doesn't reach through its wall into the next room" {
  expect gap_lengths(["#####", "# # #", "#####"], [face(1, 1, :east)], 72) == [24]
}

// A face's two ends, as corners of the grid.
fn ends(wall: Face) -> [(Int, Int); 2] {
  (x, y) = (wall.at.x, wall.at.y)
  match wall.side {
    :north => [(x, y), (x + 1, y)]
    :east => [(x + 1, y), (x + 1, y + 1)]
    :south => [(x, y + 1), (x + 1, y + 1)]
    :west => [(x, y), (x, y + 1)]
  }
}

// Whether a cord laid along the baseboard can go straight from one face to the other. They have to
// meet, and it can't squeeze between two walls that touch at their corners.
fn are_joined(plan: Plan, a: Face, b: Face) -> Bool {
  if a == b or not ends(a).any(end => ends(b).has(end)) { return false }
  if a.at.x == b.at.x or a.at.y == b.at.y { return true }
  plan.at(Point { x: a.at.x, y: b.at.y }) is :floor
    or plan.at(Point { x: b.at.x, y: a.at.y }) is :floor
}

// The model lays a cord from each outlet, a face at a time, and never follows a wall line.
test "the gaps are the walls that a cord can't be laid to" (
  patches: [Patch; 30],
  picks: [u8; 3],
  extra_reach: u8,
) {
  plan = generated_plan(patches)
  var walls = List<Face>()
  for x in 1..=6 {
    for y in 1..=5 {
      for side in Side.all {
        at = Point { x, y }
        if plan.at(at) is :floor and plan.at(at.step(side)) is :wall {
          walls.push(Face { at, side })
        }
      }
    }
  }

  if walls.is_empty() { return }
  outlets = picks.map(pick => walls[pick % walls.size])

  // An outlet is at the middle of its face, so this reaches exactly `steps` more faces each way.
  steps = 2 + Int(extra_reach) % 5
  var served = Set.of(outlets)
  for _ in 0..steps {
    served.extend(walls.filter(wall => served.any(other => are_joined(plan, wall, other))))
  }

  gaps = gaps_in(plan, outlets, steps * 6 + 3)
  unserved = walls.filter(wall => not served.has(wall))
  expect Set.of(gaps.flat_map(gap => gap.faces)) == Set.of(unserved)
  expect gaps.sum(gap => gap.inches) == unserved.size * 6
}

import ./samples { Patch, generated_plan, plan_of }

// Returns each wall line's room, its length in squares, and whether it's a ring.
fn measure(rows: [Text]) -> List<(Int, Int, Bool)> {
  plan = plan_of(rows)
  Rooms.find(plan)
    .wall_lines(plan)
    .map(line => (Int(line.room), Int(line.faces.size), line.is_ring))
}

test "a room with no doorway has one ring of wall" {
  expect measure(["#####", "#   #", "#   #", "#####"]) == [(0, 10, true)]
}

test "the wall starts afresh at each doorway" {
  expect measure(["#####", "#   #", "#   #", "##D##"]) == [(0, 9, false)]
  expect measure(["#####", "D   #", "#   #", "##D##"]) == [(0, 2, false), (0, 6, false)]
}

test "a doorway divides two rooms, and each has its own side of the wall" {
  expect measure(["######", "# #  #", "# D  #", "######"]) == [(0, 5, false), (1, 7, false)]
}

test "a stub of wall is measured down one side, across its end and back" {
  expect measure(["#####", "# # #", "#   #", "#####"]) == [(0, 12, true)]
}

test "a pillar is a ring of its own" {
  expect measure(["#####", "#   #", "# # #", "#   #", "#####"]) == [(0, 12, true), (0, 4, true)]
}

test "a room that's open to the outdoors isn't one, and its loose ends are found" {
  plan = plan_of(["#####", "#   #", "#   #", "## ##"])
  rooms = Rooms.find(plan)
  expect rooms.count == 0
  expect rooms.loose_ends(plan) == [Point { x: 1, y: 3 }, Point { x: 3, y: 3 }]
}

test "a stub indoors isn't a loose end" {
  plan = plan_of(["#####", "# # #", "#   #", "#####"])
  expect Rooms.find(plan).loose_ends(plan).is_empty()
}

test "every face of every indoor wall is in exactly one line" (patches: [Patch; 30]) {
  plan = generated_plan(patches)
  rooms = Rooms.find(plan)
  lines = rooms.wall_lines(plan)
  for x in 1..=6 {
    for y in 1..=5 {
      at = Point { x, y }
      expect (rooms.at(at) is not none) == (plan.at(at) is :floor)
      for side in Side.all {
        is_face = plan.at(at) is :floor and plan.at(at.step(side)) is :wall
        found = lines.sum(line => line.faces.count(face => face == Face { at, side }))
        expect found == if is_face { 1 } else { 0 }
      }
    }
  }

  for line in lines {
    expect line.faces.all(face => rooms.at(face.at) == line.room)
  }
}

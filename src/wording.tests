import ./editing
import ./grid { Area }
import ./samples { plan_of }

test "a run's conductors are named for their own groups" {
  (pair_a, next_pair_a) = (Conductor.travelers(1, 0), Conductor.travelers(1, 1))
  pair_b = Conductor.travelers(2, 0)
  expect conductor_list([
    :hot,
    pair_a,
    pair_a,
    next_pair_a,
    next_pair_a,
    pair_b,
    pair_b,
    :switched(2),
  ]) == "hot, 4 travelers a, 2 travelers b, switched b"
}

test "both hots are named" {
  expect conductor_list([:hot, :hot, :neutral]) == "2 hots, neutral"
}

test "each gap is given with its own room and length" {
  var job = Job { plan: plan_of(["#######", "# D   #", "# #   #", "#######"]) }
  editing.name_room(edit job, Point { x: 1, y: 1 }, "Closet")
  editing.name_room(edit job, Point { x: 3, y: 1 }, "Hall")
  takeoff = Takeoff.of(job)
  expect takeoff.flags.map(flag => explain(flag, job, takeoff).1) == [
    `Closet: 2'6" of wall is out of reach of an outlet.`,
    `Hall: 4'6" of wall is out of reach of an outlet.`,
  ]
}

test "a named room that's open to the outdoors is flagged, though no wall has a loose end" {
  between_two_rooms: List<Text> = ["#########", "# #   # #", "#########"]
  thick_walled: List<Text> = ["#########", "#########", "##     ##", "#########", "#########"]
  closed = each(between_two_rooms, thick_walled)
  middle = Point { x: 4, y: closed.size / 2 }
  var job = Job { plan: plan_of(closed) }
  editing.name_room(edit job, middle, "Kitchen")
  job.plan.erase(Area { left: 3, top: 0, right: 5, bottom: middle.y })

  takeoff = Takeoff.of(job)
  expect takeoff.flags
    .map(flag => explain(flag, job, takeoff))
    .has((middle, "Kitchen is open to the outdoors, so it isn't measured."))
}

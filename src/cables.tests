import ./branches { find_branches }
import ./figures { cable_kind }
import ./grid { Area }
import ./job { Circuit, Device, Run, WiringBox }
import ./rooms { Face, Rooms }
import ./samples { outlet, plan_of, wired }
import ./tracing { trace_feeds }

fn cables_for(job: Job) -> List<Cable> { cables_of(job, find_branches(job, trace_feeds(job))) }

// The boxes are 24 inches apart, and each end has a tail of 12.
fn two_outlets() -> Job { wired([(1, outlet), (1, outlet)], [(0, 1), (1, 2)]) }

test "a run along a wall climbs only from one box's height to the other's" {
  expect cables_for(two_outlets()).map(cable => cable.inches) == [24 + (60 - 16) + 24, 24 + 24]
}

test "a run goes overhead to cross the floor" {
  var job = two_outlets()
  job.runs[1].bends = [Point { x: 4, y: 3 }]
  expect cables_for(job)[1].inches == 48 + 2 * (96 - 16) + 24
}

test "a run goes overhead to pass a doorway" {
  var job = two_outlets()
  job.plan.open_doorway(Area { left: 6, top: 0, right: 6, bottom: 0 })
  expect cables_for(job)[1].inches == 24 + 2 * (96 - 16) + 24
}

test "a run stays in its wall if a box is beside a doorway that it doesn't pass" {
  var job = two_outlets()
  job.plan = plan_of(["#########", "         D", "         D"])
  expect cables_for(job)[1].inches == 24 + 24
}

test "a run goes overhead to pass a narrow opening, or to cross a narrow passage" {
  var job = two_outlets()
  job.plan = plan_of(["#####  ##"])
  expect cables_for(job)[1].inches == 24 + 2 * (96 - 16) + 24

  job.plan = plan_of(["#########", "", "", "#########"])
  job.boxes[1].at.y = 2
  job.boxes[1].device = :outlet(:south)
  expect cables_for(job)[1].inches == 30 + 2 * (96 - 16) + 24
}

type RoomSide = Int where 3 <= it <= 6

// `faces` go once around the room, so this knows what a run passes without looking at its route.
test "a run around a room is in the studs exactly when the wall that it follows is unbroken" (
  width: RoomSide,
  height: RoomSide,
  holes: [(u8, Bool); 3],
  ends: [u8; 2],
  is_reversed: Bool,
) {
  var job = Job {}
  job.plan.build_walls(Area { left: 0, top: 0, right: width + 1, bottom: height + 1 })
  faces = Rooms.find(job.plan).wall_lines(job.plan)[0].faces
  for (pick, is_doorway) in holes {
    face = faces[pick % faces.size]
    hole = Area.between(face.at.step(face.side), face.at.step(face.side))
    if is_doorway { job.plan.open_doorway(hole) } else { job.plan.erase(hole) }
  }

  var passed =
    (faces + faces)[ends[0] % faces.size..].first_items(1 + ends[1] % faces.size).map(face => face)
  if is_reversed { passed.reverse() }
  is_unbroken = passed.all(face => job.plan.at(face.at.step(face.side)) is :wall)
  job.boxes = [outlet_on(passed[0], 1), outlet_on(passed[passed.size - 1], 2)]
  job.runs = [Run { from: :box(1), to: :box(2), bends: passed.map(face => face.at) }]

  // The editor refuses an outlet with no wall behind it, and two on one square.
  job.check() catch _ { return }
  expect cables_for(job)[0].is_overhead == not is_unbroken
}

fn outlet_on(face: Face, number: Int) -> WiringBox {
  WiringBox { number, at: face.at, circuit: 1, device: :outlet(face.side) }
}

test "the gauge suits the breaker that really feeds the run" {
  var job = wired([(2, outlet), (1, outlet), (1, outlet)], [(0, 1), (1, 2), (2, 3)])
  job.circuits = [Circuit { number: 2, rating: :amps_20 }]
  expect cables_for(job).map(cable => cable_kind(cable)) == ["12/2", "12/2", "12/2"]
}

test "conductors aren't known on a run that's unfed, crossed or in a loop" {
  boxes: List<(CircuitNumber, Device)> = [(1, outlet), (1, outlet), (2, outlet)]
  expect cables_for(wired(boxes, [(0, 1), (2, 3)])).map(cable => cable.is_known) == [true, false]
  expect cables_for(wired(boxes, [(0, 1), (0, 3), (1, 3)])).all(cable => not cable.is_known)
  expect cables_for(wired(boxes, [(0, 1), (0, 2), (1, 2)])).all(cable => not cable.is_known)
}

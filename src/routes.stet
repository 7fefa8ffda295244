// Where each cable run lies on the plan.
import ./grid { Point, Side }
import ./job { Job }
import ./plan { Plan }

// Returns every square along the way. Each leg goes east or west first, and then north or south.
pub fn squares_through(from: Point, bends: [Point], to: Point) -> List<Point> {
  var squares: List<Point> = [from], at = from
  for target in bends + [to] {
    while at != target {
      if at.x != target.x {
        at.x += (target.x - at.x).sign()
      } else {
        at.y += (target.y - at.y).sign()
      }

      squares.push(at)
    }
  }

  squares
}

// Returns the squares of each of the job's runs.
pub fn routes_of(job: Job) -> List<List<Point>> {
  claim result.size == job.runs.size

  places = job.places()
  job.runs.map(run => squares_through(places[run.from], run.bends, places[run.to]))
}

// Whether a cable can go through the studs, which takes one unbroken wall beside the whole route.
// `from` and `to` are the walls that its boxes are mounted on, and none stands for any wall nearby.
pub fn keeps_to_wall(plan: Plan, route: [Point], from: Side?, to: Side?) -> Bool {
  // These are the squares of wall that the cable can have got to.
  var studs = walls_at_end(plan, route[0], from)
  for point in route {
    nearby = walls_around(plan, point)
    while nearby.first_where(wall => not studs.has(wall) and studs.any(stud => stud.touches(wall)))
        is some(next) {
      studs.push(next)
    }

    studs.retain(stud => nearby.has(stud))
    if studs.is_empty() or plan.at(point) is :doorway { return false }
  }

  walls_at_end(plan, route[route.size - 1], to).any(wall => studs.has(wall))
}

fn walls_at_end(plan: Plan, at: Point, mount: Side?) -> List<Point> {
  if mount is some(side) { [at.step(side)] } else { walls_around(plan, at) }
}

// Of this square and the eight around it, returns those that are wall.
fn walls_around(plan: Plan, point: Point) -> List<Point> {
  List
    .filled_by(9, i => Point { x: point.x + i % 3 - 1, y: point.y + i / 3 - 1 })
    .filter(square => plan.at(square) is :wall)
}

test "a route goes across and then down, through each bend" {
  squares = squares_through(Point { x: 0, y: 0 }, [Point { x: 1, y: 1 }], Point { x: 0, y: 2 })
  expect squares.map(square => (square.x, square.y)) == [(0, 0), (1, 0), (1, 1), (0, 1), (0, 2)]
}

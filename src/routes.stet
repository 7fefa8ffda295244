// Where each cable run lies on the plan.
import ./grid { Point }
import ./job { Job }

// Returns every square along the way. Each leg goes east or west first, and then north or south.
pub fn squares_through(from: Point, bends: [Point], to: Point) -> List<Point> {
  var squares: List<Point> = [from], at = from
  for target in bends + [to] {
    while at != target {
      if at.x != target.x {
        at.x += (target.x - at.x).sign()
      } else {
        at.y += (target.y - at.y).sign()
      }

      squares.push(at)
    }
  }

  squares
}

// Returns the squares of each of the job's runs.
pub fn routes_of(job: Job) -> List<List<Point>> {
  claim result.size == job.runs.size

  places = job.places()
  job.runs.map(run => squares_through(places[run.from], run.bends, places[run.to]))
}

test "a route goes across and then down, through each bend" {
  squares = squares_through(Point { x: 0, y: 0 }, [Point { x: 1, y: 1 }], Point { x: 0, y: 2 })
  expect squares.map(square => (square.x, square.y)) == [(0, 0), (1, 0), (1, 1), (0, 1), (0, 2)]
}

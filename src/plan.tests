type Near = Int where -4 <= it <= 4
type Stroke = walls | doorway | erase

fn area(left: Int, top: Int, right: Int, bottom: Int) -> Area { Area { left, top, right, bottom } }

test "a room is an outline, and a doorway opens only its walls" {
  var plan = Plan.new()
  plan.build_walls(area(-1, -1, 3, 1))
  plan.open_doorway(area(0, 0, 1, 2))
  expect plan == Plan { corner: Point { x: -1, y: -1 }, rows: ["#####", "#   #", "#DD##"] }
}

test "erasing everything leaves an empty plan" {
  var plan = Plan.new()
  plan.build_walls(area(2, 2, 9, 2))
  plan.erase(area(0, 0, 9, 9))
  expect plan == Plan.new() and plan.bounds() is none
}

test "a plan agrees with a map of squares" (strokes: List<(Stroke, Near, Near, Near, Near)>) {
  var plan = Plan.new(), model = Map<(Int, Int), Square>()
  for (stroke, x1, y1, x2, y2) in strokes {
    covered = Area.between(Point { x: x1, y: y1 }, Point { x: x2, y: y2 })
    match stroke {
      :walls => plan.build_walls(covered)
      :doorway => plan.open_doorway(covered)
      :erase => plan.erase(covered)
    }

    for x in min(x1, x2)..=max(x1, x2) {
      for y in min(y1, y2)..=max(y1, y2) {
        match stroke {
          :walls => if x == x1 or x == x2 or y == y1 or y == y2 {
            if x1 == x2 or y1 == y2 or model.get((x, y)) != :doorway { model[(x, y)] = :wall }
          }
          :doorway => if model.get((x, y)) is some(:wall) { model[(x, y)] = :doorway }
          :erase => model[(x, y)] = :floor
        }
      }
    }
  }

  for x in -5..=5 {
    for y in -5..=5 {
      expect plan.at(Point { x, y }) == (model.get((x, y)) else :floor)
    }
  }
}

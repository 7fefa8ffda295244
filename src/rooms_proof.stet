// What holds partway through flooding the rooms and walking their walls.
part of rooms

spec fn is_inside(area: Area, x: Int, y: Int) -> Bool {
  area.left <= x <= area.right and area.top <= y <= area.bottom
}

spec fn is_bordered(area: Area, walls: Area) -> Bool {
  area.left == walls.left - 1
    and area.right == walls.right + 1
    and area.top == walls.top - 1
    and area.bottom == walls.bottom + 1
}

// What's known when the search for rooms has come to this square.
spec fn is_flooded_up_to(rooms: Rooms, plan: Plan, walls: Area, next_x: Int, next_y: Int) -> Bool {
  corner = Point { x: rooms.area.left, y: rooms.area.top }
  is_bordered(rooms.area, walls)
    and is_settled(rooms, plan)
    and (every x: Int, y: Int {
      match region_at(rooms, x, y) {
        :unknown => not is_inside(rooms.area, x, y)
          or (is_inside(walls, x, y)
            and (not is_floor(plan, x, y) or y > next_y or (y == next_y and x >= next_x)))
        :outdoors => can_walk(plan, corner, x, y)
        :room(number) => number < rooms.count and is_inside(walls, x, y)
      }
    })
    and every room in 0..rooms.count {
      any start: Point { is_one_patch(plan, rooms, room, start) }
    }
}

// No flood has stopped short of a wall.
spec fn is_settled(rooms: Rooms, plan: Plan) -> Bool {
  every x: Int, y: Int {
    region_at(rooms, x, y) is :unknown
      or (is_floor(plan, x, y) and every side: Side { has_spread(rooms, plan, x, y, side) })
  }
}

spec fn has_spread(rooms: Rooms, plan: Plan, x: Int, y: Int, side: Side) -> Bool {
  if is_inside(rooms.area, x + side.dx, y + side.dy) and is_floor(plan, x + side.dx, y + side.dy) {
    region_at(rooms, x + side.dx, y + side.dy) == region_at(rooms, x, y)
  }
}

// Only unknown floor that can be walked to from `start` has changed, and it's now in `region`.
spec fn is_flooded_from(
  before: Rooms,
  after: Rooms,
  plan: Plan,
  start: Point,
  region: Region,
) -> Bool {
  after.area == before.area
    and after.count == before.count
    and region_at(after, start.x, start.y) == region
    and every x: Int, y: Int {
      region_at(after, x, y) == region_at(before, x, y)
        or (region_at(before, x, y) is :unknown
          and region_at(after, x, y) == region
          and is_floor(plan, x, y)
          and can_walk(plan, start, x, y))
    }
}

spec fn is_new(before: Rooms, after: Rooms, x: Int, y: Int) -> Bool {
  region_at(after, x, y) != region_at(before, x, y)
}

proof fn border_is_outdoors(rooms: Rooms, plan: Plan, walls: Area) {
  require is_bordered(rooms.area, walls),
    is_settled(rooms, plan),
    region_at(rooms, rooms.area.left, rooms.area.top) is :outdoors
  require every x: Int, y: Int { is_floor(plan, x, y) or is_inside(walls, x, y) }
  claim every x: Int, y: Int {
    if is_inside(rooms.area, x, y) and not is_inside(walls, x, y) {
      region_at(rooms, x, y) is :outdoors
    }
  } by {
    border_square_is_outdoors(rooms, plan, walls, x, y)
  }
}

proof fn border_square_is_outdoors(rooms: Rooms, plan: Plan, walls: Area, x: Int, y: Int) {
  require is_bordered(rooms.area, walls),
    is_settled(rooms, plan),
    region_at(rooms, rooms.area.left, rooms.area.top) is :outdoors
  require every across: Int, down: Int {
    is_floor(plan, across, down) or is_inside(walls, across, down)
  }

  require is_inside(rooms.area, x, y), not is_inside(walls, x, y)
  claim region_at(rooms, x, y) is :outdoors
  decreases x - rooms.area.left + y - rooms.area.top

  if x > rooms.area.left and (y == rooms.area.top or y == rooms.area.bottom) {
    border_square_is_outdoors(rooms, plan, walls, x - 1, y)
  } else if y > rooms.area.top {
    border_square_is_outdoors(rooms, plan, walls, x, y - 1)
  }
}

// The faces that have been seen make whole walks, and those of wall are on the lines.
spec fn are_lines_of(plan: Plan, rooms: Rooms, lines: [WallLine], seen: Set<Face>) -> Bool {
  (every line in lines {
    is_wall_line(plan, line) and every face in line.faces {
      seen.has(face) and room_of(rooms, face.at.x, face.at.y) == line.room
    }
  })
    and share_no_face(lines)
    and (every face in seen {
      if is_wall(plan, face) { is_on_a_line(lines, face) }
    })
    and every a: Face, b: Face {
      if seen.has(b) and follows(plan, a, b) { seen.has(a) }
    }
}

spec fn has_seen_up_to(rooms: Rooms, plan: Plan, seen: Set<Face>, x: Int, y: Int) -> Bool {
  every face: Face {
    if is_face(plan, face)
        and room_of(rooms, face.at.x, face.at.y) is not none
        and (face.at.y < y or (face.at.y == y and face.at.x < x)) {
      seen.has(face)
    }
  }
}

spec fn is_whole_walk(plan: Plan, faces: [Face]) -> Bool {
  is_unbroken(plan, faces)
    and follows(plan, faces[faces.size - 1], faces[0])
    and faces.all_distinct(face => face)
}

spec fn are_pieces_of(plan: Plan, lines: [WallLine], room: Size, faces: [Face]) -> Bool {
  share_no_face(lines) and every line in lines {
    is_wall_line(plan, line) and line.room == room and every face in line.faces { faces.has(face) }
  }
}

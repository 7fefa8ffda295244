// What a wall line and a room are, in terms of the plan's geometry alone. Only claims use this.
import ./grid { Point, Side }
import ./plan { Plan, Square, square_at }
import ./rooms { Face, Rooms, WallLine, room_of }

// An unbroken length of wall. Each face meets the next, and it has either come back to its start,
// or has a doorway at both ends.
pub spec fn is_wall_line(plan: Plan, line: WallLine) -> Bool {
  faces = line.faces
  is_unbroken(plan, faces)
    and faces.all_distinct(face => face)
    and (every face in faces { is_wall(plan, face) })
    and if line.is_ring {
      follows(plan, faces[faces.size - 1], faces[0])
    } else {
      (any before: Face {
        follows(plan, before, faces[0]) and behind(plan, before) is :doorway
      })
        and any after: Face {
          follows(plan, faces[faces.size - 1], after) and behind(plan, after) is :doorway
        }
    }
}

pub spec fn is_unbroken(plan: Plan, faces: [Face]) -> Bool {
  faces.size > 0 and every i in 1..faces.size { follows(plan, faces[i - 1], faces[i]) }
}

// Whether `b` begins at the corner of the grid where `a` ends. The way from one to the other can't
// squeeze between two walls that touch at their corners.
pub spec fn follows(plan: Plan, a: Face, b: Face) -> Bool {
  is_face(plan, a)
    and is_face(plan, b)
    and right_end(a) == left_end(b)
    and (is_floor(plan, a.at.x, b.at.y) or is_floor(plan, b.at.x, a.at.y))
}

spec data Corner { x: Int, y: Int }

spec fn left_end(face: Face) -> Corner {
  Corner {
    x: face.at.x + if face.side is :east | :south { 1 } else { 0 },
    y: face.at.y + if face.side is :south | :west { 1 } else { 0 },
  }
}

spec fn right_end(face: Face) -> Corner {
  Corner {
    x: face.at.x + if face.side is :north | :east { 1 } else { 0 },
    y: face.at.y + if face.side is :east | :south { 1 } else { 0 },
  }
}

pub spec fn is_floor(plan: Plan, x: Int, y: Int) -> Bool { square_at(plan, x, y) is :floor }

pub spec fn behind(plan: Plan, face: Face) -> Square {
  square_at(plan, face.at.x + face.side.dx, face.at.y + face.side.dy)
}

// Whether it looks from the floor at a wall or a doorway.
pub spec fn is_face(plan: Plan, face: Face) -> Bool {
  is_floor(plan, face.at.x, face.at.y) and behind(plan, face) is not :floor
}

pub spec fn is_wall(plan: Plan, face: Face) -> Bool {
  is_face(plan, face) and behind(plan, face) is :wall
}

pub spec fn is_on_a_line(lines: [WallLine], face: Face) -> Bool {
  any line in lines { line.faces.has(face) }
}

pub spec fn share_no_face(lines: [WallLine]) -> Bool {
  every j in 0..lines.size {
    every i in 0..j {
      every face in lines[j].faces { not lines[i].faces.has(face) }
    }
  }
}

// A wall never forks, so only one face comes before another.
pub proof fn one_face_precedes(plan: Plan, a: Face, other: Face, b: Face) {
  require follows(plan, a, b), follows(plan, other, b)
  claim a == other
}

// The rooms are the patches of floor that can't be walked to from outdoors.
pub spec fn are_rooms_of(plan: Plan, rooms: Rooms) -> Bool {
  stop_only_at_walls(plan, rooms)
    and (every x: Int, y: Int {
      if is_floor(plan, x, y) and room_of(rooms, x, y) is none { is_outdoors(plan, x, y) }
    })
    and (every x: Int, y: Int {
      if room_of(rooms, x, y) is some(room) { room < rooms.count }
    })
    and every room in 0..rooms.count {
      any start: Point { is_one_patch(plan, rooms, room, start) }
    }
}

// A room is all floor, and takes in any floor that's next to it.
pub spec fn stop_only_at_walls(plan: Plan, rooms: Rooms) -> Bool {
  every x: Int, y: Int {
    if room_of(rooms, x, y) is some(room) {
      is_floor(plan, x, y) and every side: Side {
        if is_floor(plan, x + side.dx, y + side.dy) {
          room_of(rooms, x + side.dx, y + side.dy) == room
        }
      }
    }
  }
}

pub spec fn is_one_patch(plan: Plan, rooms: Rooms, room: Int, start: Point) -> Bool {
  every x: Int, y: Int {
    if room_of(rooms, x, y) is some(its) and its == room { can_walk(plan, start, x, y) }
  }
}

pub spec fn is_outdoors(plan: Plan, x: Int, y: Int) -> Bool {
  is_in_the_open(plan, x, y) or any start: Point {
    is_in_the_open(plan, start.x, start.y) and can_walk(plan, start, x, y)
  }
}

// Whether its whole row or its whole column is floor.
pub spec fn is_in_the_open(plan: Plan, x: Int, y: Int) -> Bool {
  (every across: Int { is_floor(plan, across, y) }) or every down: Int { is_floor(plan, x, down) }
}

pub spec fn can_walk(plan: Plan, start: Point, x: Int, y: Int) -> Bool {
  any steps: Steps { is_within_steps(plan, start, x, y, steps.count) }
}

spec data Steps { count: Int }

spec fn is_within_steps(plan: Plan, start: Point, x: Int, y: Int, steps: Int) -> Bool {
  decreases steps

  is_floor(plan, x, y)
    and ((x == start.x and y == start.y)
      or (steps > 0 and any side: Side {
        is_within_steps(plan, start, x - side.dx, y - side.dy, steps - 1)
      }))
}

proof fn walks_within(plan: Plan, start: Point, x: Int, y: Int, steps: Steps) {
  require is_within_steps(plan, start, x, y, steps.count)
  claim can_walk(plan, start, x, y)
}

pub proof fn walk_begins(plan: Plan, start: Point) {
  require is_floor(plan, start.x, start.y)
  claim can_walk(plan, start, start.x, start.y)
}

pub proof fn walk_goes_on(plan: Plan, start: Point, from: Point, side: Side) {
  require can_walk(plan, start, from.x, from.y), is_floor(plan, from.x + side.dx, from.y + side.dy)
  claim can_walk(plan, start, from.x + side.dx, from.y + side.dy)

  prove every steps: Steps {
    if is_within_steps(plan, start, from.x, from.y, steps.count) {
      can_walk(plan, start, from.x + side.dx, from.y + side.dy)
    }
  } by {
    walks_within(plan, start, from.x + side.dx, from.y + side.dy, Steps {
      count: max(steps.count, 0) + 1,
    })
  }
}

pub proof fn walk_stays_in_its_room(plan: Plan, rooms: Rooms, faces: [Face], room: Size, at: Int) {
  require stop_only_at_walls(plan, rooms), is_unbroken(plan, faces), 0 <= at < faces.size
  require room_of(rooms, faces[0].at.x, faces[0].at.y) == room
  claim room_of(rooms, faces[at].at.x, faces[at].at.y) == room
  decreases at

  if at > 0 { walk_stays_in_its_room(plan, rooms, faces, room, at - 1) }
}

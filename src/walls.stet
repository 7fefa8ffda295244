// What a wall line is, in terms of the plan's geometry alone. Only claims use this.
import ./plan { Plan, Square, square_at }
import ./rooms { Face, WallLine }

// An unbroken length of wall. Each face meets the next, and it has either come back to its start,
// or has a doorway at both ends.
pub spec fn is_wall_line(plan: Plan, line: WallLine) -> Bool {
  faces = line.faces
  is_unbroken(plan, faces)
    and faces.all_distinct(face => face)
    and (every face in faces { is_wall(plan, face) })
    and if line.is_ring {
      follows(plan, faces[faces.size - 1], faces[0])
    } else {
      (any before: Face {
        follows(plan, before, faces[0]) and behind(plan, before) is :doorway
      })
        and any after: Face {
          follows(plan, faces[faces.size - 1], after) and behind(plan, after) is :doorway
        }
    }
}

pub spec fn is_unbroken(plan: Plan, faces: [Face]) -> Bool {
  faces.size > 0 and every i in 1..faces.size { follows(plan, faces[i - 1], faces[i]) }
}

// Whether `b` begins at the corner of the grid where `a` ends. The way from one to the other can't
// squeeze between two walls that touch at their corners.
pub spec fn follows(plan: Plan, a: Face, b: Face) -> Bool {
  is_face(plan, a)
    and is_face(plan, b)
    and right_end(a) == left_end(b)
    and (is_floor(plan, a.at.x, b.at.y) or is_floor(plan, b.at.x, a.at.y))
}

spec data Corner { x: Int, y: Int }

spec fn left_end(face: Face) -> Corner {
  Corner {
    x: face.at.x + if face.side is :east | :south { 1 } else { 0 },
    y: face.at.y + if face.side is :south | :west { 1 } else { 0 },
  }
}

spec fn right_end(face: Face) -> Corner {
  Corner {
    x: face.at.x + if face.side is :north | :east { 1 } else { 0 },
    y: face.at.y + if face.side is :east | :south { 1 } else { 0 },
  }
}

pub spec fn is_floor(plan: Plan, x: Int, y: Int) -> Bool { square_at(plan, x, y) is :floor }

pub spec fn behind(plan: Plan, face: Face) -> Square {
  square_at(plan, face.at.x + face.side.dx, face.at.y + face.side.dy)
}

// Whether it looks from the floor at a wall or a doorway.
pub spec fn is_face(plan: Plan, face: Face) -> Bool {
  is_floor(plan, face.at.x, face.at.y) and behind(plan, face) is not :floor
}

pub spec fn is_wall(plan: Plan, face: Face) -> Bool {
  is_face(plan, face) and behind(plan, face) is :wall
}

pub spec fn is_on_a_line(lines: [WallLine], face: Face) -> Bool {
  any line in lines { line.faces.has(face) }
}

pub spec fn share_no_face(lines: [WallLine]) -> Bool {
  every j in 0..lines.size {
    every i in 0..j {
      every face in lines[j].faces { not lines[i].faces.has(face) }
    }
  }
}

// A wall never forks, so only one face comes before another.
pub proof fn one_face_precedes(plan: Plan, a: Face, other: Face, b: Face) {
  require follows(plan, a, b), follows(plan, other, b)
  claim a == other
}

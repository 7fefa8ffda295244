// Measures along a wall line for the stretches that no outlet reaches. Lengths are in inches.
import ./grid { inches_per_square }
import ./rooms { Face, WallLine }

// How far a point on a wall may be from the nearest outlet.
pub type Reach = Int where 12 <= it <= 1200, "must be from 1 foot to 100 feet"

// A stretch of wall that's out of reach, with every face that it touches.
pub data Gap { room: Size, inches: Int, faces: List<Face> }

// The inches of a wall line from `from` up to `to`, counted from the line's start.
data Stretch { from: Size, to: Size }

pub fn gaps_along(line: WallLine, outlets: Set<Face>, reach: Reach) -> List<Gap> {
  // A ring is measured from one of its outlets, so that its seam doesn't cut a gap in two.
  start = if line.is_ring { line.faces.find_where(face => outlets.has(face)) else 0 } else { 0 }
  faces = line.faces[start..] + line.faces[..start]

  var positions = List<Size>()
  for index, face in faces {
    if outlets.has(face) {
      positions.push(index * inches_per_square + inches_per_square / 2)
    }
  }

  out_of_reach(faces.size * inches_per_square, line.is_ring, positions, reach).map(stretch => Gap {
    room: line.room,
    inches: stretch.to - stretch.from,
    faces: copy faces[stretch.from / inches_per_square..stretch.to.ceil_div(inches_per_square)],
  })
}

// Whether all of the inch that begins at `inch` is within reach of an outlet at `outlet`.
spec fn is_near(inch: Int, outlet: Int, reach: Int) -> Bool {
  outlet - reach <= inch and inch + 1 <= outlet + reach
}

// On a ring, a cord can also go the other way around, over the seam.
spec fn is_served(inch: Int, length: Int, is_ring: Bool, outlets: [Size], reach: Int) -> Bool {
  any outlet in outlets {
    is_near(inch, outlet, reach)
      or (is_ring
        and (is_near(inch + length, outlet, reach) or is_near(inch - length, outlet, reach)))
  }
}

spec fn is_listed(inch: Int, stretches: [Stretch]) -> Bool {
  any stretch in stretches { stretch.from <= inch < stretch.to }
}

fn out_of_reach(length: Size, is_ring: Bool, outlets: [Size], reach: Reach) -> List<Stretch> {
  require outlets.is_sorted(), outlets.all(outlet => outlet <= length)

  // An inch of wall is in a gap exactly when no outlet reaches it.
  claim every inch in 0..length {
    is_listed(inch, result) == not is_served(inch, length, is_ring, outlets, reach)
  }

  // Gaps stay on the wall, and none is empty, listed twice or cut in two.
  claim every stretch in result { stretch.from < stretch.to <= length }
  claim every i in 1..result.size { result[i - 1].to < result[i].from }

  var gaps = List<Stretch>(), served_to = 0, end = Int(length)
  if is_ring and not outlets.is_empty() {
    served_to = max(0, outlets[outlets.size - 1] + reach - length)
    end = min(end, outlets[0] - reach + length)
  }

  spec first_served_to = served_to
  for at, outlet in outlets {
    invariant at == 0 or served_to == outlets[at - 1] + reach
    invariant at > 0 or served_to == first_served_to
    invariant every gap in gaps { gap.from < gap.to <= served_to }
    invariant every gap in gaps {
      gap.from >= first_served_to
        and gap.to <= outlets[outlets.size - 1] - reach
        and every other in outlets { gap.to <= other - reach or other + reach <= gap.from }
    }

    invariant every inch in 0..min(served_to, length) {
      is_listed(inch, gaps) or is_served(inch, length, is_ring, outlets, reach)
    }

    if served_to < outlet - reach { gaps.push(Stretch { from: served_to, to: outlet - reach }) }
    served_to = outlet + reach
  }

  if served_to < end { gaps.push(Stretch { from: served_to, to: end }) }
  gaps
}

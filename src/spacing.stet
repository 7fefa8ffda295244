// Measures along a wall line for the stretches that no outlet reaches. Lengths are in inches.
part spacing_proof

import ./grid { inches_per_square }
import ./rooms { Face, WallLine }

// How far a point on a wall may be from the nearest outlet.
pub type Reach = Int where 12 <= it <= 1200, "must be from 1 foot to 100 feet"

// A stretch of wall that's out of reach, with every face that it touches. `from` is where it
// begins, in inches from the start of its wall line. On a ring, it may be counted on into a second
// lap.
pub data Gap { room: Size, from: Int, inches: Int, faces: List<Face> }

// The inches of a wall line from `from` up to `to`, counted from the line's start.
data Stretch { from: Size, to: Size }

pub fn gaps_along(line: WallLine, outlets: Set<Face>, reach: Reach) -> List<Gap> {
  // Each gap is a whole stretch that no outlet reaches, and each inch of that kind is in a gap.
  claim every gap in result { is_gap_of(gap, line, outlets, reach) }
  claim misses_nothing(result, line, outlets, reach)

  // None is listed twice.
  claim every i in 1..result.size { result[i - 1].from + result[i - 1].inches < result[i].from }
  claim every gap in result { gap.from + gap.inches <= result[0].from + length_of(line) }

  // A ring is measured from one of its outlets, so that its seam doesn't cut a gap in two.
  start = if line.is_ring { line.faces.find_where(face => outlets.has(face)) else 0 } else { 0 }
  faces = line.faces[start..] + line.faces[..start]

  positions = outlet_positions(faces, outlets)
  stretches = out_of_reach(faces.size * inches_per_square, line.is_ring, positions, reach)

  // Where a ring is measured from makes no difference to which inches are reached.
  spec (length, offset) = (length_of(line), start * inches_per_square)
  prove every inch in 0..length {
    is_served(inch, length, line.is_ring, positions, reach)
      == is_reached(wrapped(offset + inch, length), line, outlets, reach)
  }

  // The first outlet reaches both sides of the seam, since a reach is at least a foot.
  prove if line.is_ring and not positions.is_empty() {
    is_served(0, length, true, positions, reach)
      and is_served(length - 1, length, true, positions, reach)
  }

  gaps = stretches.map(stretch => Gap {
    room: line.room,
    from: start * inches_per_square + stretch.from,
    inches: stretch.to - stretch.from,
    faces: copy faces[stretch.from / inches_per_square..stretch.to.ceil_div(inches_per_square)],
  })

  prove every i in 0..gaps.size {
    is_whole_stretch(offset + stretches[i].from, offset + stretches[i].to, line, outlets, reach)
  } by {
    stretch_is_whole(line, outlets, reach, offset, stretches, i)
  }

  prove every inch in 0..length {
    is_reached(inch, line, outlets, reach) or is_listed(wrapped(inch - offset, length), stretches)
  }

  gaps
}

// An outlet is at the middle of its face.
fn outlet_positions(faces: [Face], outlets: Set<Face>) -> List<Size> {
  claim result.is_sorted() and are_positions(result, faces, outlets)

  var positions = List<Size>()
  for index, face in faces {
    if outlets.has(face) {
      positions.push(index * inches_per_square + inches_per_square / 2)
    }
  }

  positions
}

pub spec fn length_of(line: WallLine) -> Int { line.faces.size * 6 }

// Brings a position that's up to one lap out back onto a ring.
spec fn wrapped(position: Int, lap: Int) -> Int {
  if position < 0 { position + lap } else if position >= lap { position - lap } else { position }
}

// Whether an outlet on the line reaches all of this inch of it.
spec fn is_reached(inch: Int, line: WallLine, outlets: Set<Face>, reach: Int) -> Bool {
  any i in 0..line.faces.size {
    outlets.has(line.faces[i]) and can_reach(inch, 6 * i + 3, length_of(line), line.is_ring, reach)
  }
}

pub spec fn is_gap_of(gap: Gap, line: WallLine, outlets: Set<Face>, reach: Int) -> Bool {
  gap.room == line.room
    and has_its_faces(gap, line)
    and is_whole_stretch(gap.from, gap.from + gap.inches, line, outlets, reach)
}

spec fn has_its_faces(gap: Gap, line: WallLine) -> Bool {
  first = gap.from / 6
  gap.faces.size == (gap.from + gap.inches + 5) / 6 - first and every i in 0..gap.faces.size {
    line.faces.get(wrapped(first + i, line.faces.size)) == gap.faces[i]
  }
}

// No outlet reaches any of it, and each end is where one does, or where the wall ends.
spec fn is_whole_stretch(
  from: Int,
  to: Int,
  line: WallLine,
  outlets: Set<Face>,
  reach: Int,
) -> Bool {
  length = length_of(line)
  is_closed_before = is_reached(wrapped(from - 1, length), line, outlets, reach)
  is_closed_after = is_reached(wrapped(to, length), line, outlets, reach)
  0 <= from < to
    and (every inch in from..to { not is_reached(wrapped(inch, length), line, outlets, reach) })
    and if line.is_ring {
      to < 2 * length and (to - from == length or (is_closed_before and is_closed_after))
    } else {
      to <= length and (from == 0 or is_closed_before) and (to == length or is_closed_after)
    }
}

pub spec fn misses_nothing(gaps: [Gap], line: WallLine, outlets: Set<Face>, reach: Int) -> Bool {
  every inch in 0..length_of(line) {
    is_reached(inch, line, outlets, reach) or any gap in gaps {
      is_gap_of(gap, line, outlets, reach)
        and (gap.from <= inch < gap.from + gap.inches
          or gap.from <= inch + length_of(line) < gap.from + gap.inches)
    }
  }
}

// Whether all of the inch that begins at `inch` is within reach of an outlet at `outlet`.
spec fn is_near(inch: Int, outlet: Int, reach: Int) -> Bool {
  outlet - reach <= inch and inch + 1 <= outlet + reach
}

// On a ring, a cord can also go the other way around, over the seam.
spec fn can_reach(inch: Int, outlet: Int, length: Int, is_ring: Bool, reach: Int) -> Bool {
  is_near(inch, outlet, reach)
    or (is_ring
      and (is_near(inch + length, outlet, reach) or is_near(inch - length, outlet, reach)))
}

spec fn is_served(inch: Int, length: Int, is_ring: Bool, outlets: [Size], reach: Int) -> Bool {
  any outlet in outlets { can_reach(inch, outlet, length, is_ring, reach) }
}

spec fn is_listed(inch: Int, stretches: [Stretch]) -> Bool {
  any stretch in stretches { stretch.from <= inch < stretch.to }
}

fn out_of_reach(length: Size, is_ring: Bool, outlets: [Size], reach: Reach) -> List<Stretch> {
  require outlets.is_sorted(), outlets.all(outlet => outlet <= length)

  // An inch of wall is in a gap exactly when no outlet reaches it.
  claim every inch in 0..length {
    is_listed(inch, result) == not is_served(inch, length, is_ring, outlets, reach)
  }

  // Gaps stay on the wall, and none is empty, listed twice or cut in two.
  claim every stretch in result { stretch.from < stretch.to <= length }
  claim every i in 1..result.size { result[i - 1].to < result[i].from }

  var gaps = List<Stretch>(), served_to = 0, end = Int(length)
  if is_ring and not outlets.is_empty() {
    served_to = max(0, outlets[outlets.size - 1] + reach - length)
    end = min(end, outlets[0] - reach + length)
  }

  spec first_served_to = served_to
  for at, outlet in outlets {
    invariant at == 0 or served_to == outlets[at - 1] + reach
    invariant at > 0 or served_to == first_served_to
    invariant every gap in gaps { gap.from < gap.to <= served_to }
    invariant every gap in gaps {
      gap.from >= first_served_to
        and gap.to <= outlets[outlets.size - 1] - reach
        and every other in outlets { gap.to <= other - reach or other + reach <= gap.from }
    }

    invariant every inch in 0..min(served_to, length) {
      is_listed(inch, gaps) or is_served(inch, length, is_ring, outlets, reach)
    }

    if served_to < outlet - reach { gaps.push(Stretch { from: served_to, to: outlet - reach }) }
    served_to = outlet + reach
  }

  if served_to < end { gaps.push(Stretch { from: served_to, to: end }) }
  gaps
}

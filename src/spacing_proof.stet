// Ties the stretches that are measured from an outlet back to the wall line.
part of spacing

spec fn are_positions(positions: [Size], faces: [Face], outlets: Set<Face>) -> Bool {
  (every position in positions {
    position % 6 == 3 and position / 6 < faces.size and outlets.has(faces[position / 6])
  })
    and every i in 0..faces.size {
      if outlets.has(faces[i]) {
        any position in positions { position == 6 * i + 3 }
      }
    }
}

proof fn stretch_is_whole(
  line: WallLine,
  outlets: Set<Face>,
  reach: Int,
  offset: Int,
  stretches: [Stretch],
  at: Int,
) {
  require 0 <= at < stretches.size, 0 <= offset < length_of(line), line.is_ring or offset == 0
  require every stretch in stretches { stretch.from < stretch.to <= length_of(line) }
  require every i in 1..stretches.size { stretches[i - 1].to < stretches[i].from }
  require every inch in 0..length_of(line) {
    is_listed(inch, stretches)
      == not is_reached(wrapped(offset + inch, length_of(line)), line, outlets, reach)
  }

  require if line.is_ring {
    (not is_listed(0, stretches) and not is_listed(length_of(line) - 1, stretches))
      or every inch in 0..length_of(line) { is_listed(inch, stretches) }
  }

  claim is_whole_stretch(
    offset + stretches[at].from,
    offset + stretches[at].to,
    line,
    outlets,
    reach,
  )
}

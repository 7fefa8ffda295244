// Applies the spacing rule to each room of a job.
import ./grid { Point, inches_per_square }
import ./job { Job, are_exempt }
import ./rooms { Face, Rooms, WallLine, room_of }
import ./spacing { Gap, gaps_along, is_gap_of, length_of, misses_nothing }
import ./walls { are_rooms_of }

pub data RoomDetails { name: Text, is_measured: Bool }

pub type Coverage {
  pub readonly rooms: Rooms,
  pub readonly details: List<RoomDetails>,  // By room number.
  pub readonly gaps: List<Gap>,
}

pub fn Coverage.of(job: Job) -> Coverage {
  claim are_rooms_of(job.plan, result.rooms)

  // The gaps are just the stretches that no outlet reaches, on the walls that have to be measured.
  claim are_gaps_of(
    result.gaps,
    job,
    result.rooms,
    result.rooms.wall_lines(job.plan),
    outlet_faces(job),
  )

  rooms = Rooms.find(job.plan)
  details = room_details(job, rooms)
  outlets = outlet_faces(job)

  var gaps = List<Gap>()
  lines = rooms.wall_lines(job.plan)
  for line in lines {
    is_long_enough = line.faces.size * inches_per_square >= job.limits.shortest_wall
    if is_long_enough and details[line.room].is_measured {
      gaps.append(gaps_along(line, outlets, job.limits.reach))
    }
  }

  Coverage { rooms, details, gaps }
}

spec fn are_gaps_of(
  gaps: [Gap],
  job: Job,
  rooms: Rooms,
  lines: [WallLine],
  outlets: Set<Face>,
) -> Bool {
  (every gap in gaps {
    any line in lines {
      must_be_measured(line, job, rooms) and is_gap_of(gap, line, outlets, job.limits.reach)
    }
  })
    and every line in lines {
      if must_be_measured(line, job, rooms) {
        misses_nothing(gaps, line, outlets, job.limits.reach)
      }
    }
}

spec fn must_be_measured(line: WallLine, job: Job, rooms: Rooms) -> Bool {
  length_of(line) >= job.limits.shortest_wall and not is_exempt(line.room, job, rooms)
}

// A room is exempt if it has a label, and all of its labels are exempt.
spec fn is_exempt(room: Size, job: Job, rooms: Rooms) -> Bool {
  (any label in job.labels { room_of(rooms, label.at.x, label.at.y) == room })
    and every label in job.labels {
      label.is_exempt or room_of(rooms, label.at.x, label.at.y) != room
    }
}

fn outlet_faces(job: Job) -> Set<Face> {
  claim every face: Face {
    result.has(face)
      == any box in job.boxes { box.at == face.at and box.device == :outlet(face.side) }
  }

  Set.of(job.boxes.filter_map(box => {
    if box.device is :outlet(side) { Face { at: box.at, side } } else { none }
  }))
}

fn room_details(job: Job, rooms: Rooms) -> List<RoomDetails> {
  claim every room in 0..result.size { result[room].is_measured == not is_exempt(room, job, rooms) }

  labels_by_room = job.labels.group_by(label => rooms.at(label.at))
  List.filled_by(rooms.count, room => {
    labels = labels_by_room.get(room) else []
    prove every label in labels {
      job.labels.has(label) and room_of(rooms, label.at.x, label.at.y) == room
    }

    names = labels.map(label => label.name).filter(name => not name.is_empty())
    RoomDetails {
      name: if names.is_empty() { "Room {room + 1}" } else { names.join(" + ") },
      is_measured: not are_exempt(labels),
    }
  })
}

pub fn Coverage.room_at(self, point: Point) -> read RoomDetails? { @details[try @rooms.at(point)] }

pub fn Coverage.place_name(self, point: Point) -> Text { @room_at(point)?.name else "Outdoors" }

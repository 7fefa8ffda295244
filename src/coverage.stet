// Applies the spacing rule to each room of a job.
import ./grid { Point, inches_per_square }
import ./job { Job, are_exempt }
import ./rooms { Face, Rooms }
import ./spacing { Gap, gaps_along }

pub data RoomDetails { name: Text, is_measured: Bool }

pub type Coverage {
  pub readonly rooms: Rooms,
  pub readonly details: List<RoomDetails>,  // By room number.
  pub readonly gaps: List<Gap>,
}

pub fn Coverage.of(job: Job) -> Coverage {
  rooms = Rooms.find(job.plan)
  details = room_details(job, rooms)
  outlets = Set.of(job.boxes.filter_map(box => {
    if box.device is :outlet(side) { Face { at: box.at, side } } else { none }
  }))

  var gaps = List<Gap>()
  for line in rooms.wall_lines(job.plan) {
    is_long_enough = line.faces.size * inches_per_square >= job.limits.shortest_wall
    if is_long_enough and details[line.room].is_measured {
      gaps.append(gaps_along(line, outlets, job.limits.reach))
    }
  }

  Coverage { rooms, details, gaps }
}

fn room_details(job: Job, rooms: Rooms) -> List<RoomDetails> {
  labels_by_room = job.labels.group_by(label => rooms.at(label.at))
  List.filled_by(rooms.count, room => {
    labels = labels_by_room.get(room) else []
    names = labels.map(label => label.name).filter(name => not name.is_empty())
    RoomDetails {
      name: if names.is_empty() { "Room {room + 1}" } else { names.join(" + ") },
      is_measured: not are_exempt(labels),
    }
  })
}

pub fn Coverage.room_at(self, point: Point) -> read RoomDetails? { @details[try @rooms.at(point)] }

pub fn Coverage.place_name(self, point: Point) -> Text { @room_at(point)?.name else "Outdoors" }

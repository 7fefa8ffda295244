// Finds the rooms that a plan's walls enclose, and follows the walls around each one.
part rooms_proof

import ./grid { Area, Point, Side, sheet_edge }
import ./plan { Plan }
import ./walls {
  are_rooms_of, behind, can_walk, follows, is_face, is_floor, is_in_the_open, is_on_a_line,
  is_one_patch, is_unbroken, is_wall, is_wall_line, one_face_precedes, share_no_face,
  stop_only_at_walls, walk_goes_on, walk_stays_in_its_room,
}

// A room is a patch of floor that walls and doorways cut off from the outdoors. They're numbered
// from 0, in reading order.
pub type Rooms { area: Area, regions: List<Region>, pub readonly count: Size = 0 }
  claim -sheet_edge - 1 <= @area.left <= @area.right <= sheet_edge + 1
  claim -sheet_edge - 1 <= @area.top <= @area.bottom <= sheet_edge + 1
  claim @regions.size == (@area.right - @area.left + 1) * (@area.bottom - @area.top + 1)

type Region = unknown | outdoors | room(u32)

pub fn Rooms.find(plan: Plan) -> Rooms {
  claim are_rooms_of(plan, result)

  walls = plan.bounds() else Area { left: 0, top: 0, right: 0, bottom: 0 }

  // The border lets the outdoors reach all the way around the house.
  area = walls.with_border()
  corner = Point { x: area.left, y: area.top }
  var rooms = Rooms { area, regions: List.filled(area.width() * area.height(), Region.unknown) }
  prove every x: Int, y: Int { is_floor(plan, x, y) or is_inside(walls, x, y) }
  prove every x: Int, y: Int { region_at(rooms, x, y) is :unknown }
  rooms.flood(plan, corner, :outdoors)
  proof border_is_outdoors(rooms, plan, walls)

  for y in walls.top..walls.bottom + 1 {
    invariant is_flooded_up_to(rooms, plan, walls, walls.left, y)

    for x in walls.left..walls.right + 1 {
      invariant is_flooded_up_to(rooms, plan, walls, x, y)

      if rooms.is_unknown_floor(plan, Point { x, y }) {
        spec before = rooms
        rooms.flood(plan, Point { x, y }, :room(u32(rooms.count)))
        rooms.count += 1
        prove is_one_patch(plan, rooms, before.count, Point { x, y })
        prove every room in 0..before.count {
          every start: Point {
            if is_one_patch(plan, before, room, start) { is_one_patch(plan, rooms, room, start) }
          }
        }
      }
    }
  }

  prove is_in_the_open(plan, corner.x, corner.y)
  prove every x: Int, y: Int { is_inside(walls, x, y) or is_in_the_open(plan, x, y) }
  prove stop_only_at_walls(plan, rooms)
  rooms
}

// Returns none outdoors, and in a wall or a doorway.
pub fn Rooms.at(self, point: Point) -> Size? {
  claim never panics
  claim result == room_of(self, point.x, point.y)

  if @area.has(point) and @regions[@index(point)] is :room(number) { Size(number) } else { none }
}

pub spec fn room_of(rooms: Rooms, x: Int, y: Int) -> Size? {
  if region_at(rooms, x, y) is :room(number) { Size(number) } else { none }
}

spec fn region_at(rooms: Rooms, x: Int, y: Int) -> Region {
  opaque

  claim is_inside(rooms.area, x, y) or result is :unknown

  area = rooms.area
  if not is_inside(area, x, y) { return :unknown }
  rooms.regions.get((y - area.top) * (area.right - area.left + 1) + (x - area.left)) else :unknown
}

fn Rooms.index(self, point: Point) -> Int {
  (point.y - @area.top) * @area.width() + (point.x - @area.left)
}

fn Rooms.is_unknown_floor(self, plan: Plan, point: Point) -> Bool {
  claim result
    == (is_inside(@area, point.x, point.y)
      and region_at(self, point.x, point.y) is :unknown
      and is_floor(plan, point.x, point.y))

  @area.has(point) and @regions[@index(point)] is :unknown and plan.at(point) is :floor
}

fn Rooms.mark(edit self, point: Point, region: Region) {
  proved require is_inside(@area, point.x, point.y)
  claim @area == old @area and @count == old @count
  claim every x: Int, y: Int {
    region_at(self, x, y)
      == if x == point.x and y == point.y { region } else { region_at(old self, x, y) }
  }

  @regions[@index(point)] = region
}

fn Rooms.flood(edit self, plan: Plan, start: Point, region: Region) {
  proved require is_settled(self, plan), region is not :unknown, is_inside(@area, start.x, start.y)
  proved require region_at(self, start.x, start.y) is :unknown, is_floor(plan, start.x, start.y)
  claim is_settled(self, plan) and is_flooded_from(old self, self, plan, start, region)

  var pending: List<Point> = [start]
  @mark(start, region)
  while pending.pop() is some(point) {
    invariant is_flooded_from(old self, self, plan, start, region)
    invariant every each in pending { is_new(old self, self, each.x, each.y) }
    invariant every x: Int, y: Int {
      if is_new(old self, self, x, y) and not pending.has(Point { x, y }) {
        every side: Side { has_spread(self, plan, x, y, side) }
      }
    }

    for at, side in Side.all {
      invariant is_flooded_from(old self, self, plan, start, region)
      invariant is_new(old self, self, point.x, point.y)
      invariant every each in pending { is_new(old self, self, each.x, each.y) }
      invariant every x: Int, y: Int {
        if is_new(old self, self, x, y)
            and not pending.has(Point { x, y })
            and Point { x, y } != point {
          every each: Side { has_spread(self, plan, x, y, each) }
        }
      }

      invariant every done in Side.all[..at] { has_spread(self, plan, point.x, point.y, done) }

      next = point.step(side)
      prove region_at(old self, next.x, next.y) is :unknown
        or has_spread(old self, plan, next.x, next.y, side.turned_right().turned_right())
      if @is_unknown_floor(plan, next) {
        proof walk_goes_on(plan, start, point, side)
        @mark(next, region)
        pending.push(next)
      }
    }
  }
}

// One square's width of wall, as it's seen from the floor square `at` by looking toward `side`.
pub data Face { at: Point, side: Side }

// An unbroken length of a room's wall, corners and all. It runs from one doorway to the next, or
// it's a ring, if it comes back to its start without meeting one.
pub data WallLine { room: Size, faces: List<Face>, is_ring: Bool }

pub fn Rooms.wall_lines(self, plan: Plan) -> List<WallLine> {
  proved require stop_only_at_walls(plan, self)

  // Each line follows a wall around its corners, from doorway to doorway or all the way around.
  claim every line in result { is_wall_line(plan, line) }

  // Each face of a room's wall is on exactly one line.
  claim every face: Face {
    if is_wall(plan, face) and room_of(self, face.at.x, face.at.y) is not none {
      is_on_a_line(result, face)
    }
  }

  claim share_no_face(result)
  claim every line in result {
    every face in line.faces { room_of(self, face.at.x, face.at.y) == line.room }
  }

  var lines = List<WallLine>(), seen = Set<Face>()
  for y in @area.top..@area.bottom + 1 {
    for x in @area.left..@area.right + 1 {
      invariant has_seen_up_to(self, plan, seen, x, y)

      room = @at(Point { x, y }) else continue
      for at, side in Side.all {
        invariant every done in Side.all[..at] {
          if is_face(plan, Face { at: Point { x, y }, side: done }) {
            seen.has(Face { at: Point { x, y }, side: done })
          }
        }

        start = Face { at: Point { x, y }, side }
        if plan.at(start.at.step(side)) is :floor or seen.has(start) { continue }
        @add_lines(edit lines, edit seen, plan, room, start)
      }
    }
  }

  lines
}

// Adds the lines that are passed on a walk from `start`.
fn Rooms.add_lines(
  self,
  edit lines: List<WallLine>,
  edit seen: Set<Face>,
  plan: Plan,
  room: Size,
  start: Face,
) {
  proved require are_lines_of(plan, self, lines, seen), is_face(plan, start), not seen.has(start)
  proved require stop_only_at_walls(plan, self), room_of(self, start.at.x, start.at.y) == room
  claim are_lines_of(plan, self, lines, seen)
  claim seen.has(start) and every face in old seen { seen.has(face) }

  faces = walk_around(plan, start)

  // Walks never merge, so this one has no face that an earlier one had.
  prove every i in 0..faces.size { not seen.has(faces[i]) }
  prove every a: Face {
    every i in 0..faces.size {
      if follows(plan, a, faces[i]) { faces.has(a) }
    }
  } by {
    one_face_precedes(plan, a, faces[if i == 0 { faces.size - 1 } else { i - 1 }], faces[i])
  }

  prove every i in 0..faces.size { room_of(self, faces[i].at.x, faces[i].at.y) == room } by {
    walk_stays_in_its_room(plan, self, faces, room, i)
  }

  seen.extend(faces)
  lines.append(split_at_doorways(plan, room, faces))
}

// Walks with one hand on the wall, past any doorways, until it's back at the start.
fn walk_around(plan: Plan, start: Face) -> List<Face> {
  proved require is_face(plan, start)
  claim is_whole_walk(plan, result) and result[0] == start

  var faces = List<Face>(), face = start
  loop {
    invariant is_face(plan, face) and faces.all_distinct(each => each) and not faces.has(face)
    invariant if faces.is_empty() {
      face == start
    } else {
      faces[0] == start and is_unbroken(plan, faces) and follows(plan, faces[faces.size - 1], face)
    }

    faces.push(face)
    face = next_face(plan, face)
    if face == start { return faces }
    prove every i in 1..faces.size {
      if faces[i] == face { faces[i - 1] == faces[faces.size - 1] }
    } by {
      one_face_precedes(plan, faces[i - 1], faces[faces.size - 1], face)
    }
  }
}

fn next_face(plan: Plan, face: Face) -> Face {
  proved require is_face(plan, face)
  claim follows(plan, face, result)

  heading = face.side.turned_right()
  ahead = face.at.step(heading)
  beyond = ahead.step(face.side)
  if plan.at(ahead) is not :floor {
    Face { at: face.at, side: heading }  // An inside corner.
  } else if plan.at(beyond) is not :floor {
    Face { at: ahead, side: face.side }
  } else {
    Face { at: beyond, side: face.side.turned_left() }  // An outside corner.
  }
}

fn is_doorway(plan: Plan, face: Face) -> Bool { plan.at(face.at.step(face.side)) is :doorway }

fn split_at_doorways(plan: Plan, room: Size, faces: [Face]) -> List<WallLine> {
  proved require is_whole_walk(plan, faces)
  claim are_pieces_of(plan, result, room, faces)
  claim every face in faces {
    if is_wall(plan, face) { is_on_a_line(result, face) }
  }

  first = faces.find_where(face => is_doorway(plan, face))
    else return [WallLine { room, faces: copy faces, is_ring: true }]

  // Going from a doorway around to the same one keeps the wall that the walk began on in one piece.
  lap = faces[first..] + faces[..first + 1]
  prove lap.size == faces.size + 1 and every i in 0..lap.size {
    lap[i] == faces[if first + i < faces.size { first + i } else { first + i - faces.size }]
  }

  prove is_unbroken(plan, lap) and lap[1..].all_distinct(face => face)
  prove every j in 0..faces.size {
    lap[if j >= first { j - first } else { j - first + faces.size }] == faces[j]
  }

  var lines = List<WallLine>(), doorway = 0
  for at in 1..lap.size {
    invariant 0 <= doorway < at and behind(plan, lap[doorway]) is :doorway
    invariant every i in doorway + 1..at { is_wall(plan, lap[i]) }
    invariant are_pieces_of(plan, lines, room, faces)
    invariant every i in 1..lap.size {
      is_on_a_line(lines, lap[i]) == (i < doorway and is_wall(plan, lap[i]))
    }

    if not is_doorway(plan, lap[at]) { continue }
    if at > doorway + 1 {
      line = WallLine { room, faces: copy lap[doorway + 1..at], is_ring: false }
      prove follows(plan, lap[doorway], line.faces[0])
        and follows(plan, line.faces[line.faces.size - 1], lap[at])
      prove is_wall_line(plan, line)
      prove every i in 1..lap.size { line.faces.has(lap[i]) == (doorway < i < at) }
      lines.push(line)
    }

    doorway = at
  }

  lines
}

// Returns the squares where a wall stops short outdoors. A room with a piece of its outside wall
// missing counts as outdoors and isn't measured, and these are what give it away.
pub fn Rooms.loose_ends(self, plan: Plan) -> List<Point> {
  var ends = List<Point>()
  for y in @area.top..=@area.bottom {
    for x in @area.left..=@area.right {
      point = Point { x, y }
      if plan.at(point) is :floor { continue }
      open_sides = Side.all.count(side => @is_outdoors(plan, point.step(side)))
      if open_sides >= 3 { ends.push(point) }
    }
  }

  ends
}

pub fn Rooms.is_outdoors(self, plan: Plan, point: Point) -> Bool {
  plan.at(point) is :floor and @at(point) is none
}

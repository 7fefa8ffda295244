// Finds the rooms that a plan's walls enclose, and follows the walls around each one.
import ./grid { Area, Point, Side, sheet_edge }
import ./plan { Plan }

// A room is a patch of floor that walls and doorways cut off from the outdoors. They're numbered
// from 0, in reading order.
pub type Rooms { area: Area, regions: List<Region>, pub readonly count: Size = 0 }
  claim -sheet_edge - 1 <= @area.left <= @area.right <= sheet_edge + 1
  claim -sheet_edge - 1 <= @area.top <= @area.bottom <= sheet_edge + 1
  claim @regions.size == (@area.right - @area.left + 1) * (@area.bottom - @area.top + 1)

type Region = unknown | outdoors | room(u32)

pub fn Rooms.find(plan: Plan) -> Rooms {
  walls = plan.bounds() else Area { left: 0, top: 0, right: 0, bottom: 0 }

  // The border lets the outdoors reach all the way around the house.
  area = walls.with_border()
  var rooms = Rooms { area, regions: List.filled(area.width() * area.height(), Region.unknown) }
  rooms.flood(plan, Point { x: area.left, y: area.top }, :outdoors)
  for y in walls.top..=walls.bottom {
    for x in walls.left..=walls.right {
      if rooms.is_unknown_floor(plan, Point { x, y }) {
        rooms.flood(plan, Point { x, y }, :room(u32(rooms.count)))
        rooms.count += 1
      }
    }
  }

  rooms
}

// Returns none outdoors, and in a wall or a doorway.
pub fn Rooms.at(self, point: Point) -> Size? {
  claim never panics
  claim result == room_of(self, point.x, point.y)

  if @area.has(point) and @regions[@index(point)] is :room(number) { Size(number) } else { none }
}

pub spec fn room_of(rooms: Rooms, x: Int, y: Int) -> Size? {
  area = rooms.area
  if not (area.left <= x <= area.right and area.top <= y <= area.bottom) { return none }
  region = rooms.regions.get((y - area.top) * (area.right - area.left + 1) + (x - area.left))
  if region is some(:room(number)) { Size(number) } else { none }
}

fn Rooms.index(self, point: Point) -> Int {
  (point.y - @area.top) * @area.width() + (point.x - @area.left)
}

fn Rooms.is_unknown_floor(self, plan: Plan, point: Point) -> Bool {
  @area.has(point) and @regions[@index(point)] is :unknown and plan.at(point) is :floor
}

fn Rooms.flood(edit self, plan: Plan, start: Point, region: Region) {
  var pending: List<Point> = [start]
  @regions[@index(start)] = region
  while pending.pop() is some(point) {
    for side in Side.all {
      next = point.step(side)
      if @is_unknown_floor(plan, next) {
        @regions[@index(next)] = region
        pending.push(next)
      }
    }
  }
}

// One square's width of wall, as it's seen from the floor square `at` by looking toward `side`.
pub data Face { at: Point, side: Side }

// An unbroken length of a room's wall, corners and all. It runs from one doorway to the next, or
// it's a ring, if it comes back to its start without meeting one.
pub data WallLine { room: Size, faces: List<Face>, is_ring: Bool }

pub fn Rooms.wall_lines(self, plan: Plan) -> List<WallLine> {
  var lines = List<WallLine>(), seen = Set<Face>()
  for y in @area.top..=@area.bottom {
    for x in @area.left..=@area.right {
      room = @at(Point { x, y }) else continue
      for side in Side.all {
        start = Face { at: Point { x, y }, side }
        if plan.at(start.at.step(side)) is :floor or seen.has(start) { continue }
        faces = walk_around(plan, start)
        seen.extend(faces)
        lines.append(split_at_doorways(plan, room, faces))
      }
    }
  }

  lines
}

// Walks with one hand on the wall, past any doorways, until it's back at the start.
fn walk_around(plan: Plan, start: Face) -> List<Face> {
  var faces = List<Face>(), face = start
  loop {
    faces.push(face)
    face = next_face(plan, face)
    if face == start { return faces }
  }
}

fn next_face(plan: Plan, face: Face) -> Face {
  heading = face.side.turned_right()
  ahead = face.at.step(heading)
  beyond = ahead.step(face.side)
  if plan.at(ahead) is not :floor {
    Face { at: face.at, side: heading }  // An inside corner.
  } else if plan.at(beyond) is not :floor {
    Face { at: ahead, side: face.side }
  } else {
    Face { at: beyond, side: face.side.turned_left() }  // An outside corner.
  }
}

fn is_doorway(plan: Plan, face: Face) -> Bool { plan.at(face.at.step(face.side)) is :doorway }

fn split_at_doorways(plan: Plan, room: Size, faces: [Face]) -> List<WallLine> {
  first = faces.find_where(face => is_doorway(plan, face))
    else return [WallLine { room, faces: copy faces, is_ring: true }]

  // Starting at a doorway keeps the wall that the walk began on in one piece.
  from_doorway = faces[first..] + faces[..first]
  var lines = List<WallLine>()
  for piece in from_doorway.split_where(face => is_doorway(plan, face)) {
    if not piece.is_empty() {
      lines.push(WallLine { room, faces: copy piece, is_ring: false })
    }
  }

  lines
}

// Returns the squares where a wall stops short outdoors. A room with a piece of its outside wall
// missing counts as outdoors and isn't measured, and these are what give it away.
pub fn Rooms.loose_ends(self, plan: Plan) -> List<Point> {
  var ends = List<Point>()
  for y in @area.top..=@area.bottom {
    for x in @area.left..=@area.right {
      point = Point { x, y }
      if plan.at(point) is :floor { continue }
      open_sides = Side.all.count(side => @is_outdoors(plan, point.step(side)))
      if open_sides >= 3 { ends.push(point) }
    }
  }

  ends
}

fn Rooms.is_outdoors(self, plan: Plan, point: Point) -> Bool {
  plan.at(point) is :floor and @at(point) is none
}

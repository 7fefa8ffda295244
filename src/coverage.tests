import ./editing
import ./grid { Area }
import ./job { Appliance }
import ./limits { Limits }
import ./samples { plan_of }

const closet = Point { x: 1, y: 1 }
const hall = Point { x: 3, y: 1 }

fn two_rooms() -> Job {
  Job { plan: plan_of(["#######", "# D   #", "# #   #", "#######"]) }
}

fn gap_lengths(job: Job) -> List<Int> { Coverage.of(job).gaps.map(gap => gap.inches) }

test "a wall is measured if it's at least as long as the limit" {
  expect gap_lengths(Job { ..two_rooms(), limits: Limits { shortest_wall: 30 } }) == [30, 54]
  expect gap_lengths(Job { ..two_rooms(), limits: Limits { shortest_wall: 31 } }) == [54]
}

test "only an outlet covers a wall" {
  var job = two_rooms()
  editing.add_switch(edit job, closet, 1, 1)
  editing.add_box(edit job, closet.step(:south), 1, :appliance(:west, Appliance {
    name: "",
    load: 1,
    supply: :volts_120,
  }))

  editing.add_outlet(edit job, hall, 1)
  expect gap_lengths(job) == [30]
}

test "an exempt room isn't measured, until it's joined to one that is" {
  var job = two_rooms()
  editing.name_room(edit job, closet, "Closet")
  editing.toggle_exemption(edit job, closet)
  editing.name_room(edit job, hall, "Hall")
  expect gap_lengths(job) == [54]

  job.plan.erase(Area { left: 2, top: 1, right: 2, bottom: 2 })
  expect Coverage.of(job).details == [RoomDetails { name: "Closet + Hall", is_measured: true }]
}

test "renaming a room keeps its exemption, and moves its one label" {
  var job = two_rooms()
  editing.toggle_exemption(edit job, hall)
  editing.name_room(edit job, Point { x: 4, y: 2 }, "Garage")
  expect job.labels.size == 1
  expect Coverage.of(job).details[1] == RoomDetails { name: "Garage", is_measured: false }
  expect Coverage.of(job).place_name(closet) == "Room 1"
}

// Plans and jobs for tests.
import json
import ./grid { Point }
import ./job { Appliance, CircuitNumber, Device, End, Group, Job, Run, WiringBox }
import ./plan { Plan }

// The example's file.
pub const cottage: [u8] = embed "../examples/cottage.json"

pub const outlet = Device.outlet(:north)
pub const lamp = Device.lamp(1)
pub const switch = Device.switches(:north, [1])

pub const freezer =
  Device.appliance(:north, Appliance { name: "Freezer", load: 600, supply: :volts_120 })

pub const heater =
  Device.appliance(:north, Appliance { name: "Heater", load: 4501, supply: :volts_240 })

pub const dryer =
  Device.appliance(:north, Appliance { name: "Dryer", load: 5000, supply: :volts_240_with_neutral })

// The first row begins at (0, 0).
pub fn plan_of(rows: [Text]) -> Plan {
  json.decode<Plan>("\{\"rows\":{json.encode(rows)}}") catch e { panic("a bad sample: {e}") }
}

// Generated squares are floor half of the time, so that there's some room between the walls.
pub table Patch | mark: Str {
  floor         | " "
  more_floor    | " "
  yet_more      | " "
  wall          | "#"
  more_wall     | "#"
  doorway       | "D"
}

// Returns a house that's 6 squares wide inside, with anything at all in it.
pub fn generated_plan(patches: [Patch; 30]) -> Plan {
  var rows: List<Text> = ["########"]
  for row in patches.chunks(6) { rows.push("#" + row.map(patch => patch.mark).join("") + "#") }
  plan_of(rows + ["########"])
}

// Returns a job whose boxes are numbered from 1, and stand 2 feet apart along a wall to their
// north. In `runs`, 0 is the panel.
pub fn wired(boxes: [(CircuitNumber, Device)], runs: [(Int, Int)]) -> Job {
  var job = Job { plan: plan_of(["#".repeat(boxes.size * 4 + 1)]), panel: Point { x: 0, y: 1 } }
  for index, (circuit, device) in boxes {
    job.boxes.push(WiringBox {
      number: index + 1,
      at: Point { x: (index + 1) * 4, y: 1 },
      circuit,
      device,
    })
  }

  job.runs = runs.map(((from, to)) => Run { from: end(from), to: end(to) })
  job.check() catch refusal { panic("a bad sample: {refusal.message}") }
  job
}

fn end(number: Int) -> End {
  if number == 0 { :panel } else { :box(number) }
}

// The panel, or one of seven boxes.
pub type Place = Int where 0 <= it <= 7

// Makes runs for `wired` from any pairs of places. The lower end comes first.
pub fn distinct_runs(pairs: [(Place, Place)]) -> List<(Int, Int)> {
  Set.of(pairs.filter(((a, b)) => a != b).map(((a, b)) => (Int(min(a, b)), Int(max(a, b))))).keys()
}

// A box's switches are put in the order of their new groups.
pub fn regrouped(device: Device, new_group: fn(Group) -> Group) -> Device {
  match device {
    :lamp(group) => :lamp(new_group(group))
    :switches(wall, groups) => :switches(wall, groups.map(group => new_group(group)).sorted())
    :outlet(_) | :junction | :appliance(_, _) => device
  }
}

// Plans for tests.
import json
import ./plan { Plan }

// The first row begins at (0, 0).
pub fn plan_of(rows: [Text]) -> Plan {
  json.decode<Plan>("\{\"rows\":{json.encode(rows)}}") catch e { panic("a bad sample: {e}") }
}

// Generated squares are floor half of the time, so that there's some room between the walls.
pub table Patch | mark: Str {
  floor         | " "
  more_floor    | " "
  yet_more      | " "
  wall          | "#"
  more_wall     | "#"
  doorway       | "D"
}

// Returns a house that's 6 squares wide inside, with anything at all in it.
pub fn generated_plan(patches: [Patch; 30]) -> Plan {
  var rows: List<Text> = ["########"]
  for row in patches.chunks(6) { rows.push("#" + row.map(patch => patch.mark).join("") + "#") }
  plan_of(rows + ["########"])
}

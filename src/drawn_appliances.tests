// Drawn jobs with appliances, against a slow model that's written from the rules alone.
import random
import ./conductors { Conductor }
import ./flags { Flag }
import ./job { Circuit, CircuitNumber, Device, Job, Rating }
import ./samples { dryer, freezer, heater, wired }
import ./takeoff { Takeoff }

const box_count = 9
const highest_circuit = 7

// Box i + 1 is fed by run i, which comes from box `parents[i]`, or from the panel if that's 0.
type Drawn { job: Job, parents: List<Size> }

// Most of the boxes suit their breaker, so that most branches are worked out.
fn drawn(seed: u64) -> Drawn {
  var rng = random.new(seed)
  circuits = List.filled_by(highest_circuit, i => Circuit {
    number: i + 1,
    rating: Rating.all[rng.below(Rating.all.size)],
    is_two_pole: rng.below(2) == 0,
  })

  devices = [heater, dryer, :junction, freezer, :outlet(:north), :lamp(1), :switches(:north, [1])]
  var boxes = List<(CircuitNumber, Device)>(), parents = List<Size>()
  for index in 0..box_count {
    parent = if rng.below(4) == 0 { 0 } else { rng.below(index + 1) }
    number = if parent == 0 { 1 + rng.below(highest_circuit) } else { boxes[parent - 1].0 }
    is_careless = rng.below(10) == 0
    choices = devices.filter(device => is_careless or is_allowed(device, circuits[number - 1]))
    boxes.push((number, choices[rng.below(choices.size)]))
    parents.push(parent)
  }

  var job = wired(boxes, List.filled_by(box_count, i => (Int(parents[i]), i + 1)))
  job.circuits = circuits.filter(_ => rng.below(5) > 0)
  job.limits.panel_spaces = rng.below(highest_circuit + 3)
  Drawn { job, parents }
}

fn is_allowed(device: Device, circuit: Circuit) -> Bool {
  if device == heater or device == dryer { return circuit.is_two_pole }
  device is :junction or (not circuit.is_two_pole and circuit.rating.amps < 40)
}

// This box, and each that power passes through on its way there.
fn Drawn.way_to(self, box: Size) -> List<Size> {
  if @parents[box] == 0 { [box] } else { @way_to(@parents[box] - 1) + [box] }
}

fn Drawn.beyond(self, box: Size) -> List<Size> {
  List.filled_by(box_count, other => Size(other)).filter(other => @way_to(other).has(box))
}

test "each run is a guess, or has its hots and its neutral, just as the rules say" (seed: u64) {
  sample = drawn(seed)
  (job, takeoff) = (sample.job, Takeoff.of(sample.job))
  for index, box in job.boxes {
    (circuit, cable) = (job.circuit(box.circuit), takeoff.cables[index])
    branch = sample.beyond(sample.way_to(index)[0])
    expect cable.is_known == branch.all(other => is_allowed(job.boxes[other].device, circuit))
    expect cable.gauge == circuit.rating.gauge
    if not cable.is_known {
      expect cable.conductors.size == 2
    } else if circuit.is_two_pole {
      has_neutral = sample.beyond(index).any(other => {
        device = job.boxes[other].device
        device == dryer or (device is :junction and not sample.parents.has(other + 1))
      })

      expected: List<Conductor> = if has_neutral { [:hot, :hot, :neutral] } else { [:hot, :hot] }
      expect cable.conductors == expected
    } else {
      expect cable.conductors.count(conductor => conductor is :hot) <= 1
    }
  }
}

test "a box is flagged just when it doesn't suit its breaker, or should have it alone" (seed: u64) {
  job = drawn(seed).job
  flags = Takeoff.of(job).flags
  for index, box in job.boxes {
    is_shared = job.boxes.any(other => {
      other != box and other.circuit == box.circuit and other.device is not :junction
    })

    expect flags.has(:unsuited(index, box.circuit))
      != is_allowed(box.device, job.circuit(box.circuit))
    expect flags.has(:shared_breaker(index, box.circuit))
      == (is_shared and box.device is :appliance(_, _))
  }
}

fn load_of(device: Device) -> Int {
  loads: List<(Device, Int)> = [
    (heater, 4501),
    (dryer, 5000),
    (freezer, 600),
    (:outlet(:north), 180),
    (:lamp(1), 100),
  ]
  loads.first_where(((each, _)) => each == device)?.1 else 0
}

test "the flags and the legs are those of a panel that's filled one space at a time" (seed: u64) {
  job = drawn(seed).job
  takeoff = Takeoff.of(job)
  var occupants = Map<Int, CircuitNumber>(), expected = List<Flag>(), legs = [0, 0], row = 0
  for number in 1..=highest_circuit {
    boxes = job.boxes.filter(box => box.circuit == number)
    if boxes.is_empty() and not job.circuits.any(each => each.number == number) { continue }
    spaces: List<Int> = if job.circuit(number).is_two_pole {
      [number, number + 2]
    } else {
      [number]
    }

    if spaces.any(space => space > job.limits.panel_spaces) { expected.push(:no_space(row)) }
    row += 1

    load = boxes.sum(box => load_of(box.device))
    legs[0] += load % spaces.size
    for space in spaces {
      legs[(space - 1) / 2 % 2] += load / spaces.size
      if occupants.get(space) is some(other) { expected.push(:shared_space(other, number)) }
      occupants[space] = number
    }
  }

  flags = takeoff.flags.filter(flag => flag is :no_space(_) | :shared_space(_, _))
  expect flags.size == expected.size and expected.all(flag => flags.has(flag))
  expect [takeoff.legs.a, takeoff.legs.b] == legs
}

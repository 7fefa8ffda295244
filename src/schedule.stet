// What each breaker feeds, and how heavily it's loaded.
import ./job { Circuit, CircuitNumber, Job, has_two_poles }
import ./tracing { Feed }

// `boxes` are positions in the job's list. The load and the most that's allowed are in volt-amps.
pub data Breaker { circuit: Circuit, boxes: List<Size>, load: Int, max_load: Int }

// Lists every circuit that has a box or a setting, in order. A box is counted on the breaker that
// it traces to, whichever circuit it was meant for.
pub fn breakers_of(job: Job, feeds: [Feed]) -> List<Breaker> {
  claim is_schedule_of(job, result)

  limits = job.limits
  numbers = Set.of(job.boxes.map(box => box.circuit) + job.circuits.map(circuit => circuit.number))
  numbers.keys().sorted().map(number => {
    circuit = job.circuit(number)
    boxes = boxes_fed_by(number, feeds)
    load = boxes.sum(box => match job.boxes[box].device {
      :outlet(_) => Int(limits.outlet_load)
      :lamp(_) => limits.lamp_load
      :appliance(_, appliance) => appliance.load
      :switches(_, _) | :junction => 0
    })

    volts = if circuit.is_two_pole { 2 * limits.volts } else { limits.volts }
    max_load = circuit.rating.amps * volts * limits.max_load_percent / 100
    Breaker { circuit, boxes, load, max_load }
  })
}

fn boxes_fed_by(number: CircuitNumber, feeds: [Feed]) -> List<Size> {
  var boxes = List<Size>()
  for index, feed in feeds {
    if feed == :fed(number) { boxes.push(index) }
  }

  boxes
}

// The load on each of the panel's two legs, in volt-amps.
pub data Legs { a: Int, b: Int }

pub fn legs_of(breakers: [Breaker]) -> Legs {
  claim result.a + result.b == breakers.sum(breaker => breaker.load)

  var legs = Legs { a: 0, b: 0 }
  for breaker in breakers {
    share = breaker.load_on_leg_a()
    legs.a += share
    legs.b += breaker.load - share
  }

  legs
}

// Spaces 1 and 2 are on leg A, 3 and 4 on leg B, and so on, so a two-pole breaker is on both.
fn Breaker.load_on_leg_a(self) -> Int {
  if @circuit.is_two_pole { return @load.ceil_div(2) }
  if @circuit.number % 4 is 1 | 2 { @load } else { 0 }
}

// The rest of this file is what the claims mean.

pub spec fn is_scheduled(job: Job, number: CircuitNumber) -> Bool {
  (any box in job.boxes { box.circuit == number })
    or any circuit in job.circuits { circuit.number == number }
}

// These are the breakers of the circuits that are scheduled, with the poles that they were given.
pub spec fn is_schedule_of(job: Job, breakers: [Breaker]) -> Bool {
  (every number: CircuitNumber {
    is_scheduled(job, number) == any breaker in breakers { breaker.circuit.number == number }
  })
    and every breaker in breakers {
      breaker.circuit.is_two_pole == has_two_poles(job, breaker.circuit.number)
    }
}

pub spec fn takes_space(job: Job, number: CircuitNumber, space: Int) -> Bool {
  is_scheduled(job, number)
    and (space == number or (has_two_poles(job, number) and space == number + 2))
}

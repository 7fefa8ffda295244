// Which breakers each device can be wired to.
import ./job { Circuit, CircuitNumber, Device, Job }

// The most that a breaker for anything at 120 V may have.
const most_single_pole_amps = 30

pub fn suits(device: Device, circuit: Circuit) -> Bool {
  match device {
    :appliance(_, appliance) if appliance.supply.is_240 => circuit.is_two_pole
    :outlet(_) | :switches(_, _) | :lamp(_) | :appliance(_, _) =>
      not circuit.is_two_pole and circuit.rating.amps <= most_single_pole_amps
    :junction => true
  }
}

// What the claims mean by that. A breaker is single-pole and 15 amps until it's set up.
pub spec fn is_suited(job: Job, device: Device, breaker: CircuitNumber) -> Bool {
  circuit = job.circuits.first_where(each => each.number == breaker)
  is_two_pole = circuit?.is_two_pole else false
  is_heavy = circuit?.rating is some(:amps_40 | :amps_50)
  device is :junction
    or if takes_two_hots(device) { is_two_pole } else { not (is_two_pole or is_heavy) }
}

pub spec fn takes_two_hots(device: Device) -> Bool {
  device is :appliance(_, appliance) and appliance.supply is not :volts_120
}

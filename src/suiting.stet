// Which breakers each device can be wired to.
import ./job { Circuit, CircuitNumber, Device, Job, gauge_for, has_two_poles }

// The most that a breaker for anything at 120 V may have.
const most_single_pole_amps = 30

pub fn suits(device: Device, circuit: Circuit) -> Bool {
  match device {
    :appliance(_, appliance) if appliance.supply.is_240 => circuit.is_two_pole
    :outlet(_) | :switches(_, _) | :lamp(_) | :appliance(_, _) =>
      not circuit.is_two_pole and circuit.rating.amps <= most_single_pole_amps
    :junction => true
  }
}

// What the claims mean by that.
pub spec fn is_suited(job: Job, device: Device, breaker: CircuitNumber) -> Bool {
  is_two_pole = has_two_poles(job, breaker)
  is_heavy = gauge_for(job, breaker) is :awg_8 | :awg_6  // That's for 40 or 50 amps.
  device is :junction
    or if takes_two_hots(device) { is_two_pole } else { not (is_two_pole or is_heavy) }
}

pub spec fn takes_two_hots(device: Device) -> Bool {
  device is :appliance(_, appliance) and appliance.supply is not :volts_120
}

// Counts the wires in each box, and chooses a size for it.
import ./cables { Cable }
import ./job { Device, End, WiringBox }
import ./limits { Gauge, Limits, Volume }
import ./suiting { takes_two_hots }

// The kind of box to buy. Each has its own stock, and a pick is for one kind.
pub type BoxKind =
  | gangs(Size)  // It holds this many devices side by side.
  | appliance    // For 240 V.
  | ceiling
  | junction

pub fn kind_of(device: Device) -> BoxKind {
  match device {
    :outlet(_) => :gangs(1)
    :switches(_, groups) => :gangs(groups.size)
    :appliance(_, appliance) => if appliance.supply.is_240 { :appliance } else { :gangs(1) }
    :lamp(_) => :ceiling
    :junction => :junction
  }
}

pub data Fill {
  insulated: Int,
  grounds: Int,
  needed: Int,  // In hundredths of a cubic inch, as a Volume's units are.
  size: Volume?,  // None if no box in stock will do.
  is_known: Bool,  // All of this is a guess if the box has no cable yet, or one that's a guess.
  is_picked: Bool = false,  // The size is the user's pick, which it never is if that's too small.
}

pub fn Fill.wires(self) -> Int { @insulated + @grounds }

// `gauge` is that of the box's circuit, which counts even before a cable gets there.
pub fn fill_of(box: WiringBox, gauge: Gauge, cables: [Cable], limits: Limits) -> Fill {
  claim counts_every_wire(result, box, cables)
  claim has_exact_volume(result, box, gauge, cables, limits)
  claim has_right_size(result, box, limits)
  claim result.is_known == has_only_known_cables(box, cables)

  end = End.box(box.number)
  var insulated = 0, grounds = 0, needed = 0, largest = limits.volume_of(gauge)
  spec var largest_gauge = gauge
  for at, cable in cables {
    invariant grounds == grounds_in(box, cables[..at])
    invariant needed == conductors_volume(box, cables[..at], limits)

    invariant largest == room_for(largest_gauge, limits)
    invariant is_in_box(largest_gauge, box, gauge, cables)

    if cable.from != end and cable.to != end { continue }
    insulated += cable.conductors.size
    grounds += 1
    needed += cable.conductors.size * limits.volume_of(cable.gauge)
    spec largest_gauge = if room_for(cable.gauge, limits) > largest {
      cable.gauge
    } else {
      largest_gauge
    }

    largest = max(largest, limits.volume_of(cable.gauge))
  }

  prove every each: Gauge {
    if is_in_box(each, box, gauge, cables) { room_for(each, limits) <= largest }
  }

  extra_grounds = max(grounds - limits.grounds_per_allowance, 0)
  needed += whole_allowances(box.device, grounds, limits) * largest
  needed += (extra_grounds * largest).ceil_div(4)
  prove quarter_allowances(box.device, grounds, limits)
    == 4 * whole_allowances(box.device, grounds, limits) + extra_grounds
  prove holds_all(needed, box, largest_gauge, cables, limits)
  prove not holds_all(needed - 1, box, largest_gauge, cables, limits)
  large_enough = stock_for(box.device, limits).filter(volume => volume.units >= needed)
  is_picked = box.pick is some(pick) and large_enough.has(pick)
  size = if is_picked { box.pick } else { large_enough.min() }
  is_known = grounds > 0 and cables.all(cable => cable.is_known or not cable.touches(end))
  Fill { insulated, grounds, needed, size, is_known, is_picked }
}

// An allowance is the room that one of the box's largest conductors takes.
fn whole_allowances(device: Device, grounds: Int, limits: Limits) -> Int {
  for_device = match kind_of(device) {
    :gangs(count) => count * limits.device_allowances
    :appliance => 2 * limits.device_allowances
    :ceiling => limits.lamp_allowances
    :junction => 0
  }

  for_device + limits.clamp_allowances + min(grounds, 1)
}

pub fn stock_for(device: Device, limits: Limits) -> List<Volume> {
  claim every size: Volume { result.has(size) == is_stocked(size, device, limits) }

  match kind_of(device) {
    :gangs(1) => limits.one_gang_boxes
    :gangs(2) => limits.two_gang_boxes
    :gangs(3) => limits.three_gang_boxes
    :gangs(4) => limits.four_gang_boxes
    :gangs(_) => []
    :appliance => limits.appliance_boxes
    :ceiling => limits.ceiling_boxes
    :junction => limits.junction_boxes
  }
}

// The rest of this file is what the claims mean. It calls none of the code above, so that a slip in
// one can't change the other.

// Every conductor that enters is counted, and so is each cable's ground.
pub spec fn counts_every_wire(fill: Fill, box: WiringBox, cables: [Cable]) -> Bool {
  fill.insulated == cables.sum(cable => if enters(cable, box) { cable.conductors.size } else { 0 })
    and fill.grounds == grounds_in(box, cables)
}

// The volume is enough whichever of the box's gauges the allowances are taken at, and it's the
// least whole number of hundredths that is.
pub spec fn has_exact_volume(
  fill: Fill,
  box: WiringBox,
  gauge: Gauge,
  cables: [Cable],
  limits: Limits,
) -> Bool {
  (every each: Gauge {
    if is_in_box(each, box, gauge, cables) { holds_all(fill.needed, box, each, cables, limits) }
  })
    and any each: Gauge {
      is_in_box(each, box, gauge, cables)
        and not holds_all(fill.needed - 1, box, each, cables, limits)
    }
}

// The box is the one that was picked, if that's in stock and large enough, and else the smallest.
pub spec fn has_right_size(fill: Fill, box: WiringBox, limits: Limits) -> Bool {
  if box.pick is some(pick) and is_stocked(pick, box.device, limits) and pick.units >= fill.needed {
    fill.is_picked and fill.size == pick
  } else {
    not fill.is_picked and has_smallest_box(fill, box.device, limits)
  }
}

// The box is the smallest in stock that's large enough, and there's one unless all are too small.
spec fn has_smallest_box(fill: Fill, device: Device, limits: Limits) -> Bool {
  match fill.size {
    some(size) => is_stocked(size, device, limits)
      and size.units >= fill.needed
      and every other: Volume {
        if is_stocked(other, device, limits) { other.units < fill.needed or size <= other }
      }
    none => every other: Volume {
      if is_stocked(other, device, limits) { other.units < fill.needed }
    }
  }
}

pub spec fn has_only_known_cables(box: WiringBox, cables: [Cable]) -> Bool {
  (any cable in cables { enters(cable, box) }) and every cable in cables {
    if enters(cable, box) { cable.is_known }
  }
}

spec fn enters(cable: Cable, box: WiringBox) -> Bool {
  (cable.from is :box(a) and a == box.number) or (cable.to is :box(b) and b == box.number)
}

pub spec fn is_in_box(gauge: Gauge, box: WiringBox, circuit_gauge: Gauge, cables: [Cable]) -> Bool {
  gauge == circuit_gauge or any cable in cables { enters(cable, box) and cable.gauge == gauge }
}

// Whether this volume has room for each insulated conductor at its own gauge, and for the device,
// the clamps and the grounds at the gauge `largest`.
pub spec fn holds_all(
  volume: Int,
  box: WiringBox,
  largest: Gauge,
  cables: [Cable],
  limits: Limits,
) -> Bool {
  quarters = quarter_allowances(box.device, grounds_in(box, cables), limits)
  4 * volume >= 4 * conductors_volume(box, cables, limits) + quarters * room_for(largest, limits)
}

spec fn conductors_volume(box: WiringBox, cables: [Cable], limits: Limits) -> Int {
  cables.sum(cable => {
    if enters(cable, box) { cable.conductors.size * room_for(cable.gauge, limits) } else { 0 }
  })
}

spec fn grounds_in(box: WiringBox, cables: [Cable]) -> Int {
  cables.count(cable => enters(cable, box))
}

spec fn quarter_allowances(device: Device, grounds: Int, limits: Limits) -> Int {
  for_lamp = if device is :lamp(_) { limits.lamp_allowances } else { 0 }
  for_grounds = if grounds == 0 { 0 } else { 4 + max(grounds - limits.grounds_per_allowance, 0) }
  4 * (gangs_in(device) * limits.device_allowances + for_lamp + limits.clamp_allowances)
    + for_grounds
}

// The outlets or switches that stand side by side in the box, or that an appliance counts as.
spec fn gangs_in(device: Device) -> Int {
  if device is :switches(_, groups) { return groups.size }
  if takes_two_hots(device) { return 2 }
  if device is :outlet(_) | :appliance(_, _) { 1 } else { 0 }
}

spec fn room_for(gauge: Gauge, limits: Limits) -> Int {
  if gauge.awg == 14 { return limits.awg_14_volume.units }
  if gauge.awg == 12 { return limits.awg_12_volume.units }
  if gauge.awg == 10 { return limits.awg_10_volume.units }
  if gauge.awg == 8 { limits.awg_8_volume.units } else { limits.awg_6_volume.units }
}

spec fn is_stocked(size: Volume, device: Device, limits: Limits) -> Bool {
  if takes_two_hots(device) { return limits.appliance_boxes.has(size) }
  gangs = gangs_in(device)
  (gangs == 1 and limits.one_gang_boxes.has(size))
    or (gangs == 2 and limits.two_gang_boxes.has(size))
    or (gangs == 3 and limits.three_gang_boxes.has(size))
    or (gangs == 4 and limits.four_gang_boxes.has(size))
    or (device is :lamp(_) and limits.ceiling_boxes.has(size))
    or (device is :junction and limits.junction_boxes.has(size))
}

// Counts the wires in each box, and chooses a size for it.
import ./cables { Cable }
import ./job { Device, End, WiringBox }
import ./limits { Gauge, Limits, Volume }

pub data Fill {
  insulated: Int,
  grounds: Int,
  needed: Int,    // In hundredths of a cubic inch, as a Volume's units are.
  size: Volume?,  // None if no box in stock will do.
}

// `gauge` is that of the box's circuit, which counts even before a cable gets there.
pub fn fill_of(box: WiringBox, gauge: Gauge, cables: [Cable], limits: Limits) -> Fill {
  // Every conductor that enters is counted, and so is each cable's ground.
  claim result.insulated
    == cables.sum(cable => if enters(cable, box) { cable.conductors.size } else { 0 })
  claim result.grounds == cables.count(cable => enters(cable, box))

  // There's room for each of those conductors, and for the device, the clamps and the grounds.
  claim result.needed
    >= cables.sum(cable => {
      if enters(cable, box) { cable.conductors.size * limits.volume_of(cable.gauge) } else { 0 }
    }) + whole_allowances(box.device, result.grounds, limits) * limits.volume_of(gauge)

  // The box is the smallest in stock that's large enough, and there's one unless all are too small.
  claim match result.size {
    some(size) => stock_for(box.device, limits).has(size)
      and size.units >= result.needed
      and every other in stock_for(box.device, limits) {
        other.units < result.needed or size <= other
      }
    none => every other in stock_for(box.device, limits) { other.units < result.needed }
  }

  end = End.box(box.number)
  var insulated = 0, grounds = 0, needed = 0, largest = limits.volume_of(gauge)
  for cable in cables {
    if cable.from != end and cable.to != end { continue }
    insulated += cable.conductors.size
    grounds += 1
    needed += cable.conductors.size * limits.volume_of(cable.gauge)
    largest = max(largest, limits.volume_of(cable.gauge))
  }

  extra_grounds = max(grounds - limits.grounds_per_allowance, 0)
  needed += whole_allowances(box.device, grounds, limits) * largest
  needed += (extra_grounds * largest).ceil_div(4)
  size = stock_for(box.device, limits).filter(volume => volume.units >= needed).min()
  Fill { insulated, grounds, needed, size }
}

spec fn enters(cable: Cable, box: WiringBox) -> Bool {
  (cable.from is :box(a) and a == box.number) or (cable.to is :box(b) and b == box.number)
}

// An allowance is the room that one of the box's largest conductors takes.
fn whole_allowances(device: Device, grounds: Int, limits: Limits) -> Int {
  for_device = match device {
    :outlet(_) => limits.device_allowances
    :switches(_, groups) => groups.size * limits.device_allowances
    :lamp(_) => limits.lamp_allowances
    :junction => 0
  }

  for_device + limits.clamp_allowances + min(grounds, 1)
}

fn stock_for(device: Device, limits: Limits) -> List<Volume> {
  match device {
    :lamp(_) => limits.ceiling_boxes
    :junction => limits.junction_boxes
    :outlet(_) => limits.one_gang_boxes
    :switches(_, groups) => match groups.size {
      1 => limits.one_gang_boxes
      2 => limits.two_gang_boxes
      3 => limits.three_gang_boxes
      4 => limits.four_gang_boxes
      else => []
    }
  }
}

// The kind of box to buy for a device.
pub fn shape_of(device: Device) -> Text {
  match device {
    :outlet(_) => "1-gang"
    :switches(_, groups) => "{groups.size}-gang"
    :lamp(_) => "ceiling"
    :junction => "junction"
  }
}

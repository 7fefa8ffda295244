// The limits and allowances that the user enters. They start at values that are usual in the US.
import ./spacing { Reach }

pub type Inches = Int where 0 <= it <= 1200, "must be from 0 to 100 feet"

pub type Percent = Int where 0 <= it <= 100, "must be from 0 to 100"

pub type Count = Int where 0 <= it <= 100, "must be from 0 to 100"
pub type Amount = Int where 0 <= it <= 100_000, "must be from 0 to 100,000"
pub type CubicInches = Decimal(2)
pub type Volume = CubicInches where 0 < it <= 10_000, "must be above 0 and at most 10,000"

pub table Gauge | awg: Int {
  awg_14        | 14
  awg_12        | 12
  awg_10        | 10
  awg_8         | 8
  awg_6         | 6
}

pub data Limits {
  reach: Reach = 72,
  shortest_wall: Inches = 24,

  ceiling_height: Inches = 96,
  outlet_height: Inches = 16,
  switch_height: Inches = 48,
  panel_height: Inches = 60,
  tail: Inches = 12,  // The cable that's left to work with at each end of a run.
  waste_percent: Percent = 10,
  has_neutral_at_switches: Bool = true,
  most_conductors: Count = 4,  // In one cable, apart from its ground.

  panel_spaces: Amount = 24,
  volts: Amount = 120,
  outlet_load: Amount = 180,  // In volt-amps.
  lamp_load: Amount = 100,
  max_load_percent: Percent = 80,

  // The room that one conductor takes in a box.
  awg_14_volume: Volume = 2,
  awg_12_volume: Volume = 2.25,
  awg_10_volume: Volume = 2.5,
  awg_8_volume: Volume = 3,
  awg_6_volume: Volume = 5,

  // What else is in a box counts as this many conductors.
  device_allowances: Count = 2,
  lamp_allowances: Count = 0,
  clamp_allowances: Count = 1,
  grounds_per_allowance: Count = 4,  // Each ground beyond these counts as a quarter.

  // The sizes that are in stock.
  one_gang_boxes: List<Volume> = [18, 20.3, 22.5],
  two_gang_boxes: List<Volume> = [32, 35],
  three_gang_boxes: List<Volume> = [44, 53],
  four_gang_boxes: List<Volume> = [60],
  ceiling_boxes: List<Volume> = [15.5, 20, 22.5],
  junction_boxes: List<Volume> = [21, 30.3, 42],
  appliance_boxes: List<Volume> = [30.3, 42, 66.7],  // For those at 240 V.
}

// In hundredths of a cubic inch.
pub fn Limits.volume_of(self, gauge: Gauge) -> Int {
  match gauge {
    :awg_14 => @awg_14_volume.units
    :awg_12 => @awg_12_volume.units
    :awg_10 => @awg_10_volume.units
    :awg_8 => @awg_8_volume.units
    :awg_6 => @awg_6_volume.units
  }
}

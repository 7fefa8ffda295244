// The limits and allowances that the user enters. They start at values that are usual in the US.
import ./spacing { Reach }

pub type Inches = Int where 0 <= it <= 1200, "must be from 0 to 100 feet"

pub type Percent = Int where 0 <= it <= 100, "must be from 0 to 100"

pub table Gauge | awg: Int {
  awg_14        | 14
  awg_12        | 12
  awg_10        | 10
}

pub data Limits {
  reach: Reach = 72,
  shortest_wall: Inches = 24,

  ceiling_height: Inches = 96,
  outlet_height: Inches = 16,
  switch_height: Inches = 48,
  panel_height: Inches = 60,
  tail: Inches = 12,  // The cable that's left to work with at each end of a run.
  waste_percent: Percent = 10,
  has_neutral_at_switches: Bool = true,
}

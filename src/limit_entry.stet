// The limits as the user reads and types them.
import ./figures { stock_text, volume_text }
import ./grid { feet_and_inches }
import ./job { refuse }
import ./limits { Amount, Count, CubicInches, Inches, Limits, Percent, Volume }
import ./spacing { Reach }

pub table Limit           | title: Str {
  reach                   | "Farthest from an outlet, along the wall"
  shortest_wall           | "Shortest wall that needs an outlet"
  ceiling_height          | "Height of the ceiling"
  outlet_height           | "Height of an outlet"
  switch_height           | "Height of a switch"
  panel_height            | "Height of the panel"
  tail                    | "Extra cable at each end of a run"
  waste_percent           | "Cable waste, %"
  has_neutral_at_switches | "Neutral in every switch box"
  most_conductors         | "Most conductors in a cable, besides the ground"
  panel_spaces            | "Spaces in the panel"
  volts                   | "Volts"
  outlet_load             | "Load of an outlet, VA"
  lamp_load               | "Load of a lamp, VA"
  max_load_percent        | "Most load on a breaker, % of its rating"
  awg_14_volume           | "Room for a 14 AWG conductor, cu in"
  awg_12_volume           | "Room for a 12 AWG conductor, cu in"
  awg_10_volume           | "Room for a 10 AWG conductor, cu in"
  awg_8_volume            | "Room for an 8 AWG conductor, cu in"
  awg_6_volume            | "Room for a 6 AWG conductor, cu in"
  device_allowances       | "Conductors that an outlet or a switch counts as"
  lamp_allowances         | "Conductors that a lamp's fittings count as"
  clamp_allowances        | "Conductors that a box's clamps count as"
  grounds_per_allowance   | "Grounds that count as one (more are 1/4 each)"
  one_gang_boxes          | "1-gang boxes in stock, cu in"
  two_gang_boxes          | "2-gang boxes in stock, cu in"
  three_gang_boxes        | "3-gang boxes in stock, cu in"
  four_gang_boxes         | "4-gang boxes in stock, cu in"
  ceiling_boxes           | "Ceiling boxes in stock, cu in"
  junction_boxes          | "Junction boxes in stock, cu in"
  appliance_boxes         | "Appliance boxes in stock, cu in"
}

pub fn Limit.value_in(self, limits: Limits) -> Text {
  match self {
    :reach => feet_and_inches(limits.reach)
    :shortest_wall => feet_and_inches(limits.shortest_wall)
    :ceiling_height => feet_and_inches(limits.ceiling_height)
    :outlet_height => feet_and_inches(limits.outlet_height)
    :switch_height => feet_and_inches(limits.switch_height)
    :panel_height => feet_and_inches(limits.panel_height)
    :tail => feet_and_inches(limits.tail)
    :waste_percent => "{limits.waste_percent}"
    :has_neutral_at_switches => if limits.has_neutral_at_switches { "yes" } else { "no" }
    :most_conductors => "{limits.most_conductors}"
    :panel_spaces => "{limits.panel_spaces}"
    :volts => "{limits.volts}"
    :outlet_load => "{limits.outlet_load}"
    :lamp_load => "{limits.lamp_load}"
    :max_load_percent => "{limits.max_load_percent}"
    :awg_14_volume => volume_text(limits.awg_14_volume)
    :awg_12_volume => volume_text(limits.awg_12_volume)
    :awg_10_volume => volume_text(limits.awg_10_volume)
    :awg_8_volume => volume_text(limits.awg_8_volume)
    :awg_6_volume => volume_text(limits.awg_6_volume)
    :device_allowances => "{limits.device_allowances}"
    :lamp_allowances => "{limits.lamp_allowances}"
    :clamp_allowances => "{limits.clamp_allowances}"
    :grounds_per_allowance => "{limits.grounds_per_allowance}"
    :one_gang_boxes => stock_text(limits.one_gang_boxes)
    :two_gang_boxes => stock_text(limits.two_gang_boxes)
    :three_gang_boxes => stock_text(limits.three_gang_boxes)
    :four_gang_boxes => stock_text(limits.four_gang_boxes)
    :ceiling_boxes => stock_text(limits.ceiling_boxes)
    :junction_boxes => stock_text(limits.junction_boxes)
    :appliance_boxes => stock_text(limits.appliance_boxes)
  }
}

// Fails, and changes nothing, unless the text is a value that the limit can have.
pub fn Limit.enter(self, text: Str, edit limits: Limits) {
  // Nobody can tell if a bare number is feet or inches, so it never sets a length, except to zero.
  claim text.has('\'') or text.has('"') or every at, length in lengths_in(limits) {
    length == 0 or length == lengths_in(old limits)[at]
  }

  match self {
    :reach => limits.reach = read_reach(text)
    :shortest_wall => limits.shortest_wall = read_inches(text)
    :ceiling_height => limits.ceiling_height = read_inches(text)
    :outlet_height => limits.outlet_height = read_inches(text)
    :switch_height => limits.switch_height = read_inches(text)
    :panel_height => limits.panel_height = read_inches(text)
    :tail => limits.tail = read_inches(text)
    :waste_percent => limits.waste_percent = read_percent(text)
    :has_neutral_at_switches => limits.has_neutral_at_switches = read_yes_or_no(text)
    :most_conductors => limits.most_conductors = read_count(text)
    :panel_spaces => limits.panel_spaces = read_amount(text)
    :volts => limits.volts = read_amount(text)
    :outlet_load => limits.outlet_load = read_amount(text)
    :lamp_load => limits.lamp_load = read_amount(text)
    :max_load_percent => limits.max_load_percent = read_percent(text)
    :awg_14_volume => limits.awg_14_volume = read_volume(text)
    :awg_12_volume => limits.awg_12_volume = read_volume(text)
    :awg_10_volume => limits.awg_10_volume = read_volume(text)
    :awg_8_volume => limits.awg_8_volume = read_volume(text)
    :awg_6_volume => limits.awg_6_volume = read_volume(text)
    :device_allowances => limits.device_allowances = read_count(text)
    :lamp_allowances => limits.lamp_allowances = read_count(text)
    :clamp_allowances => limits.clamp_allowances = read_count(text)
    :grounds_per_allowance => limits.grounds_per_allowance = read_count(text)
    :one_gang_boxes => limits.one_gang_boxes = read_stock(text)
    :two_gang_boxes => limits.two_gang_boxes = read_stock(text)
    :three_gang_boxes => limits.three_gang_boxes = read_stock(text)
    :four_gang_boxes => limits.four_gang_boxes = read_stock(text)
    :ceiling_boxes => limits.ceiling_boxes = read_stock(text)
    :junction_boxes => limits.junction_boxes = read_stock(text)
    :appliance_boxes => limits.appliance_boxes = read_stock(text)
  }
}

spec fn lengths_in(limits: Limits) -> [Int] {
  [
    limits.reach,
    limits.shortest_wall,
    limits.ceiling_height,
    limits.outlet_height,
    limits.switch_height,
    limits.panel_height,
    limits.tail,
  ]
}

// Reads 6', 6'3", 6' 3 or 75". It takes a bare number for inches, so that `read_length` can accept
// a zero, and say what any other is missing.
fn parse_length(text: Str) -> Int? {
  (feet, inches) = match text.trim_suffix("\"").cut('\'') {
    (only_inches, none) => ("0", only_inches)
    (before, some(after)) => (before, if after.is_blank() { "0" } else { after })
  }

  Int(try parse_whole(feet)) * 12 + try parse_whole(inches)
}

fn parse_whole(text: Str) -> u32? { u32.of(try text.trim().parse_digits(10)) }

fn read_length(text: Str) -> Int? {
  inches = try parse_length(text)
  if inches == 0 or text.has('\'') or text.has('"') { return inches }
  refuse(`Use ' for feet and " for inches, as in 6'3".`)
}

fn read_reach(text: Str) -> Reach {
  if read_length(text) is some(inches) and Reach.of(inches) is some(reach) { return reach }
  refuse(`Enter a length from 1' to 100', such as 6'3".`)
}

fn read_inches(text: Str) -> Inches {
  if read_length(text) is some(number) and Inches.of(number) is some(inches) { return inches }
  refuse(`Enter a length up to 100', such as 1'4" or 16".`)
}

fn read_percent(text: Str) -> Percent { read_whole(text.trim_suffix("%"), 100) }
fn read_count(text: Str) -> Count { read_whole(text, 100) }
fn read_amount(text: Str) -> Amount { read_whole(text, 100_000) }

fn read_whole(text: Str, most: Int) -> Int {
  if parse_whole(text) is some(number) and number <= most { return number }
  refuse("Enter a whole number from 0 to {most}.")
}

fn read_yes_or_no(text: Str) -> Bool {
  match text.lower_ascii() {
    "yes" | "y" => true
    "no" | "n" => false
    else => refuse("Enter yes or no.")
  }
}

pub fn parse_volume(text: Str) -> Volume? { Volume.of(try CubicInches.read(text)) }

fn read_volume(text: Str) -> Volume {
  parse_volume(text) else refuse("Enter cubic inches from 0.01 to 10000.")
}

// The sizes are separated by spaces. A comma alone isn't enough, since 20,3 may be meant as 20.3.
fn read_stock(text: Str) -> List<Volume> {
  var sizes = List<Volume>()
  for word in text.words() { sizes.push(read_volume(word.trim_suffix(","))) }
  sizes
}

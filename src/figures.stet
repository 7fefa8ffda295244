// Puts the figures of boxes and cables into words. The screen and the printout both take them from
// here, so this is the one place where a guess gets its mark.
import ./cables { Cable }
import ./fill { BoxKind, Fill, kind_of }
import ./job { Device }
import ./limits { CubicInches, Volume }

// This follows each figure for a run or a box that isn't on a sound branch.
fn guess_mark(is_known: Bool) -> Str {
  if is_known { "" } else { "?" }
}

// As it's sold, such as 14/3.
pub fn cable_kind(cable: Cable) -> Text {
  "{cable.gauge.awg}/{cable.conductors.size}{guess_mark(cable.is_known)}"
}

// For a column of a table, such as 7.
pub fn wire_count(fill: Fill) -> Text { "{fill.wires()}{guess_mark(fill.is_known)}" }

// For a sentence, such as 7 wires.
pub fn wire_count_with_noun(fill: Fill) -> Text {
  fill.wires().with_noun("wire", "wires") + guess_mark(fill.is_known)
}

pub fn volume_needed(fill: Fill) -> Text {
  CubicInches.units(fill.needed).text() + guess_mark(fill.is_known)
}

pub fn box_to_use(device: Device, fill: Fill) -> Text {
  star = if fill.is_picked { "*" } else { "" }
  kind_and_size(device, fill) + star + guess_mark(fill.is_known)
}

// The totals don't say who chose a size.
pub fn box_to_buy(device: Device, fill: Fill) -> Text {
  kind_and_size(device, fill) + guess_mark(fill.is_known)
}

fn kind_and_size(device: Device, fill: Fill) -> Text {
  kind = kind_name(kind_of(device))
  size = fill.size else return "{kind}, none in stock"
  "{kind} {volume_text(size)} cu in"
}

// The rest are never guesses.

pub fn kind_name(kind: BoxKind) -> Text {
  match kind {
    :gangs(count) => "{count}-gang"
    :appliance => "appliance"
    :ceiling => "ceiling"
    :junction => "junction"
  }
}

pub fn volume_text(volume: Volume) -> Text { volume.text().without_trailing_zeros() }

pub fn stock_text(sizes: [Volume]) -> Text { sizes.map(size => volume_text(size)).join(" ") }

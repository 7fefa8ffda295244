import ./job { Refusal }

fn entered(limit: Limit, text: Str) -> Limits {
  var limits = Limits {}
  limit.enter(text, edit limits)
  limits
}

test "a length is typed in feet, inches or both" {
  expect entered(:reach, each(`6'3"`, "6' 3", `75"`, "5'15")).reach == 75
  expect entered(:reach, "4'").reach == 48
}

type Feet = Int where 0 <= it <= 101
type LooseInches = Int where 0 <= it <= 130

// Returns the value as page 6 shows it, or none if the text is refused.
fn shown_after(limit: Limit, text: Str) -> Text? {
  limit.value_in(entered(limit, text) catch _ { return none })
}

test "every length is just what its marks say, and without one it can only be zero" (
  feet: Feet,
  inches: LooseInches,
) {
  lengths = Limit.all.filter(limit => limit.value_in(Limits {}).has('\''))
  expect lengths.size == 7

  answers: List<(Text, Int?)> = [
    ("{feet}'", feet * 12),
    ("{inches}\"", inches),
    ("{feet}'{inches}", feet * 12 + inches),
    ("{feet}' {inches}\"", feet * 12 + inches),
    ("{inches}", if inches == 0 { 0 } else { none }),
    ("0{feet}", if feet == 0 { 0 } else { none }),
  ]
  for limit in lengths {
    least = if limit is :reach { 12 } else { 0 }
    for (text, meant) in answers {
      expect shown_after(limit, text)
        == if meant is some(n) and least <= n <= 1200 { feet_and_inches(n) } else { none }
    }
  }
}

test "what isn't a value, or is out of range, is refused" {
  expect entered(
    :reach,
    each("", "'", "six", "-72", "11", `11"`, "75", "101'", "6.5'", "9".repeat(30)),
  ) fails Refusal { .. }
  expect entered(:waste_percent, "101") fails Refusal { .. }
  expect entered(:awg_14_volume, each("0", "-2", "2.255")) fails Refusal { .. }
  expect entered(:one_gang_boxes, each("18 big", "20,3")) fails Refusal { .. }
  expect entered(:has_neutral_at_switches, "maybe") fails Refusal { .. }
}

test "stock is a list, which may be empty" {
  expect entered(:ceiling_boxes, "12.5, 21 30").ceiling_boxes == [12.5, 21, 30]
  expect entered(:ceiling_boxes, "").ceiling_boxes.is_empty()
}

test "typing in every limit as it's shown makes the same limits" (wanted: Limits) {
  var limits = Limits {}
  for limit in Limit.all { limit.enter(limit.value_in(wanted), edit limits) }
  expect limits == wanted
}

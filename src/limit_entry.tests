import ./job { Refusal }

fn entered(limit: Limit, text: Str) -> Limits {
  var limits = Limits {}
  limit.enter(text, edit limits)
  limits
}

test "a length is typed in feet, inches or both" {
  expect entered(:reach, each(`6'3"`, "6' 3", `75"`, "75", "5'15")).reach == 75
  expect entered(:reach, "4'").reach == 48
}

test "what isn't a value, or is out of range, is refused" {
  expect entered(
    :reach,
    each("", "'", "six", "-72", "11", "101'", "6.5'", "9".repeat(30)),
  ) fails Refusal { .. }
  expect entered(:waste_percent, "101") fails Refusal { .. }
  expect entered(:awg_14_volume, each("0", "-2", "2.255")) fails Refusal { .. }
  expect entered(:one_gang_boxes, each("18 big", "20,3")) fails Refusal { .. }
  expect entered(:has_neutral_at_switches, "maybe") fails Refusal { .. }
}

test "stock is a list, which may be empty" {
  expect entered(:ceiling_boxes, "12.5, 21 30").ceiling_boxes == [12.5, 21, 30]
  expect entered(:ceiling_boxes, "").ceiling_boxes.is_empty()
}

test "typing in every limit as it's shown makes the same limits" (wanted: Limits) {
  var limits = Limits {}
  for limit in Limit.all { limit.enter(limit.value_in(wanted), edit limits) }
  expect limits == wanted
}

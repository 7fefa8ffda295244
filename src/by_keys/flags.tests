// What the flags say, and the order that they're listed in.
import ./tester { Tester }

// The cottage starts with these five.
const full_boxes: List<Text> = [
  "S3 needs 24.00 cu in, and no 1-gang box in stock is that large.",
  "S4 needs 24.00 cu in, and no 1-gang box in stock is that large.",
]

const gaps: List<Text> = [
  `Living room: 0'9" of wall is out of reach of an outlet.`,
  `Hall: 2'0" of wall is out of reach of an outlet.`,
  `Hall: 5'6" of wall is out of reach of an outlet.`,
]

test "the flags for limits go by boxes, then runs, and then one breaker at a time" {
  var tester = Tester.with_cottage()
  expect tester.flag_sentences() == full_boxes + gaps

  _ = tester.enter_limit(:most_conductors, "3")
  _ = tester.enter_limit(:panel_spaces, "0")
  _ = tester.enter_limit(:outlet_load, "400")
  expect tester.flag_sentences()
    == full_boxes
      + [
        "The run S2-S3 needs 4 conductors, and the limit is 3.",
        "The run S4-S5 needs 4 conductors, and the limit is 3.",
        "Circuit 1 doesn't fit in a panel of 0 spaces.",
        "Circuit 2 carries 2000 VA, and the limit is 1920.",
        "Circuit 2 doesn't fit in a panel of 0 spaces.",
        "Circuit 3 carries 2100 VA, and the limit is 1440.",
        "Circuit 3 doesn't fit in a panel of 0 spaces.",
      ]
      + gaps
}

test "the flags for wiring come before those for sizes, and a pick's comes after them" {
  var tester = Tester.with_cottage()
  _ = tester.at(20, 28, "b18\r")
  tester.on_breaker(1, "r")
  _ = tester.at(16, 6, "Gl")
  tester.draw_run((34, 14), (41, 20))
  wiring: List<Text> = [
    "L19 doesn't trace back to a breaker.",
    "The run O14-S12 closes a loop, so its branch can't be worked out.",
    "L19 is in group d, which has no switch.",
  ]
  expect tester.flag_sentences()
    == wiring
      + full_boxes
      + [
        "S12 needs 24.00? cu in, and no 1-gang box in stock is that large.",
        "O7 needs 20.00 cu in, so your pick of 18 is too small.",
      ]
      + gaps
}

test "a box in the wrong circuit is flagged, and so is a switch in the wrong group" {
  var tester = Tester.with_cottage()
  _ = tester.at(1, 24, "a")
  _ = tester.at(41, 20, "g")
  wiring: List<Text> = [
    "O11 is in circuit 1, but is wired to breaker 2.",
    "S12 is on another home run from the rest of group a.",
    "L13 is in group c, which has no switch.",
  ]
  expect tester.flag_sentences() == wiring + full_boxes + gaps
}

test "a run between two circuits flags the boxes of both, and takes them off the schedule" {
  var tester = Tester.with_cottage()
  tester.draw_run((32, 12), (34, 14))
  flags = tester.flag_sentences()
  expect flags.size == 17 and flags[0] == "O7 is fed by both breaker 2 and breaker 3."
  tester.expect_printed([
    "3 circuits, 200 VA in all.",
    "This leaves out 12 boxes not on exactly one breaker.",
    `O8-O17 12/2? 4'0"`,
  ])
}

test "a line that's too long loses whole pieces, and one that just fits loses none" {
  line = "O1-O2 14/2?   O2-O3 14/2?"
  expect shortened(line, "   ", 25) == line
  expect shortened(line, "   ", each(13..25)) == "O1-O2 14/2? …"
}

test "text wraps between words, up to its last row" {
  expect wrapped("one two three", 7, 2) == ["one two", "three"]
  expect wrapped("one two three four five", 7, 2) == ["one two", "three …"]
}

test "a figure goes on the last row just when all of it fits" {
  var rows: List<Text> = ["O1:"]
  add_figure(edit rows, "0 wires?", 12)
  add_figure(edit rows, "6? cu in", 20)
  expect rows == ["O1: 0 wires?", "6? cu in"]
}

// Drawing walls and doorways, naming rooms, and the gaps along their walls.
import extra/term_ui as ui
import ./tester { Tester, escape }
import ../grid { Point }

test "a room's size is shown while it's drawn, and Esc draws nothing" {
  var tester = Tester.new()
  _ = tester.press("w")
  expect tester.at(21, 9).contains(`Walls: 10'0" by 4'0" inside`)
  expect not tester.press(escape).contains("█")
}

test "walls and doorways are drawn at both zooms" {
  var tester = Tester.with_room()
  expect tester.at(9, 5).contains("████░░░░░░░░░░████")
  expect tester.press("kz").contains("█▄░░░░░▄▄▄")
}

test "erasing takes walls away" {
  var tester = Tester.with_room()
  _ = tester.at(0, 0, "e")
  expect not tester.at(21, 9, "\r").contains("█")
}

test "a new room keeps the front door, even with a corner in it" {
  (west, out_of_reach) = each((0, `44'0"`), (7, `38'6"`))
  var tester = Tester.with_cottage()
  flags = tester.flag_sentences()
  tester.draw_walls((west, 29), (33, 45))
  for x in 5..=10 {
    expect tester.screen.app.job.plan.at(Point { x, y: 29 }) is :doorway
  }

  expect tester.flag_sentences()
    == flags + ["Room 5: {out_of_reach} of wall is out of reach of an outlet."]
}

test "the gap beside a doorway stays until a straight wall closes that" {
  var tester = Tester.new()
  tester.draw_walls((0, 0), (13, 13))
  _ = tester.at(3, 13, "d")
  _ = tester.at(7, 13, "\r")
  _ = tester.at(1, 11, "o")
  _ = tester.at(12, 2, "o")
  tester.expect_printed(["3 flags.", `Room 1: 1'9" of wall`])

  tester.draw_walls((0, 13), (13, 26))
  tester.expect_printed(["4 flags.", `Room 1: 1'9" of wall`, `Room 2: 21'6" of wall`])

  tester.draw_walls((3, 13), (7, 13))
  tester.expect_printed(["3 flags.", `Room 2: 24'0" of wall`])
}

test "drawing the bedroom's walls again changes nothing" {
  var tester = Tester.with_cottage()
  tester.draw_walls((33, 0), (61, 21))
  expect tester.screen.app.job.value == Tester.with_cottage().screen.app.job.value
  expect tester.press("u").contains("There's nothing to undo.")
}

test "gaps are marked on the plan, and close as outlets are placed" {
  var tester = Tester.with_room()
  screen = tester.at(1, 1)
  expect screen.contains(`25'6" of wall is out of reach`) and screen.contains("××××")
  _ = tester.at(3, 1, "o")
  _ = tester.at(20, 5, "o")
  expect tester.at(7, 8).contains(`2'9" of wall is out of reach`)
  expect not tester.press("o").contains("×")
}

test "at the far zoom, a gap doesn't leave a hole in its wall" {
  var tester = Tester.with_room()
  _ = tester.at(9, 5, "z")
  expect ui.highlighted_text(tester.render()).contains("×".repeat(20))
}

test "a room can be named, and made exempt" {
  var tester = Tester.with_room()
  _ = tester.at(10, 4, "nquiet den\r")
  expect tester.at(10, 6).count("quiet den") == 2 and not tester.session.has_quit()
  screen = tester.press("k")
  expect screen.contains("quiet den (exempt)") and not screen.contains("×")
}

test "a blank answer erases a room's name, and the room goes by its number" {
  var tester = Tester.with_cottage()
  expect tester.at(16, 12, "n\r").contains("< Group a >  Room 1 ")
  tester.expect_printed([`Room 1: 0'9" of wall`, "200 1440 Lights: Hall, Room 1"])
  expect tester.press("u").contains("< Group a >  Living room ")
}

test "erasing an exempt closet's wall doesn't exempt the room beside it" {
  var tester = Tester.with_room()
  tester.draw_walls((16, 0), (16, 9))
  expect tester.at(18, 4, "k").contains("(exempt)")
  _ = tester.at(16, 1, "e")
  screen = tester.at(16, 8, "\r")
  expect screen.contains("××××") and not screen.contains("(exempt)")
}

// Returns how many rows above the box the text is on the plan, or none if it isn't there whole.
fn rows_above(screen: Str, text: Str, box: Str) -> Int? {
  rows = screen.cut_text(" [ Circuit").0.lines()
  text_row = try rows.find_where(row => row.contains(text))
  (rows.find_where(row => row.contains(box)) else panic("the box isn't in sight")) - text_row
}

test "a room's name makes way for lamps" {
  var tester = Tester.with_cottage()
  tester.session.resize((140, 40))
  labels = copy tester.screen.app.job.labels
  expect rows_above(tester.at(47, 6, "Gl"), "Bedroom", "   L   ") == 1
  expect rows_above(tester.press("z"), "Bedroom", "   Ld   ") == 1
  expect rows_above(tester.at(47, 5, "Gl"), "Bedroom", "   Ld   ") == -1

  (plan, some(bar)) = tester.at(47, 7, "l").cut_text(" [ Circuit") else panic("there's a bar")
  expect not plan.contains("Bed") and bar.contains("Bedroom")
  expect tester.screen.app.job.labels == labels
}

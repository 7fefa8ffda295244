// Picking a box's size.
import ./tester { Tester, clear, escape, up }
import ../grid { Point }

test "b picks a box's size, and the same answer again is no change" {
  var tester = Tester.with_lamp()
  before = copy tester.screen.app.job.value
  screen = tester.at(7, 8, "b")
  expect screen.contains("Size of S2, cu in") and screen.contains("1-gang: 18 20.3 22.5")

  // The plan's keys do nothing while the question is open.
  expect tester.press("{up}\x1b[6~\t 20.3 \r").contains("18.00 cu in, use 1-gang 20.3 cu in*")
  _ = tester.press("b20.30\ru")
  expect tester.screen.app.job.value == before
}

test "a deeper box has a star, and is totaled with the others of its size" {
  var tester = Tester.with_cottage()
  before = copy tester.screen.app.takeoff.value
  expect tester.at(20, 28, "b").contains("1-gang: 18 20.3 22.5 ")
  expect tester.press("22.5\r")
    .contains("O7 outlet, circuit 2: 6 wires, 18.00 cu in, use 1-gang 22.5 cu in*")
  tester.expect_printed(["5 flags.", "O7 outlet 6 2 18.00 1-gang 22.5 cu in* Living room"])
  expect tester.box_summary() == [
    "9 1-gang 18 cu in",
    "3 1-gang 20.3 cu in",
    "1 1-gang 22.5 cu in",
    "2 1-gang, none in stock",
    "3 ceiling 15.5 cu in",
    "A box's wires include its grounds.",
    "* marks a size that you picked.",
  ]

  after = tester.screen.app.takeoff
  expect after.flags == before.flags and after.cables == before.cables
  screen = tester.press("5")
  expect screen.contains("* marks a size") and screen.contains("22.5 cu in*")
}

test "each kind of box is picked from its own stock, and an undo takes back one pick" {
  var tester = Tester.with_cottage()
  _ = tester.at(1, 24, "b20.3\r")
  expect tester.box_summary().filter(line => line.contains("20.3")) == ["4 1-gang 20.3 cu in"]
  expect tester.at(16, 14, "b").contains("ceiling: 15.5 20 22.5 ")
  expect tester.press("22.50\r").contains("use ceiling 22.5 cu in*")
  tester.expect_printed(["2 ceiling 15.5 cu in", "1 ceiling 22.5 cu in"])

  _ = tester.press("u")
  tester.expect_printed([
    "L6 lamp b 3 1 8.00 ceiling 15.5 cu in Living room",
    "O11 outlet 3 1 13.50 1-gang 20.3 cu in* Living room",
  ])
}

test "the size that a box has already can be picked, and a blank answer hands it back" {
  var tester = Tester.with_cottage()
  (printout, summary) = (tester.printout(), tester.box_summary())
  expect tester.at(1, 24, "b18\r").contains("use 1-gang 18 cu in*")
  expect tester.box_summary() == summary + ["* marks a size that you picked."]

  _ = tester.press(each("b\r", "b  \r"))
  expect tester.printout() == printout
  expect tester.press("u").contains("use 1-gang 18 cu in*")
}

test "b refuses a size that isn't in stock, and a square with no box" {
  var tester = Tester.with_cottage()
  _ = tester.at(20, 28, "b")
  for answer in ["21", "32", "0", "deep", "-18", "22.501", "18 20.3", "9".repeat(30)] {
    expect tester.press("{clear}{answer}\r").contains("Enter a size in stock, or leave it blank.")
  }

  expect tester.press("{clear}22.5{escape}u").contains("There's nothing to undo.")
  panel = tester.screen.app.job.panel else panic("the cottage has a panel")
  for (x, y) in [(16, 12), (panel.x, panel.y)] {
    expect tester.at(x, y, "b").contains("There's no box here") and tester.screen.dialog is none
  }
}

test "a box whose kind has no stock can't be given a size" {
  var tester = Tester.with_room()
  expect tester.at(3, 1, "sGsGsGsGsb").contains("In stock, 5-gang: none")
  expect tester.press("60\r").contains("Enter a size in stock")
}

test "a pick moves with its box, and is deleted with it" {
  var tester = Tester.with_cottage()
  expect tester.at(1, 24, "b22.5\rm{up}\r").contains("use 1-gang 22.5 cu in*")
  expect tester.screen.app.job.box_at(Point { x: 1, y: 23 })?.name() == "O11"

  expect tester.at(48, 22, "b22.5\r").contains("use 1-gang 22.5 cu in*")
  screen = tester.press("xo")
  expect screen.contains("O18 outlet") and not screen.contains("*")
}

test "a pick is dropped when its size leaves the stock, and only an undo brings it back" {
  var tester = Tester.with_cottage()
  _ = tester.at(20, 28, "b22.5\r")
  picked = tester.printout()
  _ = tester.enter_limit(:one_gang_boxes, "18 20.3")
  tester.expect_printed(["5 flags.", "O7 outlet 6 2 18.00 1-gang 18 cu in Living room"])
  _ = tester.press("u")
  expect tester.printout() == picked

  // Stocking the size again isn't an undo.
  _ = tester.press("U\r 22.5\r")
  expect tester.printout() == Tester.with_cottage().printout()
}

test "a second switch drops the pick" {
  var tester = Tester.with_cottage()
  screen = tester.at(11, 28, "b22.5\rGs")
  expect screen.contains("20.00 cu in, use 2-gang 32 cu in") and not screen.contains("*")
  expect tester.press("u").contains("use 1-gang 22.5 cu in*")
}

test "a dryer keeps its pick when its load changes" {
  var tester = Tester.with_dryer()
  expect tester.press("b").contains("appliance: 30.3 42 66.7 ")
  screen = tester.press("42\rf\r{clear}5,500\r\r")
  expect screen.contains("5500 VA") and screen.contains("22.50 cu in, use appliance 42 cu in*")
}

test "a pick that its box outgrows is set aside, until it fits again" {
  var tester = Tester.with_cottage()
  _ = tester.at(20, 28, "b18\r")
  tester.on_breaker(1, "r")
  screen = tester.press("")
  expect screen.contains("use 1-gang 20.3 cu in") and not screen.contains("*")
  expect screen.contains("O7 needs 20.00 cu in, so your pick of 18 is too small.")

  tester.on_breaker(1, "rrrr")
  tester.expect_printed(["5 flags.", "O7 outlet 6 2 18.00 1-gang 18 cu in* Living room"])
}

// Placing appliances, and the breakers that suit them.
import ./tester { Tester, clear, down, escape, left, up }

test "f asks for an appliance's name, load and supply, and that's one change" {
  var tester = Tester.with_room()
  before = copy tester.screen.app.job.value
  expect tester.at(3, 1, "]f").contains("Name of this appliance")
  expect tester.press(" quiet dryer \r").contains("Load of this appliance, VA")
  expect tester.press("5,000\r").contains("240 V with neutral")
  expect tester.screen.app.job.value == before

  screen = tester.press("{down}{down}\r")
  expect screen.contains("A↑")
  expect screen.contains("A1 quiet dryer, 5000 VA, 240 V with neutral, circuit 2:")
  expect screen.contains("0 wires?, 10.00? cu in, use appliance 30.3 cu in?")
  _ = tester.press("u")
  expect tester.screen.app.job.value == before
}

test "on an appliance, f starts from its answers, and Esc at any question changes nothing" {
  var tester = Tester.with_room()
  _ = tester.at(3, 1, "fOven\r3000\r{down}\r]")
  before = copy tester.screen.app.job.value
  _ = tester.press("f" + each("\r\r\r", "s" + escape, "s\r0" + escape, "s\r0\r{up}" + escape))
  expect tester.screen.app.job.value == before and tester.screen.dialog is none

  expect tester.press("fs\r0\r{up}\r").contains("A1 Ovens, 30000 VA, 120 V, circuit 1:")
  _ = tester.press("u")
  expect tester.screen.app.job.value == before
}

test "at the question of its supply, the other keys do nothing" {
  var tester = Tester.with_cottage()
  screen = tester.at(58, 28, "fDryer\r5000\r")
  expect screen.contains("Supply of this appliance")
  for key in ["q", "P", "u", "2", "x", left] { expect tester.press(key) == screen }
  expect not tester.session.has_quit() and not tester.screen.wants_printout
  expect tester.press("{down}\r").contains("A19 Dryer, 5000 VA, 240 V, circuit 1:")
}

test "f asks nothing where an appliance can't go" {
  var tester = Tester.with_lamp()
  (x, y, reason) = each(
    (5, 5, "That goes on a wall."),
    (5, 0, "A box goes on the floor"),
    (1, 1, "two boxes on one square"),
    (7, 8, "two boxes on one square"),
  )
  expect tester.at(x, y, "f").contains(reason) and tester.screen.dialog is none
}

test "f refuses a square with no wall and a load that's out of range, and changes nothing" {
  var tester = Tester.with_cottage()
  expect tester.at(16, 12, "f").contains("That goes on a wall.")
  _ = tester.at(58, 28, "fDryer\r")
  for load in ["0", "100001", "lots"] {
    expect tester.press("{clear}{load}\r").contains("Enter a whole number from 1 to 100,000.")
  }

  expect tester.press("{escape}u").contains("There's nothing to undo.")
  expect tester.screen.app.job.boxes.size == 18
}

test "a dryer on a two-pole breaker gets two hots and a neutral, and loads both legs" {
  Tester.with_cottage().expect_printed(["5 flags.", "Leg A carries 1,100 VA, and leg B 1,000 VA."])

  var tester = Tester.with_dryer()
  tester.expect_printed([
    "5 flags.",
    `5 Panel-A19 10/3 8'8" wall 2 hots, neutral`,
    `10/3 1 run 8'8" buy 10 ft,`,
    "A19 appliance 4 1 22.50 appliance 30.3 cu in Closet: Dryer, 5000 VA, 240 V with neutral",
    "5+7 30 10 0 0 0 5000 5760 Dryer; Closet",
    "4 circuits, 7,100 VA in all.",
    "Leg A carries 3,600 VA, and leg B 3,500 VA.",
  ])

  screen = tester.press("")
  expect screen.contains("A19 Dryer, 5000 VA, 240 V with neutral, circuit 5:")
  expect screen.contains("4 wires, 22.50 cu in, use appliance 30.3 cu in")
  expect screen.contains("Panel-A19 10/3")
}

test "a range overloads 40 amps, and at 50 takes a heavier cable and a larger box" {
  var tester = Tester.with_dryer()
  _ = tester.press("f{clear}Range\r{clear}8001\r\r")
  tester.on_breaker(3, "r")
  tester.expect_printed([
    "Panel-A19 8/3",
    "A19 appliance 4 1 27.00 appliance 30.3 cu in Closet: Range, 8001 VA, 240 V with neutral",
    "Circuit 5 carries 8001 VA, and the limit is 7680.",
  ])

  tester.on_breaker(3, "r")
  tester.expect_printed([
    "5 flags.",
    "Panel-A19 6/3",
    "4 1 45.00 appliance 66.7 cu in",
    "5+7 50 6 0 0 0 8001 9600 Range; Closet",
    "Leg A carries 5,101 VA, and leg B 5,000 VA.",
  ])
}

test "a water heater gets no neutral, until a junction box is wired beyond it" {
  var tester = Tester.with_dryer()
  _ = tester.press("f{clear}Water heater\r{clear}4500\r{up}\r")
  tester.expect_printed([
    `Panel-A19 10/2 8'8" wall 2 hots`,
    "A19 appliance 3 1 20.00 appliance 30.3 cu in Closet: Water heater, 4500 VA, 240 V",
  ])
  expect tester.screen.app.takeoff.cables.last()?.conductors == [:hot, :hot]

  _ = tester.at(58, 25, "j")
  tester.draw_run((58, 28), (58, 25))
  expect tester.cables_in(5) == ["10/3", "10/3"]
  tester.expect_printed([
    "5 flags.",
    "A19 appliance 8 2 30.00 appliance 30.3 cu in",
    "J20 junction 4 1 12.50",
  ])
}

test "a dryer on a single-pole breaker is flagged, and its figures are guesses" {
  var tester = Tester.with_dryer()
  before = tester.printout()
  tester.on_breaker(3, "t")
  tester.expect_printed([
    "A19 doesn't suit breaker 5, which is single-pole and 30 amps.",
    "Circuit 5 carries 5000 VA, and the limit is 2880.",
    "Panel-A19 10/2?",
    "3? 1 20.00? appliance 30.3 cu in?",
    "Leg A carries 6,100 VA, and leg B 1,000 VA.",
  ])

  expect tester.press("").contains("A19 doesn't suit breaker 5")
  _ = tester.press("u")
  expect tester.printout() == before
}

test "lights don't suit a two-pole breaker, and outlets don't suit 40 amps" {
  var tester = Tester.with_cottage()
  others = tester.screen.app.takeoff.cables.filter(cable => cable.circuit != 1)
  tester.on_breaker(0, "t")
  for name in ["L1", "S2", "S3", "S4", "S5", "L6"] {
    tester.expect_printed(["{name} doesn't suit breaker 1, which is two-pole and 15 amps."])
  }

  tester.expect_printed(["Circuits 1 and 3 both take space 3."])
  expect tester.cables_in(1) == List.filled(6, "14/2?")
  expect tester.screen.app.takeoff.cables.filter(cable => cable.circuit != 1) == others

  tester.on_breaker(1, "urr")
  for number in 7..=11 { tester.expect_printed(["O{number} doesn't suit breaker 2,"]) }
  expect tester.printout().count("doesn't suit") == 5
  expect tester.cables_in(2) == List.filled(5, "8/2?")
}

test "a freezer closes no gap, and is flagged once it shares the bedroom's breaker" {
  var tester = Tester.with_cottage()
  _ = tester.at(38, 28, "]]]fFreezer\r600\r\rh")
  tester.on_breaker(3, "r")
  tester.expect_printed([
    "5 flags.",
    `4 Panel-A19 12/2 18'8"`,
    "A19 appliance 3 1 13.50 1-gang 18 cu in Hall: Freezer, 600 VA, 120 V",
    `Hall: 5'6" of wall is out of reach of an outlet.`,
    "and leg B 1,600 VA.",
  ])

  _ = tester.press("c")
  _ = tester.at(52, 28, "x")
  _ = tester.at(48, 22, "c")
  _ = tester.at(38, 28, "\r[a")
  tester.expect_printed([
    "A19 shares breaker 3, and needs one to itself.",
    "Circuit 3 carries 1600 VA, and the limit is 1440.",
    "3 O18-A19 14/2",
  ])
  expect not tester.printout().contains("?")
}

test "a dryer at the end of the panel is flagged until the panel has its second space" {
  var tester = Tester.with_dryer(23)
  tester.expect_printed([
    "6 flags.",
    "Circuit 23+25 doesn't fit in a panel of 24 spaces.",
    "23+25 30 10",
    "Panel-A19 10/3",
  ])

  _ = tester.enter_limit(:panel_spaces, "25")
  tester.expect_printed(["5 flags.", "Leg A carries 3,600 VA, and leg B 3,500 VA."])
}

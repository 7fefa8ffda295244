// Placing, moving and clearing boxes, and drawing the runs between them.
import ./tester { Tester, escape }

test "boxes join the current circuit and group" {
  var tester = Tester.with_room()
  expect tester.at(3, 1, "]o").contains("O1 outlet, circuit 2")
  expect tester.at(8, 4, "l").contains("L2 lamp a, circuit 2")
  expect tester.at(7, 8, "sGs").contains("S3 switches a, b, circuit 2")
  screen = tester.at(8, 4, "[ag")
  expect screen.contains("L2 lamp b, circuit 1")
  expect screen.contains("O↑") and screen.contains("Lb") and screen.contains("S+")
}

test "A puts the boxes of a rectangle in the current circuit" {
  var tester = Tester.with_lamp()
  _ = tester.at(1, 7, "]A")
  _ = tester.at(9, 8, "\r")
  expect tester.screen.app.job.boxes.map(box => box.circuit) == [2, 2, 1]
}

test "Tab visits the boxes, and m moves one" {
  var tester = Tester.with_room()
  _ = tester.at(3, 1, "o")
  _ = tester.at(9, 4, "j")
  expect tester.press("\tm").contains("O1 outlet")
  expect tester.at(9, 4, "\r").contains("There's a box here already.")
  expect tester.at(20, 4, "\r").contains("O→")
}

test "the panel comes between the last box and the first, and counts its home runs" {
  var tester = Tester.with_cottage()
  expect tester.at(52, 28).contains("The panel, with 3 home runs")
  expect tester.press("\x1b[Z").contains("O18 outlet")  // That's Shift-Tab.
  expect tester.press("\t\t").contains("L1 lamp")
}

test "no question opens while a box is being moved, and Esc leaves nothing to undo" {
  var tester = Tester.with_cottage()
  screen = tester.at(20, 28, "m")
  expect screen.contains("Move to the new place")
  for key in ["n", "f", "b"] { expect tester.press(key) == screen }
  expect tester.press("{escape}u").contains("There's nothing to undo.")
}

test "a run is drawn through its bends, and can be cut from its ends or its middle" {
  var tester = Tester.with_room()
  _ = tester.at(10, 5, "kl")
  _ = tester.at(3, 1, "oc")
  expect tester.at(3, 3, "\r").contains("There's no box here.")
  _ = tester.press(" ")
  screen = tester.at(10, 5, "\r")
  expect screen.contains("└─────────────┐") and tester.screen.app.job.runs.size == 1

  expect not tester.press("c\tx").contains("└")
  expect tester.press("u").contains("└")
  expect not tester.at(6, 3, "x").contains("└")
}

test "c ends one run and starts the next, and h draws a home run" {
  var tester = Tester.with_room()
  for x in [4, 8, 12] { _ = tester.at(x, 1, "o") }
  expect tester.press("h").contains("Place the panel first.")
  _ = tester.at(1, 5, "p\thc\tc\t\r")
  expect tester.screen.app.job.runs.map(run => (run.from, run.to))
    == [(:panel, :box(1)), (:box(1), :box(2)), (:box(2), :box(3))]
}

test "runs that cross are both drawn, and at the far zoom a run doesn't hide a wall" {
  var tester = Tester.with_room()
  _ = tester.at(3, 8, "kj")
  _ = tester.at(15, 8, "jc\t\r")
  _ = tester.at(12, 11, "j")
  _ = tester.at(12, 4, "jc")
  expect tester.at(12, 11, "\r").contains("──┼──")
  expect tester.press("z").contains("▄▄▄▄▄▄▄▄J")
}

test "X clears the wiring and keeps the house" {
  var tester = Tester.with_lamp()
  screen = tester.press("X")
  expect screen.contains("Press u to bring it back") and screen.contains("████")
  expect not screen.contains("La") and tester.press("u").contains("La")
}

test "X doesn't offer to bring back wiring that wasn't there" {
  var tester = Tester.with_room()
  screen = tester.press("X")
  expect screen.contains("There's no wiring to clear.") and not screen.contains("Press u")
}

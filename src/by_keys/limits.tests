// Entering the limits.
import ./tester { Tester, clear, escape }
import ../limit_entry { Limit }

test "a limit is typed in, and the plan is measured again" {
  var tester = Tester.with_room()
  expect tester.at(10, 1, "o").contains("×")
  expect tester.enter_limit(:reach, "far").contains("Enter a length from 1' to 100'")
  expect tester.press("{clear}20'\r").contains(`20'0"`) and tester.screen.dialog is none
  expect not tester.press("1").contains("×")
}

test "a bare number for a length is refused, and changes nothing" {
  (limit, answer) = each(
    (Limit.ceiling_height, "9"),
    (Limit.reach, "12"),
    (Limit.shortest_wall, "2"),
    (Limit.outlet_height, "16"),
    (Limit.switch_height, "4"),
  )
  var tester = Tester.with_cottage()
  expect tester.enter_limit(limit, answer).contains(`Use ' for feet and " for inches, as in 6'3".`)
  expect tester.press("{escape}u").contains("There's nothing to undo.")
}

test "inches with their mark are taken, and so is a bare zero" {
  var tester = Tester.with_cottage()
  _ = tester.enter_limit(:outlet_height, `16"`)
  expect tester.screen.dialog is none and tester.screen.app.job.limits.outlet_height == 16
  _ = tester.enter_limit(:tail, "0")
  expect tester.screen.dialog is none and tester.screen.app.job.limits.tail == 0
}

test "a higher ceiling takes more cable, however its height is typed" {
  (answer, feet) = each(("9'", [143, 54, 112]), (`108"`, [143, 54, 112]), ("8'6", [141, 52, 110]))
  var tester = Tester.with_cottage()
  _ = tester.enter_limit(:ceiling_height, answer)
  totals = tester.printout().lines().filter(line => line.contains(" buy ")).map(line => "{line}")
  for index, kind in ["14/2", "14/4", "12/2"] {
    expect totals[index].starts_with(kind) and totals[index].contains("buy {feet[index]} ft")
  }
}

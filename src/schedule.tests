fn legs_for(circuit: Circuit, load: Int) -> (Int, Int) {
  legs = legs_of([Breaker { circuit, boxes: [], load, max_load: 0 }])
  (legs.a, legs.b)
}

test "the spaces go to the legs by turns, two at a time" {
  expect legs_for(Circuit { number: each(1, 2, 5, 6, 997, 998) }, 101) == (101, 0)
  expect legs_for(Circuit { number: each(3, 4, 7, 8, 999) }, 101) == (0, 101)
}

test "a two-pole breaker's odd VA is on leg A, whichever leg its first space is on" {
  circuit = Circuit { number: each(1..=4), is_two_pole: true }
  expect legs_for(circuit, 100) == (50, 50) and legs_for(circuit, 101) == (51, 50)
}

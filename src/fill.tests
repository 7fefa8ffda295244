import ./grid { Point }
import ./job { BoxNumber }
import ./samples { outlet }

fn cable(from: End, to: BoxNumber, conductors: Size, gauge: Gauge = :awg_14) -> Cable {
  Cable {
    name: "",
    from,
    to: :box(to),
    circuit: 1,
    gauge,
    conductors: List.filled(conductors, :spare),
    is_known: true,
    route: [],
    is_overhead: false,
    inches: 0,
  }
}

// The fill of box 1.
fn fill(device: Device, cables: [Cable], limits: Limits = Limits {}, pick: Volume? = none) -> Fill {
  fill_of(
    WiringBox { number: 1, at: Point { x: 0, y: 0 }, circuit: 1, device, pick },
    :awg_14,
    cables,
    limits,
  )
}

test "an outlet with a cable in and a cable out" {
  cables = [cable(:panel, 1, 2), cable(:box(1), 2, 2), cable(:box(2), 3, 3)]

  // 4 conductors, 2 for the outlet, 1 for the grounds and 1 for clamps, at 2 cubic inches each.
  expect fill(outlet, cables)
    == Fill { insulated: 4, grounds: 2, needed: 1600, size: 18, is_known: true }
}

test "a box that's exactly full will do" {
  expect fill(outlet, [cable(:panel, 1, 2), cable(:box(1), 2, 3)]).size == 18
  expect fill(outlet, [cable(:panel, 1, 3), cable(:box(1), 2, 3)]).size == 20.3
}

test "each switch in a box counts, and it takes a wider box" {
  expect fill(:switches(:north, [1, 2]), [cable(:panel, 1, 2)])
    == Fill { insulated: 2, grounds: 1, needed: 1600, size: 32, is_known: true }
  expect fill(:switches(:north, [1, 2, 3, 4, 5]), []).size is none
}

test "a lamp has its own allowance" {
  expect fill(:lamp(1), [cable(:panel, 1, 2)], Limits { lamp_allowances: 3 }).needed == 1400
}

test "allowances are at the largest gauge, and each ground past four is a quarter" {
  cables = [cable(:panel, 1, 2, :awg_12)] + List.filled(4, cable(:box(1), 2, 2))
  expect fill(:junction, cables).needed == 2 * 225 + 8 * 200 + 2 * 225 + 57
}

test "the stock needn't be in order, and may run out" {
  cables = [cable(:panel, 1, 2)]
  expect fill(outlet, cables, Limits { one_gang_boxes: [30, 11.99, 12.5] }).size == 12.5
  expect fill(outlet, cables, Limits { one_gang_boxes: [11.99] }).size is none
}

test "each device has its own stock, and each gauge its own volume" {
  devices = [
    outlet,
    :switches(:north, [1]),
    :switches(:north, [1, 2, 3]),
    :switches(:north, [1, 2, 3, 4]),
    :lamp(1),
    :junction,
  ]
  expect devices.map(device => fill(device, []).size) == [18, 18, 44, 60, 15.5, 21]
  expect Gauge.all.map(gauge => Limits {}.volume_of(gauge)) == [200, 225, 250, 300, 500]
}

test "a pick is used so long as it's large enough, to the hundredth" {
  cables = [cable(:panel, 1, 2), cable(:box(1), 2, 2)]
  limits = Limits { one_gang_boxes: [22.5, 15.99, 16, 18] }
  chosen = fill(outlet, cables, limits)
  expect chosen.size == 16 and not chosen.is_picked

  pick: Volume = each(16, 18, 22.5)
  expect fill(outlet, cables, limits, pick) == Fill { ..chosen, size: pick, is_picked: true }
  expect fill(outlet, cables, limits, 15.99) == chosen
}

import ./job { Refusal, Supply }
import ./limits { Volume }
import ./samples { plan_of }

const corner = Point { x: 1, y: 1 }
const middle = Point { x: 2, y: 2 }

fn room() -> Job {
  Job { plan: plan_of(["#####", "#   #", "#   #", "#   #", "##D##"]) }
}

fn device_at(job: Job, at: Point) -> Device? { job.box_at(at)?.device }

test "an outlet needs a wall, and a doorway won't do" {
  var job = room()
  expect add_outlet(edit job, middle, 1) fails Refusal { .. }
  expect add_outlet(edit job, Point { x: 2, y: 3 }, 1) fails Refusal { .. }
  expect add_outlet(edit job, Point { x: 0, y: 1 }, 1) fails Refusal { .. }
}

test "in a corner, an outlet turns from one wall to the other" {
  var job = room()
  add_outlet(edit job, corner, 1)
  expect device_at(job, corner) == :outlet(:north)
  turn_box(edit job, corner)
  expect device_at(job, corner) == :outlet(:west)
  turn_box(edit job, corner)
  expect device_at(job, corner) == :outlet(:north)
}

test "a moved outlet keeps its number, and finds its new wall" {
  var job = room()
  add_outlet(edit job, corner, 7)
  target = Point { x: 3, y: 2 }
  move_box(edit job, corner, target)
  expect job.boxes == [WiringBox { number: 1, at: target, circuit: 7, device: :outlet(:east) }]
}

test "an appliance is turned, moved, changed and deleted in its own box" {
  var job = Job { ..room(), panel: middle }
  oven = Appliance { name: "Oven", load: 3000, supply: :volts_240 }
  set_appliance(edit job, corner, 7, oven)
  add_home_run(edit job, corner)
  turn_box(edit job, corner)
  expect device_at(job, corner) == :appliance(:west, oven)
  expect set_group(edit job, corner, 1) fails Refusal { .. }

  range = Appliance { name: "Range", load: 8000, supply: :volts_240_with_neutral }
  set_appliance(edit job, corner, 9, range)
  expect device_at(job, corner) == :appliance(:west, range)

  target = Point { x: 3, y: 2 }
  move_box(edit job, corner, target)
  expect job.boxes
    == [WiringBox { number: 1, at: target, circuit: 7, device: :appliance(:east, range) }]
  expect job.runs.size == 1
  remove_at(edit job, target)
  expect job.boxes.is_empty() and job.runs.is_empty()
}

test "switches share a box, and leave it one at a time" {
  var job = room()
  add_switch(edit job, corner, 1, 1)
  add_switch(edit job, corner, 1, 2)
  set_group(edit job, corner, 28)
  expect job.boxes.map(box => box.device.description()) == ["switches a, ab"]
  remove_at(edit job, corner)
  expect device_at(job, corner) == :switches(:north, [1])
  remove_at(edit job, corner)
  expect job.boxes.is_empty()
}

test "the check refuses what couldn't be built" {
  var sound = room()
  add_switch(edit sound, corner, 1, 1)
  sound.check()

  var job = copy sound
  add_switch(edit job, corner, 1, 1)
  expect job.check() fails Refusal { message: "S1 would have two switches for the same lamps." }

  job = copy sound
  add_box(edit job, corner, 1, :junction)
  expect job.check() fails Refusal { message: "That would put two boxes on one square." }

  expect Job { ..sound, plan: plan_of([]) }.check() fails Refusal {
    message: "S1 would have no wall behind it.",
  }

  expect Job { ..sound, panel: Point { x: 0, y: 0 } }.check() fails Refusal {
    message: "The panel would be inside a wall or a doorway.",
  }

  expect Job { ..sound, panel: Point { x: 501, y: 0 } }.check() fails Refusal {
    message: "The panel would be off the sheet.",
  }
}

test "drawing a run again replaces it, and a box takes its runs with it" {
  var job = Job { ..room(), panel: Point { x: 3, y: 3 } }
  add_outlet(edit job, corner, 1)
  add_box(edit job, middle, 1, :junction)
  add_home_run(edit job, corner)
  add_run(edit job, corner, [], middle)
  bend = Point { x: 1, y: 2 }
  add_run(edit job, middle, [bend], corner)
  home_run = Run { from: :panel, to: :box(1) }
  expect job.runs == [home_run, Run { from: :box(2), to: :box(1), bends: [bend] }]

  remove_at(edit job, middle)
  expect job.runs == [home_run]
  remove_at(edit job, Point { x: 3, y: 3 })
  expect job.runs.is_empty()
}

test "the check refuses a run that leads nowhere, or is there twice" {
  var job = Job { ..room(), panel: middle }
  add_outlet(edit job, corner, 1)
  home_run = Run { from: :panel, to: :box(1) }
  expect Job { ..job, runs: [Run { from: :panel, to: :box(2) }] }.check() fails Refusal { .. }
  expect Job { ..job, panel: none, runs: [home_run] }.check() fails Refusal { .. }
  expect Job { ..job, runs: [Run { from: :box(1), to: :box(1) }] }.check() fails Refusal { .. }
  expect Job { ..job, runs: [home_run, Run { from: :box(1), to: :panel }] }.check() fails Refusal {
    ..,
  }
}

test "a pick is dropped just when its box becomes another kind, even one that stocks its size" {
  var job = room()
  job.limits.two_gang_boxes = [22.5]
  job.limits.appliance_boxes = [22.5]
  add_switch(edit job, corner, 1, 1)
  job.boxes[0].pick = 22.5
  add_switch(edit job, corner, 1, 2)
  expect job.boxes[0].pick is none
  job.boxes[0].pick = 22.5
  remove_at(edit job, corner)
  expect job.boxes[0].pick is none

  (before, after, at) = (each(Supply.all), each(Supply.all), Point { x: 3, y: 1 })
  set_appliance(edit job, at, 1, Appliance { name: "Oven", load: 900, supply: before })
  job.boxes[1].pick = 22.5
  set_appliance(edit job, at, 1, Appliance { name: "Range", load: 8000, supply: after })
  expect (job.boxes[1].pick == 22.5) == (before.is_240 == after.is_240)
}

test "a size that leaves one kind's stock takes only that kind's picks of it" {
  var job = room()
  add_outlet(edit job, corner, 1)
  add_outlet(edit job, Point { x: 3, y: 1 }, 1)
  add_box(edit job, middle, 1, :lamp(1))
  picks: List<Volume> = [22.5, 20.3, 22.5]
  for index, pick in picks { job.boxes[index].pick = pick }

  enter_limit(edit job, :one_gang_boxes, "20.30 18")
  expect job.boxes.map(box => box.pick) == [none, 20.3, 22.5]
  job.check()

  job.boxes[0].pick = 22.5
  expect job.check() fails Refusal { message: "That size isn't in stock for O1." }
}

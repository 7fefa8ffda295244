// Puts flags and conductors into words.
import ./conductors { Conductor }
import ./figures { kind_name, volume_needed, volume_text }
import ./fill { kind_of }
import ./flags { Flag }
import ./grid { Point, feet_and_inches }
import ./job { Job, group_letter }
import ./takeoff { Takeoff }

pub fn conductor_list(conductors: [Conductor]) -> Text {
  var names = conductors.map(conductor => match conductor {
    :hot => if conductors.count(other => other is :hot) == 2 { "2 hots" } else { "hot" }
    :neutral => "neutral"
    :spare => "spare"
    :switched(group) => "switched {group_letter(group)}"
    :travelers(group, _) => {
      count = conductors.count(other => other is :travelers(its_group, _) and its_group == group)
      "{count} travelers {group_letter(group)}"
    }
  })

  names.dedup()
  names.join(", ")
}

// Returns the square that a flag is about, and a sentence that says what's wrong.
pub fn explain(flag: Flag, job: Job, takeoff: Takeoff) -> (Point?, Text) {
  limits = job.limits
  match flag {
    :feed(box) => about_box(job, box, match takeoff.feeds[box] {
      :unfed => "doesn't trace back to a breaker"
      :fed(breaker) => "is in circuit {job.boxes[box].circuit}, but is wired to breaker {breaker}"
      :crossed(a, b) => "is fed by both breaker {min(a, b)} and breaker {max(a, b)}"
    })
    :unsuited(box, breaker) => {
      circuit = job.circuit(breaker)
      poles = if circuit.is_two_pole { "two-pole" } else { "single-pole" }
      about_box(
        job,
        box,
        "doesn't suit breaker {breaker}, which is {poles} and {circuit.rating.amps} amps",
      )
    }
    :shared_breaker(box, breaker) =>
      about_box(job, box, "shares breaker {breaker}, and needs one to itself")
    :no_switch(box, group) =>
      about_box(job, box, "is in group {group_letter(group)}, which has no switch")
    :no_lamp(box, group) =>
      about_box(job, box, "switches group {group_letter(group)}, which has no lamp")
    :split_group(box, group) => {
      about_box(job, box, "is on another home run from the rest of group {group_letter(group)}")
    }
    :overfull(box) => {
      needed = volume_needed(takeoff.fills[box])
      kind = kind_name(kind_of(job.boxes[box].device))
      about_box(job, box, "needs {needed} cu in, and no {kind} box in stock is that large")
    }
    :pick_too_small(box, pick) => {
      needed = volume_needed(takeoff.fills[box])
      about_box(job, box, "needs {needed} cu in, so your pick of {volume_text(pick)} is too small")
    }
    :wiring_loop(run) => about_run(takeoff, run, "closes a loop, so its branch can't be worked out")
    :too_many_conductors(run) => {
      count = takeoff.cables[run].conductors.size
      about_run(takeoff, run, "needs {count} conductors, and the limit is {limits.most_conductors}")
    }
    :overloaded(row) => {
      breaker = takeoff.breakers[row]
      (
        job.panel,
        "Circuit {breaker.circuit.number} carries {breaker.load} VA, and the limit is {breaker.max_load}.",
      )
    }
    :no_space(row) => {
      listing = takeoff.breakers[row].circuit.listing()
      (job.panel, "Circuit {listing} doesn't fit in a panel of {limits.panel_spaces} spaces.")
    }
    :shared_space(first, second) =>
      (job.panel, "Circuits {first} and {second} both take space {second}.")
    :loose_end(point) =>
      (point, "A wall stops short outdoors. A room that isn't closed isn't measured.")
    :open_room(index) => {
      label = job.labels[index]
      room = if label.name.is_empty() { "This room" } else { label.name }
      (label.at, "{room} is open to the outdoors, so it isn't measured.")
    }
    :gap(index) => {
      gap = takeoff.coverage.gaps[index]
      room = takeoff.coverage.details[gap.room].name
      (
        gap.faces[gap.faces.size / 2].at,
        "{room}: {feet_and_inches(gap.inches)} of wall is out of reach of an outlet.",
      )
    }
  }
}

fn about_box(job: Job, box: Size, predicate: Str) -> (Point?, Text) {
  (job.boxes[box].at, "{job.boxes[box].name()} {predicate}.")
}

fn about_run(takeoff: Takeoff, run: Size, predicate: Str) -> (Point?, Text) {
  cable = takeoff.cables[run]
  (cable.middle(), "The run {cable.name} {predicate}.")
}

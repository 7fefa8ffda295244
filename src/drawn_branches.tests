// Branches for tests.
import random
import ./branches { Branch, Stop }
import ./job { Device, Group }

// Each device comes with its parent.
pub fn branch_of(stops: [(Device, Size)]) -> Branch {
  Branch {
    breaker: 1,
    stops: List.filled_by(stops.size, i => Stop {
      box: i,
      device: stops[i].0,
      run: i,
      parent: stops[i].1,
    }),
  }
}

// Draws a branch of any shape. It has a group for each of `sizes`, with that many switches, which
// may share their boxes. Most of the other boxes are lamps, though a group may get none.
pub fn drawn_branch(seed: u64, sizes: [Size]) -> List<(Device, Size)> {
  var rng = random.new(seed)
  size = (sizes.max() else 0) + 1 + rng.below(sizes.sum() + 3)
  var places = List.filled_by(size, stop => stop), gangs = List.filled(size, List<Group>())
  for index, count in sizes {
    rng.shuffle(edit places)
    for stop in places[..count] { gangs[stop].push(index + 1) }
  }

  // Stops are in depth-first order, so each hangs from the one before it or from one above that.
  var stops = List<(Device, Size)>(), parent: Size = 0
  for stop, groups in gangs {
    while parent != 0 and rng.below(3) == 0 { parent = stops[parent].1 }
    device: Device = if not groups.is_empty() {
      :switches(:north, groups)
    } else {
      match rng.below(6) {
        0 => :outlet(:north)
        1 => :junction
        else => :lamp(1 + rng.below(sizes.size + 1))
      }
    }

    stops.push((device, parent))
    parent = stop
  }

  stops
}

pub type GroupSize = Int where 1 <= it <= 4

// Leaves out the groups that would make more than twelve switches that share their lamps.
pub fn within_limit(sizes: [GroupSize]) -> List<Size> {
  var kept = List<Size>()
  for size in sizes {
    if size == 1 or kept.filter(each => each > 1).sum() + size <= 12 { kept.push(size) }
  }

  kept
}

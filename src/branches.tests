import ./samples { wired }
import ./tracing { trace_feeds }

fn branches_of(box_count: Size, runs: [(Int, Int)]) -> List<Branch> {
  job = wired(List.filled(box_count, (1, :junction)), runs)
  find_branches(job, trace_feeds(job))
}

test "a branch lists its boxes depth first" {
  [branch] = branches_of(5, [(1, 2), (1, 3), (4, 2), (1, 0)]) else panic("there's one home run")
  expect branch.stops.map(stop => (stop.box, stop.run, stop.parent))
    == [(0, 3, 0), (1, 0, 0), (3, 2, 1), (2, 1, 0)]
  expect branch.closing_run is none
  expect branch.span([2, 3]) == Set.of([1, 2, 3]) and branch.span([1, 2]) == Set.of([2])
}

test "one breaker can have two branches" {
  expect branches_of(2, [(0, 1), (0, 2)]).map(branch => branch.closing_run) == [none, none]
}

test "a loop is found, among the boxes or through the panel" {
  expect branches_of(3, [(0, 1), (1, 2), (2, 3), (3, 1)]).map(branch => branch.closing_run) == [3]
  expect branches_of(2, [(0, 1), (0, 2), (1, 2)]).map(branch => branch.closing_run) == [1]
}

import ./samples { wired }

test "a box is fed through other boxes, whatever circuit it's meant for" {
  job = wired([(4, :junction), (9, :junction), (4, :junction)], [(2, 1), (0, 1)])
  expect trace_feeds(job) == [:fed(4), :fed(4), :unfed]
}

test "runs are followed in either direction, in any order" {
  job = wired(List.filled(4, (1, :junction)), [(3, 4), (3, 2), (1, 2), (1, 0)])
  expect trace_feeds(job) == List.filled(4, Feed.fed(1))
}

test "a run between two circuits crosses all that's on either" {
  job = wired([(1, :junction), (2, :junction), (2, :junction)], [(0, 1), (0, 2), (2, 3), (1, 2)])
  expect trace_feeds(job) == List.filled(3, Feed.crossed(1, 2))
}

test "the panel itself doesn't join its circuits" {
  expect trace_feeds(wired([(1, :junction), (2, :junction)], [(0, 1), (0, 2)]))
    == [:fed(1), :fed(2)]
}

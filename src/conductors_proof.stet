// What holds partway through laying a branch's conductors.
part of conductors

spec fn keeps_all(before: [List<Conductor>], after: [List<Conductor>]) -> Bool {
  before.size == after.size and every run in 0..after.size {
    every conductor: Conductor {
      after[run].count_of(conductor) >= before[run].count_of(conductor)
    }
  }
}

spec fn is_in_each(
  runs: [List<Conductor>],
  stops: Set<Size>,
  conductor: Conductor,
  wires: Int,
) -> Bool {
  every run in 0..runs.size {
    if stops.has(run) { runs[run].count_of(conductor) >= wires }
  }
}

spec fn is_laid(runs: [List<Conductor>], group: Group, chain: Chain) -> Bool {
  is_in_each(runs, chain.switched_leg, :switched(group), 1)
    and every pair in 0..chain.travelers.size {
      is_in_each(runs, chain.travelers[pair], :travelers(group, pair), 2)
    }
}

proof fn laid_chain_works(
  stops: [Stop],
  runs: [List<Conductor>],
  hot: Set<Size>,
  group: Group,
  chain: Chain,
) {
  require is_chain_of(stops, group, chain), is_laid(runs, group, chain)
  require covers(stops, hot, 0, chain.switches[0]), is_in_each(runs, hot, :hot, 1)
  claim is_chained(stops, runs, group, chain.switches)
}

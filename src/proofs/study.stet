// Shows that the share of a position's events that are timed comes from its own tally.
part of study

proof fn fires_by_own_light(
  ends: [Firing],
  count: Int,
  cell: Tally,
  readout: Readout,
  target: Target,
) {
  require 0 <= count <= ends.size
  require counts_once(ends, readout.wiring, cell),
    go_by_signal(ends, cell.launched, target, readout)
  claim identical(percent_all_fire(ends[..count]), percent_firing(count, cell, readout, target))
  decreases count

  if count > 0 { fires_by_own_light(ends, count - 1, cell, readout, target) }
}

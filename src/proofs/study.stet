// Shows that the share of a position's events that are timed comes from its own tally.
part of study

proof fn percent_is_from_tally(
  ends: [Firing],
  count: Int,
  cell: Tally,
  readout: Readout,
  target: Target,
) {
  require 0 <= count <= ends.size
  require fire_by_own_light(ends, cell, target, readout)
  claim identical(percent_all_fire(ends[..count]), percent_firing(count, cell, readout, target))
  decreases count

  if count > 0 {
    percent_is_from_tally(ends, count - 1, cell, readout, target)
  }
}

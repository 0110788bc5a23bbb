// A tally of some photons, with the arrival time of each one that an end detected.
import ./detection { Target }
import ./firing { Firing }
import ./photon { Fate }
import ./readout { Readout, Wiring }
import ./tally { Tally }

pub data Sample { tally: Tally, times_by_end: List<List<F64>> }

// With no wiring, it keeps no times.
pub fn Sample.new(sensor_count: Size, wiring: Wiring?) -> Sample {
  Sample {
    tally: Tally(sensor_count),
    times_by_end: List.filled(wiring?.end_count else 0, List<F64>()),
  }
}

pub fn Sample.record(edit self, fate: Fate, wiring: Wiring?) {
  @tally.record(fate)
  if fate is :detected(sensor, time_ns)
      and wiring is some(wired)
      and wired.end_of[sensor] is some(end) {
    @times_by_end[end].push(time_ns)
  }
}

pub fn Sample.merge(edit self, take other: Sample) {
  @tally.merge(other.tally)
  for end, times in take other.times_by_end { @times_by_end[end].append(times) }
}

pub fn Sample.firings(take self, target: Target, readout: Readout) -> List<Firing> {
  var firings = List<Firing>()
  for times in take @times_by_end {
    firings.push(Firing(times, @tally.launched, target, readout.trigger_photoelectrons))
  }

  firings
}

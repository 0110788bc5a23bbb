// A tally of some photons, with the arrival time of each one that an end detected.
import ./detection { Target }
import ./firing { Firing }
import ./photon { Fate }
import ./readout { Readout, Wiring }
import ./tally { Tally }

pub data Sample { tally: Tally, times_by_end: List<List<F64>> }

// The photons that were detected by the sensors that lead to this end.
pub spec fn detected_at(end: Int, wiring: Wiring, tally: Tally) -> Int {
  range_list(0, tally.by_sensor.size).sum(sensor => {
    if wiring.leads(sensor, end) { tally.by_sensor.get(sensor)?.count else 0 } else { 0 }
  })
}

// Each end has one time for each of its own photons, and together they have no more than were
// detected.
pub spec fn Sample.follows(self, wiring: Wiring?) -> Bool {
  wired = wiring else return @times_by_end.is_empty()
  @times_by_end.size == wired.end_count
    and (every end, times in @times_by_end { times.size == detected_at(end, wired, @tally) })
    and @times_by_end.sum(times => times.size) <= @tally.by_sensor.sum(sensor => sensor.count)
}

// With no wiring, it keeps no times.
pub fn Sample.new(sensor_count: Size, wiring: Wiring?) -> Sample {
  claim result.follows(wiring)

  Sample {
    tally: Tally(sensor_count),
    times_by_end: List.filled(wiring?.end_count else 0, List<F64>()),
  }
}

pub fn Sample.record(edit self, fate: Fate, wiring: Wiring?) {
  proved require @follows(wiring)
  claim @follows(wiring)

  @tally.record(fate)
  if fate is :detected(sensor, time_ns)
      and wiring is some(wired)
      and wired.end_of[sensor] is some(end) {
    @times_by_end[end].push(time_ns)
  }
}

pub fn Sample.merge(edit self, take other: Sample) {
  require other.times_by_end.size == @times_by_end.size
  claim @times_by_end.size == old @times_by_end.size
  claim every end, times in @times_by_end {
    times.size == (old self).times_by_end[end].size + (old other).times_by_end[end].size
  }

  claim every wiring: Wiring? {
    if (old self).follows(wiring) and (old other).follows(wiring) { @follows(wiring) }
  }

  @tally.merge(other.tally)
  append_each(edit @times_by_end, take other.times_by_end)
}

// With this loop inside `merge`, a proof couldn't see that the tally is merged apart from it.
fn append_each(edit lists: [List<F64>], take more: List<List<F64>>) {
  for at, times in take more { lists[at].append(times) }
}

pub fn Sample.firings(take self, target: Target, readout: Readout) -> List<Firing> {
  claim result.map(firing => firing.photon_count)
    == (old self).times_by_end.map(times => times.size)
  claim every firing in result {
    firing.has_poisson_chance((old self).tally.launched, target, readout.trigger_photoelectrons)
  }

  var firings = List<Firing>()
  for times in take @times_by_end {
    firings.push(Firing(times, @tally.launched, target, readout.trigger_photoelectrons))
  }

  firings
}

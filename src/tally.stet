// Counts photons by their fates.
import ./arrivals { Arrivals }
import ./photon { Fate, Loss }

pub type Tally {
  pub readonly launched: Size = 0,
  pub readonly by_sensor: List<Arrivals>,
  pub readonly at_bounce_limit: Size = 0,
  losses: [Size; 4] = [0; 4],  // in the order of Loss.all
}
  // Every photon is counted under exactly one fate.
  claim @launched == @by_sensor.sum(sensor => sensor.count) + @losses.sum() + @at_bounce_limit

pub fn Tally.new(sensor_count: Size) -> Tally {
  claim result.launched == 0 and result.by_sensor.size == sensor_count

  Tally { by_sensor: List.filled(sensor_count, Arrivals()) }
}

pub fn Tally.detected(self) -> Size { @by_sensor.sum(sensor => sensor.count) }

// The photons that entered a sensor, whether or not they made a photoelectron.
pub fn Tally.collected(self) -> Size { @detected() + @lost(:missed_by_sensor) }

pub fn Tally.lost(self, loss: Loss) -> Size { @losses[Int(loss)] }

// The spread of arrival times at the sensor where it's widest, or none if no sensor has one.
pub fn Tally.widest_spread(self) -> F64? {
  @by_sensor.filter_map(sensor => sensor.statistics()?.spread).max()
}

pub fn Tally.record(edit self, fate: Fate) {
  claim @launched == old @launched + 1

  // The photon is counted under its own fate, so one at the bounce limit is neither signal nor
  // loss.
  claim @detected() == (old self).detected() + Int(fate is :detected(_, _))
  claim every loss: Loss {
    @lost(loss) == (old self).lost(loss) + Int(fate == :lost(loss))
  }

  claim @at_bounce_limit == old @at_bounce_limit + Int(fate is :at_bounce_limit)

  // Only the sensor that detected it counts it.
  claim @by_sensor.size == old @by_sensor.size
  claim every at, sensor in @by_sensor {
    sensor.count
      == (old self).by_sensor[at].count + Int(fate is :detected(index, _) and index == at)
  }

  @launched += 1
  match fate {
    :detected(sensor, time_ns) => @by_sensor[sensor].add(time_ns)
    :lost(loss) => @losses[Int(loss)] += 1
    :at_bounce_limit => @at_bounce_limit += 1
  }
}

pub fn Tally.merge(edit self, other: Tally) {
  require other.by_sensor.size == @by_sensor.size
  claim @launched == old @launched + other.launched
  claim @detected() == (old self).detected() + other.detected()
  claim every loss: Loss { @lost(loss) == (old self).lost(loss) + other.lost(loss) }
  claim @at_bounce_limit == old @at_bounce_limit + other.at_bounce_limit
  claim @by_sensor.size == old @by_sensor.size
  claim every at, sensor in @by_sensor {
    sensor.count == (old self).by_sensor[at].count + other.by_sensor[at].count
  }

  @launched += other.launched
  for at, sensor in other.by_sensor { @by_sensor[at].merge(sensor) }
  for at, count in other.losses { @losses[at] += count }
  @at_bounce_limit += other.at_bounce_limit
}

// Each photon of the parts is in the total once, and under the same fate.
pub spec fn is_total(total: Tally, parts: [Tally]) -> Bool {
  total.launched == parts.sum(part => part.launched)
    and detections(total) == parts.sum(part => detections(part))
    and total.at_bounce_limit == parts.sum(part => part.at_bounce_limit)
    and every loss: Loss { total.lost(loss) == parts.sum(part => part.lost(loss)) }
}

pub spec fn detections(tally: Tally) -> Int { tally.by_sensor.sum(sensor => sensor.count) }

pub fn combined(tallies: [Tally]) -> Tally {
  require not tallies.is_empty()
  claim is_total(result, tallies)

  var total = Tally(tallies[0].by_sensor.size)
  for done, tally in tallies {
    invariant is_total(total, tallies[..done])

    total.merge(tally)
  }

  total
}

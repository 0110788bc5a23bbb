// A summary of arrival times, in nanoseconds, whose size doesn't grow with their number.

pub type Arrivals {
  pub readonly count: Size = 0,
  first: F64 = F64.infinity(),
  mean: F64 = 0.0,
  squared_deviations: F64 = 0.0,
}

// `spread` is the standard deviation.
pub data Statistics { first: F64, mean: F64, spread: F64 }

pub fn Arrivals.new() -> Arrivals { Arrivals {} }

pub fn Arrivals.add(edit self, time: F64) { @merge(Arrivals { count: 1, first: time, mean: time }) }

// This is Chan's update. A plain sum of squares would lose a small spread around a large mean.
pub fn Arrivals.merge(edit self, other: Arrivals) {
  claim @count == old @count + other.count

  if other.count == 0 { return }
  gap = other.mean - @mean
  weight = F64(other.count) / F64(@count + other.count)
  @squared_deviations += other.squared_deviations + gap * gap * F64(@count) * weight
  @mean += gap * weight
  @first = min(@first, other.first)
  @count += other.count
}

// Returns none if there are too few arrivals to have a spread.
pub fn Arrivals.statistics(self) -> Statistics? {
  if @count < 2 { return none }
  Statistics { first: @first, mean: @mean, spread: (@squared_deviations / F64(@count - 1)).sqrt() }
}

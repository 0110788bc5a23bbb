// Judges a design by the photons that were detected from each tested position, and by its timing.
import ./detection { Count, Target }
import ./survey { PhotonCount }

pub type Verdict {
  pub readonly is_dim: List<Bool>,  // for each position, whether it misses the target
  pub readonly dimmest: Size,
  pub readonly is_poorly_timed: List<Bool> = [],  // for each slice, if the design is timed
  pub readonly passes: Bool,
}

// Whether the design would pass if it had no timing.
pub fn Verdict.has_enough_light(self) -> Bool { not @is_dim.has(true) }

pub fn judge(
  detected: [Size],
  photons: PhotonCount,
  target: Target,
  is_poorly_timed: [Bool] = [],
) -> Verdict {
  require not detected.is_empty()
  claim result.is_dim.size == detected.size and result.dimmest < detected.size
  claim every count in detected { detected[result.dimmest] <= count }
  claim every count in detected[..result.dimmest] { detected[result.dimmest] < count }
  claim every at, count in detected {
    result.is_dim[at] == not target.is_met(target.signal(count, photons))
  }

  claim result.is_poorly_timed == is_poorly_timed
  claim result.has_enough_light() == every at in 0..detected.size { not result.is_dim[at] }
  claim result.passes == (result.has_enough_light() and not is_poorly_timed.has(true))

  // A design passes only if its dimmest position meets the target.
  claim if result.passes {
    target.percent_detected_at(target.signal(detected[result.dimmest], photons))
      >= target.detected_percent
  }

  // However lax the target, a bar with a blind spot never passes.
  claim if detected.has(0) { not result.passes }

  is_dim = detected.map(count => not target.is_met(target.signal(count, photons)))
  dimmest = detected.find_min_by(count => count) else panic("there's at least one position")
  passes = not is_dim.has(true) and not is_poorly_timed.has(true)
  Verdict { is_dim, dimmest, is_poorly_timed, passes }
}

// What a design is ranked by: the photons that were detected from its dimmest position, and the
// number that an event makes.
pub data Brightness { detected: Size, photons_per_event: Count }

// Whether luck could explain the gap between two designs that were surveyed alike.
pub fn is_too_close(one: Brightness, other: Brightness, positions: Size) -> Bool {
  // Luck alone orders a tie, even one where nothing was detected.
  claim if one.photons_per_event * one.detected == other.photons_per_event * other.detected {
    result
  }

  (a, p) = (i128(one.detected), i128(one.photons_per_event))
  (b, q) = (i128(other.detected), i128(other.photons_per_event))
  gap = p * a - q * b
  variance = (a + b) * p * q

  // This is gap^2 <= (4 + 2 ln n) * variance, with only the logarithm's term left to floats. With
  // one position that's 0, so a gap that's right at the limit isn't decided by rounding.
  excess = gap * gap - 4 * variance
  excess <= 0 or F64(excess) <= 2.0 * F64(positions).ln() * F64(variance)
}

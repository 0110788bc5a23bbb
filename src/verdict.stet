// Judges a design by the photons that were detected from each tested position, and by its timing.
import ./detection { Target }
import ./survey { PhotonCount }

pub type Verdict {
  pub readonly is_dim: List<Bool>,  // for each position, whether it misses the target
  pub readonly dimmest: Size,
  pub readonly is_poorly_timed: List<Bool> = [],  // for each slice, if the design is timed
  pub readonly passes: Bool,
}

// Whether the design would pass if it had no timing.
pub fn Verdict.has_enough_light(self) -> Bool { not @is_dim.has(true) }

pub fn judge(
  detected: [Size],
  photons: PhotonCount,
  target: Target,
  is_poorly_timed: [Bool] = [],
) -> Verdict {
  require not detected.is_empty()
  claim result.is_dim.size == detected.size and result.dimmest < detected.size
  claim every count in detected { detected[result.dimmest] <= count }
  claim every count in detected[..result.dimmest] { detected[result.dimmest] < count }
  claim every at, count in detected {
    result.is_dim[at] == not target.is_met(target.signal(count, photons))
  }

  claim result.is_poorly_timed == is_poorly_timed
  claim result.has_enough_light() == every at in 0..detected.size { not result.is_dim[at] }
  claim result.passes == (result.has_enough_light() and not is_poorly_timed.has(true))

  // A design passes only if its dimmest position meets the target.
  claim if result.passes {
    target.percent_detected_at(target.signal(detected[result.dimmest], photons))
      >= target.detected_percent
  }

  // However lax the target, a bar with a blind spot never passes.
  claim if detected.has(0) { not result.passes }

  is_dim = detected.map(count => not target.is_met(target.signal(count, photons)))
  dimmest = detected.find_min_by(count => count) else panic("there's at least one position")
  passes = not is_dim.has(true) and not is_poorly_timed.has(true)
  Verdict { is_dim, dimmest, is_poorly_timed, passes }
}

// Judges a design by the photons that were detected from each tested position, and by its timing.
import ./detection { Target }
import ./plan { PhotonCount }
import ./readout { Readout }
import ./timing { EventTiming }

pub type Verdict {
  pub readonly light: LightVerdict,
  pub readonly timing: TimingVerdict?,  // if the design is timed
  pub readonly passes: Bool,
}
  // A design passes exactly when it has enough light, and no slice is poorly timed.
  claim @passes == (@light.passes() and not @has_poor_slice())

pub fn Verdict.new(take light: LightVerdict, take timing: TimingVerdict?) -> Verdict {
  passes = light.passes() and (timing?.passes() else true)
  Verdict { light, timing, passes }
}

pub spec fn Verdict.has_poor_slice(self) -> Bool {
  @timing is some(timing) and any slice in timing.slices { slice.is_poor }
}

// The verdict that a design would get if it had no timing.
pub type LightVerdict {
  pub readonly is_dim: List<Bool>,  // for each position, whether it misses the target
  pub readonly dimmest: Size,
}

pub fn LightVerdict.passes(self) -> Bool { not @is_dim.has(true) }

pub fn judge_light(detected: [Size], photons: PhotonCount, target: Target) -> LightVerdict {
  require not detected.is_empty()
  claim result.is_dim.size == detected.size and result.dimmest < detected.size
  claim every count in detected { detected[result.dimmest] <= count }
  claim every count in detected[..result.dimmest] { detected[result.dimmest] < count }
  claim every at, count in detected {
    result.is_dim[at] == not target.is_met(target.signal(count, photons))
  }

  claim result.passes() == every at in 0..detected.size { not result.is_dim[at] }

  // A design passes only if its dimmest position meets the target.
  claim if result.passes() {
    target.percent_detected_at(target.signal(detected[result.dimmest], photons))
      >= target.detected_percent
  }

  // However lax the target, a bar with a blind spot never passes.
  claim if detected.has(0) { not result.passes() }

  LightVerdict {
    is_dim: detected.map(count => not target.is_met(target.signal(count, photons))),
    dimmest: detected.find_min_by(count => count) else panic("there's at least one position"),
  }
}

pub type TimingVerdict {
  pub readonly readout: Readout,  // what the slices were timed with, and held to
  pub readonly slices: List<JudgedSlice>,
}

pub data JudgedSlice { figures: EventTiming, is_poor: Bool }

pub fn judge_timing(slices: [EventTiming], readout: Readout, target: Target) -> TimingVerdict {
  TimingVerdict {
    readout,
    slices: slices.map(figures => JudgedSlice {
      figures,
      is_poor: not figures.meets(readout.resolution_ns, target.detected_percent),
    }),
  }
}

pub fn TimingVerdict.passes(self) -> Bool { not @slices.any(slice => slice.is_poor) }

pub fn TimingVerdict.poor_count(self) -> Size { @slices.count(slice => slice.is_poor) }

pub fn TimingVerdict.lowest_percent_timed(self) -> F64 {
  @slices.map(slice => slice.figures.percent_timed).min() else panic("a grid has a slice")
}

// Returns none if any slice has no resolution.
pub fn TimingVerdict.worst_resolution(self) -> F64? {
  resolutions = @slices.filter_map(slice => slice.figures.resolution_ns())
  if resolutions.size == @slices.size { resolutions.max() } else { none }
}

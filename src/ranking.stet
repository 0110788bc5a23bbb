// Puts designs that were run with the same plan in order, and finds the neighbors whose order luck
// could have decided.
import ./detection { Count }
import ./plan { Plan }
import ./study { Study }

pub data Candidate { name: Text, study: Study }

// What a design is ranked by: the photons that were detected from its dimmest position, and the
// number that an event makes.
data Brightness { detected: Size, photons_per_event: Count }

fn Brightness.of(study: Study) -> Brightness {
  Brightness {
    detected: study.dimmest().detected(),
    photons_per_event: study.design.target.photons_per_event,
  }
}

// Designs that pass come first, and then those whose dimmest position is brighter.
// With the same photons launched in each, signals can be compared without dividing, and so exactly.
pub fn ranked(candidates: [Candidate], plan: Plan) -> List<Candidate> {
  require candidates.all(candidate => candidate.study.plan == plan)
  claim is_permutation(result, candidates)
  claim every later in 0..result.size {
    every earlier in 0..later { not is_better(result[later].study, result[earlier].study) }
  }

  candidates.sorted_by(candidate => {
    brightness = Brightness.of(candidate.study)
    (not candidate.study.verdict.passes, -brightness.photons_per_event * brightness.detected)
  })
}

spec fn is_better(one: Study, other: Study) -> Bool {
  if one.verdict.passes != other.verdict.passes { return one.verdict.passes }
  least_light(one) > least_light(other)
}

// The photoelectrons of an event at the dimmest position, times the photons launched from there.
spec fn least_light(study: Study) -> Int {
  study.design.target.photons_per_event * study.survey.cells[study.verdict.light.dimmest].detected()
}

// The places in a ranking whose design is too close to the one above it.
pub fn close_places(ranking: [Candidate]) -> List<Int> {
  claim every place in 1..ranking.size {
    result.has(place) == are_too_close(ranking[place - 1].study, ranking[place].study)
  }

  // Each comes once, in the order of the ranking.
  claim every place in result { 1 <= place < ranking.size }
  claim every at in 1..result.size { result[at - 1] < result[at] }

  var places = List<Int>()
  for place in 1..ranking.size {
    invariant every done in places { 1 <= done < place }

    if are_too_close(ranking[place - 1].study, ranking[place].study) { places.push(place) }
  }

  places
}

// Whether luck could have decided which of two designs ranks higher.
pub fn are_too_close(higher: Study, lower: Study) -> Bool {
  claim result == fit_closeness_formula(higher, lower)

  higher.verdict.passes == lower.verdict.passes
    and is_gap_within_luck(Brightness.of(higher), Brightness.of(lower), higher.survey.cells.size)
}

// The rule in README.md, with its whole-number terms on the left, where they're exact.
spec fn fit_closeness_formula(higher: Study, lower: Study) -> Bool {
  a = higher.survey.cells[higher.verdict.light.dimmest].detected()
  b = lower.survey.cells[lower.verdict.light.dimmest].detected()
  (p, q) = (higher.design.target.photons_per_event, lower.design.target.photons_per_event)
  n = higher.plan.along * higher.plan.across
  excess = (p * a - q * b) * (p * a - q * b) - 4 * ((a + b) * p * q)
  higher.verdict.passes == lower.verdict.passes
    and (excess <= 0 or F64(excess) <= 2.0 * F64(n).ln() * F64((a + b) * p * q))
}

fn is_gap_within_luck(one: Brightness, other: Brightness, positions: Size) -> Bool {
  // Luck alone orders a tie, even one where nothing was detected.
  claim if one.photons_per_event * one.detected == other.photons_per_event * other.detected {
    result
  }

  (a, p) = (i128(one.detected), i128(one.photons_per_event))
  (b, q) = (i128(other.detected), i128(other.photons_per_event))
  gap = p * a - q * b
  variance = (a + b) * p * q

  // This is gap^2 <= (4 + 2 ln n) * variance, with only the logarithm's term left to floats. With
  // one position that's 0, so a gap that's right at the limit isn't decided by rounding.
  excess = gap * gap - 4 * variance
  excess <= 0 or F64(excess) <= 2.0 * F64(positions).ln() * F64(variance)
}

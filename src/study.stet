// A design, with its survey and the verdict on that survey.
import ./design { Design }
import ./survey { Plan, Survey }
import ./tally { Tally }
import ./verdict { Verdict }

pub type Study {
  pub readonly design: Design,
  pub readonly plan: Plan,
  pub readonly survey: Survey,
  pub readonly verdict: Verdict,
}
  // A design passes exactly when every position that was surveyed meets its target.
  claim @verdict.passes == every cell in @survey.cells {
    @design.target.is_met(@design.target.signal(cell.detected(), cell.launched))
  }

pub fn Study.run(design: Design, plan: Plan) -> Study {
  surveyed = survey.run(design.detector, plan)
  detected = surveyed.cells.map(cell => cell.detected())
  Study {
    design,
    plan,
    survey: surveyed,
    verdict: verdict.judge(detected, plan.photons, design.target),
  }
}

// The mean photoelectrons of an event, at the positions that this tally covers.
pub fn Study.signal(self, tally: Tally) -> F64 {
  @design.target.signal(tally.detected(), tally.launched)
}

pub fn Study.percent_detected(self, cell: Tally) -> F64 {
  @design.target.percent_detected_at(@signal(cell))
}

pub fn Study.dimmest(self) -> read Tally { @survey.cells[@verdict.dimmest] }

// A reason that a longer run might reach the other verdict.
pub type Doubt = close_call | bounce_limit

pub fn Study.doubts(self) -> List<Doubt> {
  var doubts = List<Doubt>()
  if verdict.is_close_call(@dimmest().detected(), @plan.photons, @design.target) {
    doubts.push(:close_call)
  }

  at_best = @survey.cells.map(cell => Size(cell.detected() + cell.at_bounce_limit))
  if not @verdict.passes and verdict.judge(at_best, @plan.photons, @design.target).passes {
    doubts.push(:bounce_limit)
  }

  doubts
}

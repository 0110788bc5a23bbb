// Works out the lopsided design's figures again, from a plain list of each photon's fate.
import math
import /src/photon { Fate }
import /src/plan { Plan }
import /src/study { Study }
import /src/testing/drafts { lopsided }
import /src/testing/fates { Flash, hits, traced }
import /src/testing/sizes { Dozens, Few }

// A drawn run of the lopsided design.
pub data SmallRun { photons: Dozens, along: Few, across: Few, seed: Int }

pub fn SmallRun.plan(self) -> Plan {
  Plan { photons: @photons, along: @along, across: @across, bounce_limit: 20, seed: @seed }
}

pub fn SmallRun.study(self) -> Study { Study.run(lopsided().design(), @plan()) }

pub fn SmallRun.flashes(self) -> List<Flash> { traced(lopsided().design().detector, @plan()) }

pub fn signal_of(count: Int, fates: [Fate]) -> Text {
  (10.0 * F64(count) / F64(fates.size)).to_fixed(1)
}

pub fn percent_of(count: Int, fates: [Fate]) -> Text {
  "{(100.0 * F64(count) / F64(fates.size)).to_fixed(2)}%"
}

pub fn entered(fates: [Fate]) -> Text {
  percent_of(fates.count(fate => fate is :detected(_, _) | :lost(:missed_by_sensor)), fates)
}

// At a threshold of 1, an event is only missed if it makes no photoelectron at all.
pub fn percent_seen(flash: Flash) -> F64 {
  100.0 * (1.0 - (-10.0 * F64(hits(flash.fates)) / F64(flash.fates.size)).exp())
}

pub fn is_dim(flash: Flash) -> Bool { percent_seen(flash) < 90.0 }

// Its photoelectrons, and the share of its events that are detected.
pub fn detection_figures(flash: Flash) -> Text {
  "{signal_of(hits(flash.fates), flash.fates)} {percent_seen(flash).to_fixed(2)}%"
}

pub fn darkest(flashes: [Flash]) -> Flash {
  flashes.min_by(flash => (hits(flash.fates), flash.x, flash.y)) else panic("there's a flash")
}

pub fn mean(times: [F64]) -> F64 { math.sum(times) / F64(times.size) }

pub fn spread(times: [F64]) -> F64? {
  if times.size < 2 { return none }
  middle = mean(times)
  (math.sum_of(times, time => (time - middle).powi(2)) / F64(times.size - 1)).sqrt()
}

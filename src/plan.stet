// The options of a run, which both commands take. Their comments are the text of --help.
import cli
import ./detection { Target }

// These limits let an Int number every photon of a survey.
pub type PhotonCount = Int where 1 <= it <= 1_000_000_000
pub type Divisions = Int where 1 <= it <= 1000
pub type BounceLimit = Int where 1 <= it <= 1_000_000_000

pub data Plan {
  photons: PhotonCount = 20_000,       // photons to follow from each position
  along: Divisions = 20,               // positions along the bar's length
  across: Divisions = 3,               // positions across its width
  bounce_limit: BounceLimit = 10_000,  // give up on a photon after this many bounces
  seed: Int = 1,                       // the same seed gives the same report
}

pub Plan is cli.Cli

pub fn Plan.positions(self) -> Size { @along * @across }

// The number of events whose photons each position launches, which is README.md's k.
pub fn Plan.events(self, target: Target) -> F64 { F64(@photons) / F64(target.photons_per_event) }

// All that decides where a detector's light goes: the bar and its sensors, the plastic, and how
// each face is polished and wrapped. The default numbers are typical ones, and not measurements.
import ./geometry { Extent }
import ./layout { Fraction, Layout, RefractiveIndex }

pub type Nanoseconds = Decimal(3)
pub type DecayTime = Nanoseconds where it >= 0, "can't be negative"

pub data Plastic {
  absorption_length_mm: Extent,
  refractive_index: RefractiveIndex = 1.58,
  decay_time_ns: DecayTime = 2.1,
}

// The angle of the root mean square slope of a surface's facets, in degrees.
pub type Roughness = F64 where 0.0 <= it <= 45.0, "must be from 0 to 45"

pub table Surface | roughness_deg: Roughness {
  cast            | 0.2
  polished        | 1.3
  sanded          | 6.0
  ground          | 12.0
}

// Paint touches the plastic. A sheet leaves a thin gap of air, so the plastic still reflects
// totally beneath it.
pub type Covering = nothing | shiny_sheet | matte_sheet | paint

pub table Wrap | covering: Covering | reflectivity: Fraction {
  bare         | :nothing           | 0.0
  black_paper  | :matte_sheet       | 0.05
  white_paper  | :matte_sheet       | 0.9
  ptfe         | :matte_sheet       | 0.98
  foil         | :shiny_sheet       | 0.85
  mirror_film  | :shiny_sheet       | 0.98
  white_paint  | :paint             | 0.95
  black_paint  | :paint             | 0.02
}

pub data Finish { roughness_deg: Roughness, covering: Covering, reflectivity: Fraction }

pub data Detector {
  layout: Layout,
  plastic: Plastic,
  finishes: [Finish; 6],  // in the order of Face.all
}

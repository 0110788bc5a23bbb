// Helpers for tests that place sensors by hand.
import /src/geometry { Face, Millimeters, Patch, Span }
import /src/layout { Sensor }

pub fn span(from: Millimeters, to: Millimeters) -> Span { Span { from, to } }

pub fn placed(name: Str, face: Face, u: Span, v: Span) -> Sensor {
  Sensor { name, patch: Patch { face, u, v }, efficiency: 0.25, coupling_index: 1.2 }
}

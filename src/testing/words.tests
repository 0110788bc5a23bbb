// The words of each warning, written out apart from the code's so that a slip in those is caught.

pub const luck_warning = "This is within sampling error of the target. Raise --photons to be sure."

pub const shortfall_warning =
  "The photons at the bounce limit could make up the shortfall. Raise --bounce-limit."

pub const limit_warning = "The bounce limit may have changed these figures. Raise --bounce-limit."

pub const grid_warning = "The grid may miss dim spots between sensors. Raise --along to be sure."

pub const rough_warning = "The timing figures are rough. Raise --photons to be sure."

pub const resolution_warning =
  "The resolution is within sampling error of its target. Raise --photons to be sure."

pub fn too_close(higher: Str, lower: Str) -> Text {
  "{higher} and {lower} are too close to rank. Raise --photons to be sure."
}

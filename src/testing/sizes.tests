// Small numbers for tests to draw, so that a drawn run is quick.

pub type Few = Int where 1 <= it <= 4
pub type Dozen = Int where 1 <= it <= 12
pub type Dozens = Int where 1 <= it <= 50

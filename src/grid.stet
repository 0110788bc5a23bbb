// Where the tested positions lie on a bar.
import ./geometry { Bar, Extent, Millimeters }
import ./plan { Divisions, Plan }

// One side of the bar, cut into equal steps.
pub data Ruler { extent: Extent, steps: Divisions }

pub fn Ruler.edge(self, step: Int) -> F64 { F64(@extent) * F64(step) / F64(@steps) }

pub fn Ruler.middle(self, step: Int) -> F64 { (@edge(step) + @edge(step + 1)) / 2.0 }

// Includes both edges. This is exact, so that rounding can't move a middle that's right at one.
pub fn Ruler.is_middle_within(self, step: Int, from: Millimeters, to: Millimeters) -> Bool {
  halves = i128(2 * @steps)
  halves * from.units <= i128(2 * step + 1) * @extent.units <= halves * to.units
}

// The bar is cut into slices along its length, and each slice into cells across its width. A cell
// is tested at its middle. Cells are numbered slice by slice.
pub data Grid { along: Ruler, across: Ruler }

pub fn Grid.new(bar: Bar, plan: Plan) -> Grid {
  Grid {
    along: Ruler { extent: bar.length_mm, steps: plan.along },
    across: Ruler { extent: bar.width_mm, steps: plan.across },
  }
}

pub fn Grid.position(self, cell: Int) -> (F64, F64) {
  (@along.middle(cell / @across.steps), @across.middle(cell % @across.steps))
}

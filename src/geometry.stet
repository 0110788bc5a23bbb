// The shape of a bar. It fills a box from the origin: x runs along its length, y across its width
// and z through its thickness.
import vectors { Axis }

// Lengths are exact, so that rounding can't decide whether two patches touch or overlap.
pub type Millimeters = Decimal(3)
pub type Extent = Millimeters where it > 0, "must be above 0"

pub data Bar { length_mm: Extent, width_mm: Extent, thickness_mm: Extent }

pub fn Bar.extent(self, axis: Axis) -> Extent {
  match axis {
    0 => @length_mm
    1 => @width_mm
    2 => @thickness_mm
  }
}

// A face is at right angles to `axis`, at 0 or at the bar's far side. u and v lie in the face.
pub table Face | axis: Axis | is_far: Bool | u_axis: Axis | v_axis: Axis {
  left         | 0          | false        | 1            | 2
  right        | 0          | true         | 1            | 2
  front        | 1          | false        | 0            | 2
  back         | 1          | true         | 0            | 2
  bottom       | 2          | false        | 0            | 1
  top          | 2          | true         | 0            | 1
}

// Includes `from` and excludes `to`.
pub data Span { from: Millimeters, to: Millimeters } where from < to

fn Span.overlaps(self, other: Span) -> Bool { @from < other.to and other.from < @to }

fn Span.is_within(self, extent: Extent) -> Bool { @from >= 0 and @to <= extent }

fn Span.moved(self, distance: Extent) -> Span? {
  to = try @to.checked_add(distance)
  Span { from: @from + distance, to }
}

// A rectangle in the plane of a face.
pub data Patch { face: Face, u: Span, v: Span }

// Its least and greatest x, which are the same on an end of the bar.
pub fn Patch.x_edges(self, bar: Bar) -> (Millimeters, Millimeters) {
  match @face {
    :left => (0, 0)
    :right => (bar.length_mm, bar.length_mm)
    :front | :back | :bottom | :top => (@u.from, @u.to)
  }
}

// Moves up an axis that lies in the face. Returns none if an edge would be too large to hold.
pub fn Patch.moved(self, axis: Axis, distance: Extent) -> Patch? {
  require axis != @face.axis

  if axis == @face.u_axis {
    Patch { ..self, u: try @u.moved(distance) }
  } else {
    Patch { ..self, v: try @v.moved(distance) }
  }
}

// A point in the plane of a face. The claims say what overlapping and overhanging mean by it.
pub data Spot { face: Face, u: Millimeters, v: Millimeters }

pub spec fn Patch.covers(self, spot: Spot) -> Bool {
  spot.face == @face and @u.from <= spot.u < @u.to and @v.from <= spot.v < @v.to
}

pub spec fn Bar.has(self, spot: Spot) -> Bool {
  0 <= spot.u < @extent(spot.face.u_axis) and 0 <= spot.v < @extent(spot.face.v_axis)
}

pub fn Patch.overlaps(self, other: Patch) -> Bool {
  claim result == any spot: Spot { @covers(spot) and other.covers(spot) }

  spec corner = Spot { face: @face, u: max(@u.from, other.u.from), v: max(@v.from, other.v.from) }
  is_shared = @face == other.face and @u.overlaps(other.u) and @v.overlaps(other.v)
  prove is_shared == (@covers(corner) and other.covers(corner))
  is_shared
}

pub fn Patch.overhangs(self, bar: Bar) -> Bool {
  claim result == any spot: Spot { @covers(spot) and not bar.has(spot) }

  spec first = Spot { face: @face, u: @u.from, v: @v.from }
  spec last = Spot { face: @face, u: @u.to - 0.001, v: @v.to - 0.001 }
  fits = @u.is_within(bar.extent(@face.u_axis)) and @v.is_within(bar.extent(@face.v_axis))
  prove @covers(first) and @covers(last) and fits == (bar.has(first) and bar.has(last))
  not fits
}

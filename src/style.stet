// How a frame's type is set: its sizes, its weight and its place in the frame.
import ./font { Weight }

pub type Points = Int where 4 <= it <= 144

// A design's sizes are whole points, but type shrinks by halves.
pub type HalfPoints = Int where 8 <= it <= 288

pub fn in_points(size: HalfPoints) -> F64 { F64(size) / 2.0 }

pub type Align = left | center | right
pub type Anchor = top | middle | bottom

// `points` is the full size. A frame has a `smallest` size only if its type can shrink.
pub data Style {
  points: Points = 9,
  smallest: Points? = none,
  weight: Weight = :regular,
  align: Align = :left,
  anchor: Anchor = :top,
}
  where smallest is not some(least) or least < points,
    "the smallest size must be below the full size"

pub fn Style.can_shrink(self) -> Bool { @smallest is not none }
pub fn Style.smallest_points(self) -> Points { @smallest else @points }
pub fn Style.full_size(self) -> HalfPoints { 2 * @points }
pub fn Style.smallest_size(self) -> HalfPoints { 2 * @smallest_points() }

// The full size stops at the limits of Points. If it comes down to the smallest size, the type
// stops shrinking.
pub fn Style.enlarge(edit self, by: Int) {
  points = Points.of(@points + by) else return
  if @smallest is some(least) and least >= points { @smallest = none }
  @points = points
}

// The smallest size stops at the lower limit of Points, and at the full size.
pub fn Style.raise_smallest(edit self, by: Int) {
  least = Points.of(@smallest_points() + by) else return
  @smallest = if least < @points { least } else { none }
}

pub fn Style.toggle_bold(edit self) {
  @weight = if @weight is :bold { :regular } else { :bold }
}

pub fn Style.next_align(edit self) { @align = Align.all[(Int(@align) + 1) % Align.all.size] }
pub fn Style.next_anchor(edit self) { @anchor = Anchor.all[(Int(@anchor) + 1) % Anchor.all.size] }

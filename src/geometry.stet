// Lengths on a card or a sheet are whole micrometers, measured from its top left corner.

pub const micrometers_per_mm = 1000

pub data Rect { left: Int, top: Int, right: Int, bottom: Int }

pub fn Rect.width(self) -> Int { @right - @left }
pub fn Rect.height(self) -> Int { @bottom - @top }

pub fn Rect.contains(self, inner: Rect) -> Bool {
  @left <= inner.left and inner.right <= @right and @top <= inner.top and inner.bottom <= @bottom
}

// Rectangles that only touch don't overlap.
pub fn Rect.overlaps(self, other: Rect) -> Bool {
  claim if @left < @right
      and @top < @bottom
      and other.left < other.right
      and other.top < other.bottom {
    result
      == (max(@left, other.left) < min(@right, other.right)
        and max(@top, other.top) < min(@bottom, other.bottom))
  }

  @left < other.right and other.left < @right and @top < other.bottom and other.top < @bottom
}

pub fn Rect.inset(self, by: Int) -> Rect {
  Rect { left: @left + by, top: @top + by, right: @right - by, bottom: @bottom - by }
}

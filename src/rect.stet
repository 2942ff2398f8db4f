// Places on a sheet of paper. The origin is at its top left corner.

// Lengths are in twelfths of a millimeter, so that a picture's height is always a whole number.
pub const per_mm = 12

pub data Rect { left: Int, top: Int, width: Int, height: Int }

pub fn Rect.right(self) -> Int { @left + @width }

pub fn Rect.bottom(self) -> Int { @top + @height }

pub fn Rect.middle(self) -> Int { @left + @width / 2 }

// A rectangle of this size, with the same center.
pub fn Rect.centered(self, width: Int, height: Int) -> Rect {
  Rect { left: @left + (@width - width) / 2, top: @top + (@height - height) / 2, width, height }
}

pub spec fn is_inside(inner: Rect, outer: Rect) -> Bool {
  outer.left <= inner.left
    and outer.top <= inner.top
    and inner.left + inner.width <= outer.left + outer.width
    and inner.top + inner.height <= outer.top + outer.height
}

pub spec fn are_apart(a: Rect, b: Rect) -> Bool {
  a.left + a.width <= b.left
    or b.left + b.width <= a.left
    or a.top + a.height <= b.top
    or b.top + b.height <= a.top
}

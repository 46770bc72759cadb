// Rectangles of pixels. x grows to the right, and y grows downward.

// Holds the pixels with left <= x < right and top <= y < bottom, which may be none at all.
pub data Rect { left: Int, top: Int, right: Int, bottom: Int }

// A pixel's position, for claims. Its numbers have no limit, so it can be shifted by any distance.
pub spec data Point { x: Int, y: Int }

pub spec fn Point.shifted(self, dx: Int, dy: Int) -> Point { Point { x: @x + dx, y: @y + dy } }

pub spec fn Rect.has(self, point: Point) -> Bool {
  @left <= point.x < @right and @top <= point.y < @bottom
}

internal spec fn Rect.corner(self) -> Point { Point { x: @left, y: @top } }

pub const nowhere = Rect { left: 0, top: 0, right: 0, bottom: 0 }

pub const everywhere = Rect {
  left: Int.min_value(),
  top: Int.min_value(),
  right: Int.max_value(),
  bottom: Int.max_value(),
}

pub fn Rect.new(x: Int, y: Int, width: Int, height: Int) -> Rect {
  Rect { left: x, top: y, right: x + width, bottom: y + height }
}

pub fn Rect.width(self) -> Int { @right - @left }

pub fn Rect.height(self) -> Int { @bottom - @top }

pub fn Rect.is_empty(self) -> Bool { @left >= @right or @top >= @bottom }

pub fn Rect.area(self) -> Int {
  if @is_empty() { 0 } else { @width() * @height() }
}

pub fn Rect.contains(self, x: Int, y: Int) -> Bool { @left <= x < @right and @top <= y < @bottom }

pub inline fn Rect.overlaps(self, other: Rect) -> Bool {
  claim result == not @intersection(other).is_empty()

  // Scans over many rectangles call this, and one branch is easier to predict than two.
  (max(@left, other.left) < min(@right, other.right))
    & (max(@top, other.top) < min(@bottom, other.bottom))
}

// If no pixel is in both, the result lies at the origin. So however far off one of the two is, the
// result is safe to measure and to shift.
pub fn Rect.intersection(self, other: Rect) -> Rect {
  claim every x: Int {
    every y: Int {
      result.contains(x, y) == (@contains(x, y) and other.contains(x, y))
    }
  }

  common = @common_part(other)
  if common.is_empty() { nowhere } else { common }
}

// The intersection of two rectangles that are known to overlap.
internal fn Rect.common_part(self, other: Rect) -> Rect {
  Rect {
    left: max(@left, other.left),
    top: max(@top, other.top),
    right: min(@right, other.right),
    bottom: min(@bottom, other.bottom),
  }
}

// Whether every pixel of the other is in this one.
internal fn Rect.covers(self, other: Rect) -> Bool {
  other.is_empty()
    or (@left <= other.left)
      & (@top <= other.top)
      & (other.right <= @right)
      & (other.bottom <= @bottom)
}

// Returns the smallest rectangle that holds both, which mustn't be empty.
internal fn Rect.hull(self, other: Rect) -> Rect {
  Rect {
    left: min(@left, other.left),
    top: min(@top, other.top),
    right: max(@right, other.right),
    bottom: max(@bottom, other.bottom),
  }
}

// Cuts across the longer side, and returns the left half or the top one.
internal fn Rect.first_half(self) -> Rect {
  if @width() > @height() {
    Rect { ..self, right: @left + @width() / 2 }
  } else {
    Rect { ..self, bottom: @top + @height() / 2 }
  }
}

pub fn Rect.shifted(self, dx: Int, dy: Int) -> Rect {
  Rect { left: @left + dx, top: @top + dy, right: @right + dx, bottom: @bottom + dy }
}

// Moves all four edges inward.
pub fn Rect.inset(self, margin: Int) -> Rect {
  Rect {
    left: @left + margin,
    top: @top + margin,
    right: @right - margin,
    bottom: @bottom - margin,
  }
}

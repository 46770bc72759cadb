// Sets of pixels, kept as rectangles that are sorted into horizontal bands.
//
// A band is a run of rectangles with the same top and bottom. Bands go from top to bottom and don't
// overlap. Within one, the rectangles go from left to right and don't touch. Two bands that touch
// never have the same columns, since they'd be merged. So each set has just one form, which lets
// `==` compare regions and keeps a region from splintering as it's edited.

import ./rect { Rect }

pub type Region { pub readonly rects: List<Rect> }

Region is Equal

pub fn Region.new() -> Region { Region { rects: [] } }

pub fn Region.of(rect: Rect) -> Region {
  if rect.is_empty() { Region() } else { Region { rects: [rect] } }
}

// Returns the pixels that are in any of the areas. They're merged in pairs, so that no large region
// is swept once for each.
internal fn Region.of_all(areas: [Rect]) -> Region {
  if areas.size <= 1 { return Region.of(areas.first() else rect.nowhere) }
  var all = Region.of_all(areas[..areas.size / 2])
  all.add(Region.of_all(areas[areas.size / 2..]))
  all
}

pub fn Region.is_empty(self) -> Bool { @rects.is_empty() }

// Keeps the memory, for the next use.
internal fn Region.clear(edit self) { @rects.clear() }

pub fn Region.area(self) -> Int { @rects.sum(rect => rect.area()) }

// Returns the smallest rectangle that holds the region.
pub fn Region.bounds(self) -> Rect {
  var bounds = @rects.first() else return rect.nowhere
  for each in @rects {
    bounds.left = min(bounds.left, each.left)
    bounds.right = max(bounds.right, each.right)
    bounds.bottom = each.bottom
  }

  bounds
}

// Returns the rectangles of the bands that have a row in top..bottom.
pub fn Region.bands_in(self, top: Int, bottom: Int) -> [Rect] {
  rest = @rects[@rects.partition_point(rect => rect.bottom <= top)..]
  rest[..rest.partition_point(rect => rect.top < bottom)]
}

// Returns at least the bands beside an area. A short list is quicker to read through than to
// search.
internal inline fn Region.bands_near(self, area: Rect) -> [Rect] {
  from self

  if @rects.size <= 12 { @rects[..] } else { @bands_in(area.top, area.bottom) }
}

pub fn Region.contains(self, x: Int, y: Int) -> Bool {
  y < beyond and @bands_in(y, y + 1).any(rect => rect.contains(x, y))
}

pub fn Region.overlaps(self, area: Rect) -> Bool {
  @bands_near(area).any(rect => rect.overlaps(area))
}

pub fn Region.shift(edit self, dx: Int, dy: Int) {
  for edit rect in @rects { rect = rect.shifted(dx, dy) }
}

pub fn Region.add(edit self, other: Region) { @combine(other.rects, :union) }

pub fn Region.add_rect(edit self, area: Rect) {
  if not area.is_empty() { @combine([area], :union) }
}

pub fn Region.remove(edit self, other: Region) {
  if not @is_empty() { @combine(other.rects, :difference) }
}

pub fn Region.remove_rect(edit self, area: Rect) {
  if @overlaps(area) { @combine([area], :difference) }
}

// Returns the pixels that aren't in `other`.
pub fn Region.without(self, other: Region) -> Region {
  Region { rects: sweep(@rects, other.bands_beside(self), :difference) }
}

pub fn Region.intersection(self, other: Region) -> Region {
  Region { rects: sweep(@bands_beside(other), other.bands_beside(self), :intersection) }
}

// Returns the pixels that are inside `area`.
pub fn Region.within(self, area: Rect) -> Region {
  if area.is_empty() { return Region() }
  Region { rects: sweep(@bands_in(area.top, area.bottom), [area], :intersection) }
}

fn Region.bands_beside(self, other: Region) -> [Rect] {
  from self

  if other.is_empty() { return @rects[..0] }
  @bands_in(other.rects[0].top, other.rects[other.rects.size - 1].bottom)
}

// Sweeps only the bands beside `other`, so a small change to a large region is cheap. That includes
// the bands that just touch it above and below, since they may have to merge with the new ones.
fn Region.combine(edit self, other: [Rect], operation: Operation) {
  if other.is_empty() { return }
  start = @rects.partition_point(rect => rect.bottom < other[0].top)
  end = start + @rects[start..].partition_point(rect => rect.top <= other[other.size - 1].bottom)
  swept = sweep(@rects[start..end], other, operation)
  if end - start == @rects.size { @rects = swept } else { @rects.replace_range(start, end, swept) }
}

// Says which pixels the result has: those only in the first region, only in the second, or in both.
// both.
table Operation | keeps_first: Bool | keeps_second: Bool | keeps_both: Bool {
  union         | true              | true               | true
  intersection  | false             | false              | true
  difference    | true              | false              | false
}

fn Operation.keeps(self, in_first: Bool, in_second: Bool) -> Bool {
  if in_first and in_second { @keeps_both } else if in_first { @keeps_first } else { @keeps_second }
}

// Stands for the next edge of a list that has run out. No rectangle with a pixel starts there.
const beyond = Int.max_value()

// Combines two lists of bands in one pass from top to bottom. Each step takes the next run of rows
// in which neither list changes, and makes at most one band of it.
fn sweep(a: [Rect], b: [Rect], operation: Operation) -> List<Rect> {
  if a.is_empty() or b.is_empty() {
    return if operation.keeps(a.size > 0, b.size > 0) { a + b } else { [] }
  }

  var out = List<Rect>(), last_band = 0, y = Int.min_value()
  var i = 0, j = 0, a_end = band_end(a, 0), b_end = band_end(b, 0)
  while i < a.size or j < b.size {
    a_top = if i < a.size { max(a[i].top, y) } else { beyond }
    b_top = if j < b.size { max(b[j].top, y) } else { beyond }
    top = min(a_top, b_top)
    (in_a, in_b) = (a_top == top, b_top == top)
    y = min(if in_a { a[i].bottom } else { a_top }, if in_b { b[j].bottom } else { b_top })

    band = out.size
    if in_a and in_b {
      sweep_band(edit out, a[i..a_end], b[j..b_end], top, y, operation)
    } else if operation.keeps(in_a, in_b) {
      for rect in if in_a { a[i..a_end] } else { b[j..b_end] } {
        out.push(Rect { ..rect, top, bottom: y })
      }
    }

    if out.size > band and not merge_bands(edit out, last_band, band) { last_band = band }
    if in_a and a[i].bottom == y { (i, a_end) = (a_end, band_end(a, a_end)) }
    if in_b and b[j].bottom == y { (j, b_end) = (b_end, band_end(b, b_end)) }
  }

  out
}

fn band_end(rects: [Rect], start: Int) -> Int {
  var end = start
  while end < rects.size and rects[end].top == rects[start].top { end += 1 }
  end
}

// Combines the columns of two bands from left to right, and appends them as a band of top..bottom.
fn sweep_band(
  edit out: List<Rect>,
  a: [Rect],
  b: [Rect],
  top: Int,
  bottom: Int,
  operation: Operation,
) {
  start = out.size
  var i = 0, j = 0, x = Int.min_value()
  while i < a.size or j < b.size {
    a_left = if i < a.size { max(a[i].left, x) } else { beyond }
    b_left = if j < b.size { max(b[j].left, x) } else { beyond }
    left = min(a_left, b_left)
    (in_a, in_b) = (a_left == left, b_left == left)
    x = min(if in_a { a[i].right } else { a_left }, if in_b { b[j].right } else { b_left })

    if operation.keeps(in_a, in_b) {
      if out.size > start and out[out.size - 1].right == left {
        out[out.size - 1].right = x
      } else {
        out.push(Rect { left, top, right: x, bottom })
      }
    }

    if in_a and a[i].right == x { i += 1 }
    if in_b and b[j].right == x { j += 1 }
  }
}

// Folds the last band, which starts at `lower`, into the one at `upper`, if the two touch and have
// the same columns. Returns whether it did.
fn merge_bands(edit rects: List<Rect>, upper: Int, lower: Int) -> Bool {
  count = lower - upper
  if count != rects.size - lower or rects[upper].bottom != rects[lower].top { return false }
  for at in 0..count {
    (above, below) = (rects[upper + at], rects[lower + at])
    if above.left != below.left or above.right != below.right { return false }
  }

  bottom = rects[lower].bottom
  rects.truncate(lower)
  for edit rect in rects[upper..] { rect.bottom = bottom }
  true
}

// Sets of pixels, kept as rectangles that are sorted into horizontal bands.
//
// A band is a run of rectangles with the same top and bottom. Bands go from top to bottom and don't
// overlap. Within one, the rectangles go from left to right and don't touch. Two bands that touch
// never have the same columns, since they'd be merged. So each set has just one form, which lets
// `==` compare regions and keeps a region from splintering as it's edited.

import ./rect { Rect }

pub type Region { pub readonly rects: List<Rect> }

Region is Equal

pub fn Region.new() -> Region { Region { rects: [] } }

pub fn Region.of(rect: Rect) -> Region {
  if rect.is_empty() { Region() } else { Region { rects: [rect] } }
}

// Returns the pixels that are in any of the areas. They're merged in pairs, so that no large region
// is swept once for each.
internal fn Region.of_all(areas: [Rect]) -> Region {
  decreases areas.size

  if areas.size <= 1 { return Region.of(areas.first() else rect.nowhere) }
  var all = Region.of_all(areas[..areas.size / 2])
  all.add(Region.of_all(areas[areas.size / 2..]))
  all
}

pub fn Region.is_empty(self) -> Bool { @rects.is_empty() }

// Keeps a small region's memory for its next use, and gives a large one's back.
internal fn Region.clear(edit self) {
  if @rects.size > 256 { @rects = [] } else { @rects.clear() }
}

pub fn Region.area(self) -> Int { @rects.sum(rect => rect.area()) }

// Returns the smallest rectangle that holds the region.
pub fn Region.bounds(self) -> Rect {
  var bounds = @rects.first() else return rect.nowhere
  for each in @rects {
    bounds.left = min(bounds.left, each.left)
    bounds.right = max(bounds.right, each.right)
    bounds.bottom = each.bottom
  }

  bounds
}

// Returns the rectangles of the bands that have a row in top..bottom.
pub fn Region.bands_in(self, top: Int, bottom: Int) -> [Rect] {
  rest = @rects[@rects.partition_point(rect => rect.bottom <= top)..]
  rest[..rest.partition_point(rect => rect.top < bottom)]
}

// A list of up to this many rectangles is quicker to read through than to search.
const short_list = 12

// Returns at least the bands beside an area.
internal inline fn Region.bands_near(self, area: Rect) -> [Rect] {
  from self

  if @rects.size <= short_list { @rects[..] } else { @bands_in(area.top, area.bottom) }
}

pub fn Region.contains(self, x: Int, y: Int) -> Bool {
  y < beyond and @bands_in(y, y + 1).any(rect => rect.contains(x, y))
}

pub fn Region.overlaps(self, area: Rect) -> Bool {
  @bands_near(area).any(rect => rect.overlaps(area))
}

pub fn Region.shift(edit self, dx: Int, dy: Int) {
  for edit rect in @rects { rect = rect.shifted(dx, dy) }
}

pub fn Region.add(edit self, other: Region) {
  if @is_empty() { @rects.extend(other.rects) } else { @combine(other.rects, :union) }
}

pub fn Region.add_rect(edit self, area: Rect) {
  if not area.is_empty() { @combine([area], :union) }
}

pub fn Region.remove(edit self, other: Region) {
  if other.rects is [area] { return @remove_rect(area) }
  if not @is_empty() { @combine(other.rects, :difference) }
}

pub fn Region.remove_rect(edit self, area: Rect) {
  if not @overlaps(area) { return }
  (start, end) = @touching(area.top, area.bottom)
  var outside = with_room(end - start + 3), unused = List<Rect>()
  split(@rects[start..end], area, false, true, edit unused, edit outside)
  @splice(start, end, edit outside)
}

// Moves the pixels that are inside `area` to `share`, in place of what that had. `spare` is only
// there so that its memory can be used again.
internal fn Region.carve(edit self, area: Rect, edit share: Region, edit spare: Region) {
  (start, end) = @touching(area.top, area.bottom)
  share.clear()
  spare.clear()
  split(@rects[start..end], area, true, true, edit share.rects, edit spare.rects)
  @splice(start, end, edit spare.rects)
}

// Returns the pixels that aren't in `other`.
pub fn Region.without(self, other: Region) -> Region {
  if other.rects is [area] {
    var outside = List<Rect>(), unused = List<Rect>()
    split(@rects, area, false, true, edit unused, edit outside)
    return Region { rects: outside }
  }

  Region { rects: sweep(@rects, other.bands_beside(self), :difference) }
}

pub fn Region.intersection(self, other: Region) -> Region {
  if other.rects is [area] { return @within(area) }
  Region { rects: sweep(@bands_beside(other), other.bands_beside(self), :intersection) }
}

// Returns the pixels that are inside `area`.
pub fn Region.within(self, area: Rect) -> Region {
  if area.is_empty() { return Region() }
  var inside = List<Rect>(), unused = List<Rect>()
  split(@bands_near(area), area, true, false, edit inside, edit unused)
  Region { rects: inside }
}

fn with_room(count: Int) -> List<Rect> {
  var rects = List<Rect>()
  rects.reserve(count)
  rects
}

fn Region.bands_beside(self, other: Region) -> [Rect] {
  from self

  if other.is_empty() { return @rects[..0] }
  @bands_in(other.rects[0].top, other.rects[other.rects.size - 1].bottom)
}

fn Region.combine(edit self, other: [Rect], operation: Operation) {
  if other.is_empty() { return }
  (start, end) = @touching(other[0].top, other[other.size - 1].bottom)
  var swept = sweep(@rects[start..end], other, operation)
  @splice(start, end, edit swept)
}

// Returns the rectangles that a change to some rows has to sweep, so that a small change to a large
// region is cheap. That includes the bands that just touch those rows above and below, since they
// may have to merge with the new ones.
inline fn Region.touching(self, top: Int, bottom: Int) -> (Int, Int) {
  if @rects.size <= short_list { return (0, @rects.size) }
  start = @rects.partition_point(rect => rect.bottom < top)
  (start, start + @rects[start..].partition_point(rect => rect.top <= bottom))
}

// Puts `swept` in place of the rectangles start..end, and may leave anything in it.
inline fn Region.splice(edit self, start: Int, end: Int, edit swept: List<Rect>) {
  if end - start == @rects.size { return swap(edit @rects, edit swept) }
  (new_end, after) = (start + swept.size, @rects.size - end)
  @rects.grow_to(new_end + after, rect.nowhere)
  if new_end != end { @rects.copy_items(end, new_end, after) }
  @rects.truncate(new_end + after)
  @rects[start..new_end].copy_from(swept)
}

// The sweep for when one side is a single rectangle, which can find what's inside it and what's
// outside it in the same pass. Both lists have to start empty, and the area has to have a pixel.
inline fn split(
  rects: [Rect],
  area: Rect,
  wants_inside: Bool,
  wants_outside: Bool,
  edit inside: List<Rect>,
  edit outside: List<Rect>,
) {
  var start = 0, last_inside = 0, last_outside = 0
  while start < rects.size {
    first = rects[start]
    var end = start + 1, is_cut = first.overlaps(area)
    while end < rects.size and rects[end].top == first.top {
      is_cut = is_cut | rects[end].overlaps(area)
      end += 1
    }

    band = rects[start..end]
    start = end
    if not is_cut {
      if wants_outside {
        last_outside = add_band(edit outside, last_outside, band, first.top, first.bottom)
      }

      continue
    }

    (top, bottom) = (max(first.top, area.top), min(first.bottom, area.bottom))
    if wants_outside and first.top < top {
      last_outside = add_band(edit outside, last_outside, band, first.top, top)
    }

    (inside_band, outside_band) = (inside.size, outside.size)
    for each in band {
      (left, right) = (max(each.left, area.left), min(each.right, area.right))
      if wants_inside and left < right { inside.push(Rect { left, top, right, bottom }) }
      if wants_outside and each.left < area.left {
        outside.push(Rect { left: each.left, top, right: min(each.right, area.left), bottom })
      }

      if wants_outside and each.right > area.right {
        outside.push(Rect { left: max(each.left, area.right), top, right: each.right, bottom })
      }
    }

    if wants_inside {
      last_inside = finish_band(edit inside, last_inside, inside_band)
    }

    if wants_outside {
      last_outside = finish_band(edit outside, last_outside, outside_band)
    }

    if wants_outside and bottom < first.bottom {
      last_outside = add_band(edit outside, last_outside, band, bottom, first.bottom)
    }
  }
}

// Appends the columns of a band as one of top..bottom, and finishes it.
inline fn add_band(
  edit out: List<Rect>,
  last_band: Int,
  columns: [Rect],
  top: Int,
  bottom: Int,
) -> Int {
  band = out.size
  for each in columns { out.push(Rect { ..each, top, bottom }) }
  finish_band(edit out, last_band, band)
}

// Says which pixels the result has: those only in the first region, only in the second, or in both.
table Operation | keeps_first: Bool | keeps_second: Bool | keeps_both: Bool {
  union         | true              | true               | true
  intersection  | false             | false              | true
  difference    | true              | false              | false
}

fn Operation.keeps(self, in_first: Bool, in_second: Bool) -> Bool {
  if in_first and in_second { @keeps_both } else if in_first { @keeps_first } else { @keeps_second }
}

// Stands for the next edge of a list that has run out. No rectangle with a pixel starts there.
const beyond = Int.max_value()

// Combines two lists of bands in one pass from top to bottom. Each step takes the next run of rows
// in which neither list changes, and makes at most one band of it.
fn sweep(a: [Rect], b: [Rect], operation: Operation) -> List<Rect> {
  if a.is_empty() or b.is_empty() {
    return if operation.keeps(a.size > 0, b.size > 0) { a + b } else { [] }
  }

  var out = with_room(a.size + b.size + 2), last_band = 0, y = Int.min_value()
  var i = 0, j = 0, a_end = band_end(a, 0), b_end = band_end(b, 0)
  while i < a.size or j < b.size {
    a_top = if i < a.size { max(a[i].top, y) } else { beyond }
    b_top = if j < b.size { max(b[j].top, y) } else { beyond }
    top = min(a_top, b_top)
    (in_a, in_b) = (a_top == top, b_top == top)
    y = min(if in_a { a[i].bottom } else { a_top }, if in_b { b[j].bottom } else { b_top })

    band = out.size
    if in_a and in_b {
      sweep_band(edit out, a[i..a_end], b[j..b_end], top, y, operation)
    } else if operation.keeps(in_a, in_b) {
      for rect in if in_a { a[i..a_end] } else { b[j..b_end] } {
        out.push(Rect { ..rect, top, bottom: y })
      }
    }

    last_band = finish_band(edit out, last_band, band)
    if in_a and a[i].bottom == y { (i, a_end) = (a_end, band_end(a, a_end)) }
    if in_b and b[j].bottom == y { (j, b_end) = (b_end, band_end(b, b_end)) }
  }

  out
}

fn band_end(rects: [Rect], start: Int) -> Int {
  var end = start
  while end < rects.size and rects[end].top == rects[start].top { end += 1 }
  end
}

// Combines the columns of two bands from left to right, and appends them as a band of top..bottom.
fn sweep_band(
  edit out: List<Rect>,
  a: [Rect],
  b: [Rect],
  top: Int,
  bottom: Int,
  operation: Operation,
) {
  start = out.size
  var i = 0, j = 0, x = Int.min_value()
  while i < a.size or j < b.size {
    a_left = if i < a.size { max(a[i].left, x) } else { beyond }
    b_left = if j < b.size { max(b[j].left, x) } else { beyond }
    left = min(a_left, b_left)
    (in_a, in_b) = (a_left == left, b_left == left)
    x = min(if in_a { a[i].right } else { a_left }, if in_b { b[j].right } else { b_left })

    if operation.keeps(in_a, in_b) {
      if out.size > start and out[out.size - 1].right == left {
        out[out.size - 1].right = x
      } else {
        out.push(Rect { left, top, right: x, bottom })
      }
    }

    if in_a and a[i].right == x { i += 1 }
    if in_b and b[j].right == x { j += 1 }
  }
}

// Folds the newest band, which starts at `lower` and may be empty, into the one at `upper`, if the
// two touch and have the same columns. Returns where the last band now starts.
inline fn finish_band(edit rects: List<Rect>, upper: Int, lower: Int) -> Int {
  if lower == rects.size { return upper }
  count = lower - upper
  (first_above, first_below) = (rects[upper], rects[lower])
  if (count != rects.size - lower)
      | (first_above.bottom != first_below.top)
      | (first_above.left != first_below.left)
      | (first_above.right != first_below.right) {
    return lower
  }

  for at in 1..count {
    (above, below) = (rects[upper + at], rects[lower + at])
    if above.left != below.left or above.right != below.right { return lower }
  }

  bottom = first_below.bottom
  rects.truncate(lower)
  for edit rect in rects[upper..] { rect.bottom = bottom }
  upper
}

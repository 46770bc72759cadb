// Sets of pixels, kept as rectangles that are sorted into horizontal bands.
//
// A band is a run of rectangles with the same top and bottom. Bands go from top to bottom and don't
// overlap. Within one, the rectangles go from left to right and don't touch. Two bands that touch
// never have the same columns, since they'd be merged. So each set has just one form, which lets
// `==` compare regions and keeps a region from splintering as it's edited.

part proofs/bands, proofs/merging

import ./rect { Point, Rect }

pub type Region { pub readonly rects: List<Rect> }
  claim is_banded(@rects) and is_merged(@rects)

Region is Equal

pub spec fn Region.has(self, point: Point) -> Bool { holds(@rects, point) }

pub spec fn holds(rects: [Rect], point: Point) -> Bool {
  any i in 0..rects.size { rects[i].has(point) }
}

pub spec fn is_banded(rects: [Rect]) -> Bool {
  (every i in 0..rects.size {
    rects[i].left < rects[i].right and rects[i].top < rects[i].bottom
  })
    and every j in 0..rects.size {
      every i in 0..j { precedes(rects[i], rects[j]) }
    }
}

// A band only begins at a row that differs from the one above it.
pub spec fn is_merged(rects: [Rect]) -> Bool {
  opaque

  every i in 0..rects.size { is_edge(rects, rects[i].top) }
}

pub spec fn is_edge(rects: [Rect], y: Int) -> Bool {
  any p: Point {
    p.y == y and holds(rects, p) != holds(rects, p.shifted(0, -1))
  }
}

// Whether `part` is some of a region's bands, with all of the pixels that it has in top..bottom.
pub spec fn has_rows(part: [Rect], rects: [Rect], top: Int, bottom: Int) -> Bool {
  is_banded(part)
    and is_merged(part)
    and (every p: Point {
      if holds(part, p) { holds(rects, p) }
    })
    and every p: Point {
      if holds(rects, p) and top <= p.y < bottom { holds(part, p) }
    }
}

pub spec fn precedes(a: Rect, b: Rect) -> Bool {
  a.bottom <= b.top or (a.top == b.top and a.bottom == b.bottom and a.right < b.left)
}

pub fn Region.new() -> Region {
  claim result.rects.size == 0

  Region { rects: [] }
}

pub fn Region.of(rect: Rect) -> Region {
  claim every p: Point { result.has(p) == rect.has(p) }

  proof one_rect_is_merged(rect)
  if rect.is_empty() { Region() } else { Region { rects: [rect] } }
}

// Returns the pixels that are in any of the areas. They're merged in pairs, so that no large region
// is swept once for each.
internal fn Region.of_all(areas: [Rect]) -> Region {
  claim every p: Point { result.has(p) == holds(areas, p) }
  decreases areas.size

  if areas.size <= 1 { return Region.of(areas.first() else rect.nowhere) }
  var all = Region.of_all(areas[..areas.size / 2])
  all.add(Region.of_all(areas[areas.size / 2..]))
  all
}

pub fn Region.is_empty(self) -> Bool {
  claim result == every p: Point { not @has(p) }

  @rects.is_empty()
}

// Keeps a small region's memory for its next use, and gives a large one's back.
internal fn Region.clear(edit self) {
  claim @rects.size == 0

  if @rects.size > 256 { @rects = [] } else { @rects.clear() }
}

pub fn Region.area(self) -> Int { @rects.sum(rect => rect.area()) }

// Returns the smallest rectangle that holds the region.
pub fn Region.bounds(self) -> Rect {
  claim every p: Point {
    if @has(p) { result.has(p) }
  }

  claim @rects.size == 0
    or (result.top == @rects[0].top and result.bottom == @rects[@rects.size - 1].bottom)
  claim @rects.size == 0 or any each in @rects { each.left == result.left }
  claim @rects.size == 0 or any each in @rects { each.right == result.right }

  var bounds = @rects.first() else return rect.nowhere
  for each in @rects {
    bounds.left = min(bounds.left, each.left)
    bounds.right = max(bounds.right, each.right)
    bounds.bottom = each.bottom
  }

  bounds
}

// Returns the rectangles of the bands that have a row in top..bottom.
pub fn Region.bands_in(self, top: Int, bottom: Int) -> [Rect] {
  claim has_rows(result, @rects, top, bottom)
  claim every each in result { max(each.top, top) < min(each.bottom, bottom) }

  if top >= bottom { return @rects[..0] }
  start = @rects.partition_point(rect => rect.bottom <= top)
  end = start + @rects[start..].partition_point(rect => rect.top < bottom)
  proof slice_has_rows(@rects, start, end, top, bottom)
  @rects[start..end]
}

// A list of up to this many rectangles is quicker to read through than to search.
const short_list = 12

// Returns at least the bands beside an area.
internal inline fn Region.bands_near(self, area: Rect) -> [Rect] {
  from self
  claim has_rows(result, @rects, area.top, area.bottom)

  if @rects.size <= short_list { @rects[..] } else { @bands_in(area.top, area.bottom) }
}

pub fn Region.contains(self, x: Int, y: Int) -> Bool {
  claim result == @has(Point { x, y })

  if y == beyond { return false }
  band = @bands_in(y, y + 1)
  band.any(rect => rect.contains(x, y))
}

pub fn Region.overlaps(self, area: Rect) -> Bool {
  claim result == any p: Point { @has(p) and area.has(p) }

  near = @bands_near(area)
  prove every each in near {
    if each.overlaps(area) { holds(near, each.common_part(area).corner()) }
  }

  near.any(rect => rect.overlaps(area))
}

pub fn Region.shift(edit self, dx: Int, dy: Int) {
  claim every p: Point { @has(p) == (old self).has(p.shifted(-dx, -dy)) }

  for edit rect in @rects { rect = rect.shifted(dx, dy) }
  proof shifting_keeps_edges(old @rects, @rects, dx, dy)
}

pub fn Region.add(edit self, other: Region) {
  claim every p: Point { @has(p) == ((old self).has(p) or other.has(p)) }

  if @is_empty() { @rects.extend(other.rects) } else { @combine(other.rects, :union) }
}

pub fn Region.add_rect(edit self, area: Rect) {
  claim every p: Point { @has(p) == ((old self).has(p) or area.has(p)) }

  proof one_rect_is_merged(area)
  if not area.is_empty() { @combine([area], :union) }
}

pub fn Region.remove(edit self, other: Region) {
  claim every p: Point { @has(p) == ((old self).has(p) and not other.has(p)) }

  if other.rects is [area] { return @remove_rect(area) }
  if not @is_empty() { @combine(other.rects, :difference) }
}

pub fn Region.remove_rect(edit self, area: Rect) {
  claim every p: Point { @has(p) == ((old self).has(p) and not area.has(p)) }

  if not @overlaps(area) { return }
  (start, end) = @touching(area.top, area.bottom)
  var outside =
    split(@rects[start..end], area, :outside, outside: with_room(end - start + 3)).outside
  proof sweep_fits(@rects, start, end, area.top, area.bottom, outside)
  proof splicing_keeps_edges(@rects, start, end, area.top, area.bottom, outside)
  @splice(start, end, edit outside)
}

// Moves the pixels that are inside `area` to `share`, in place of what that had. `spare` is only
// there so that its memory can be used again.
internal fn Region.carve(edit self, area: Rect, edit share: Region, edit spare: Region) {
  claim every p: Point { @has(p) == ((old self).has(p) and not area.has(p)) }
  claim every p: Point { share.has(p) == ((old self).has(p) and area.has(p)) }

  (start, end) = @touching(area.top, area.bottom)
  share.clear()
  spare.clear()
  Halves { inside, outside } = split(
    @rects[start..end],
    area,
    :both,
    replace(edit share.rects, []),
    replace(edit spare.rects, []),
  )
  share.rects = inside
  spare.rects = outside
  proof sweep_fits(@rects, start, end, area.top, area.bottom, spare.rects)
  proof splicing_keeps_edges(@rects, start, end, area.top, area.bottom, spare.rects)
  @splice(start, end, edit spare.rects)
}

// Returns the pixels that aren't in `other`.
pub fn Region.without(self, other: Region) -> Region {
  claim every p: Point { result.has(p) == (@has(p) and not other.has(p)) }

  if other.rects is [area] {
    return Region { rects: split(@rects, area, :outside).outside }
  }

  Region { rects: sweep(@rects, other.bands_beside(self), :difference) }
}

pub fn Region.intersection(self, other: Region) -> Region {
  claim every p: Point { result.has(p) == (@has(p) and other.has(p)) }

  if other.rects is [area] { return @within(area) }
  Region { rects: sweep(@bands_beside(other), other.bands_beside(self), :intersection) }
}

// Returns the pixels that are inside `area`.
pub fn Region.within(self, area: Rect) -> Region {
  claim every p: Point { result.has(p) == (@has(p) and area.has(p)) }

  if area.is_empty() { return Region() }
  Region { rects: split(@bands_near(area), area, :inside).inside }
}

fn with_room(count: Int) -> List<Rect> {
  var rects = List<Rect>()
  rects.reserve(count)
  rects
}

fn Region.bands_beside(self, other: Region) -> [Rect] {
  from self
  claim is_banded(result) and is_merged(result)
  claim every p: Point {
    if holds(result, p) { @has(p) }
  }

  claim every p: Point {
    if @has(p) and other.has(p) { holds(result, p) }
  }

  if other.is_empty() { return @rects[..0] }
  @bands_in(other.rects[0].top, other.rects[other.rects.size - 1].bottom)
}

fn Region.combine(edit self, other: [Rect], operation: Operation) {
  proved require is_banded(other) and is_merged(other) and operation != :intersection
  claim every p: Point {
    @has(p) == operation.gives((old self).has(p), holds(other, p))
  }

  if other.is_empty() { return }
  (start, end) = @touching(other[0].top, other[other.size - 1].bottom)
  var swept = sweep(@rects[start..end], other, operation)
  proof sweep_fits(@rects, start, end, other[0].top, other[other.size - 1].bottom, swept)
  proof splicing_keeps_edges(@rects, start, end, other[0].top, other[other.size - 1].bottom, swept)
  @splice(start, end, edit swept)
}

// Returns the rectangles that a change to some rows has to sweep, so that a small change to a large
// region is cheap. That includes the bands that just touch those rows above and below, since they
// may have to merge with the new ones.
inline fn Region.touching(self, top: Int, bottom: Int) -> (Int, Int) {
  claim are_whole_bands(@rects, result.0, result.1, top, bottom)
  claim has_rows(@rects[result.0..result.1], @rects, top, bottom)

  if @rects.size <= short_list { return (0, @rects.size) }
  start = @rects.partition_point(rect => rect.bottom < top)
  end = start + @rects[start..].partition_point(rect => rect.top <= bottom)
  proof slice_has_rows(@rects, start, end, top, bottom)
  (start, end)
}

// Puts `swept` in place of the rectangles start..end, and may leave anything in it.
inline fn Region.splice(edit self, start: Int, end: Int, edit swept: List<Rect>) {
  proved require is_banded(swept) and fits_between(@rects, start, end, swept)
  proved require is_merged(@rects[..start] + swept + @rects[end..])
  claim is_banded(swept) and (is_merged(swept) or swept == old swept)
  claim every p: Point {
    @has(p)
      == (holds(old swept, p) or ((old self).has(p) and not holds((old @rects)[start..end], p)))
  }

  if end - start == @rects.size { return swap(edit @rects, edit swept) }
  (new_end, after) = (start + swept.size, @rects.size - end)
  @rects.grow_to(new_end + after, rect.nowhere)
  if new_end != end { @rects.copy_items(end, new_end, after) }
  @rects.truncate(new_end + after)
  @rects[start..new_end].copy_from(swept)
  proof splicing_keeps_bands(old @rects, @rects, start, end, swept)
}

// Says which sides of an area's edge a caller wants the pixels of.
table Sides | has_inside: Bool | has_outside: Bool {
  inside    | true             | false
  outside   | false            | true
  both      | true             | true
}

// A side that wasn't wanted is empty.
data Halves { inside: List<Rect>, outside: List<Rect> }

// The sweep for when one region is a single rectangle, which can find what's inside it and what's
// outside it in the same pass. A caller can pass an empty list for a side, to have its memory used.
inline fn split(
  rects: [Rect],
  area: Rect,
  wanted: Sides,
  take inside: List<Rect> = [],
  take outside: List<Rect> = [],
) -> Halves {
  proved require is_banded(rects) and inside.size == 0 and outside.size == 0
  claim is_banded(result.inside) and is_banded(result.outside)
  claim is_merged(result.inside) and is_merged(result.outside)
  claim every p: Point {
    holds(result.inside, p) == (wanted.has_inside and holds(rects, p) and area.has(p))
  }

  claim every p: Point {
    holds(result.outside, p) == (wanted.has_outside and holds(rects, p) and not area.has(p))
  }

  var start = 0, last_inside = 0, last_outside = 0
  spec var y = Int.min_value()
  while start < rects.size {
    invariant (every i in 0..start { rects[i].bottom <= y })
      and every i in start..rects.size { y <= rects[i].top }
    invariant is_built(inside, last_inside, y) and is_built(outside, last_outside, y)
    invariant every p: Point {
      holds(inside, p) == (wanted.has_inside and p.y < y and holds(rects, p) and area.has(p))
    }

    // Above y, each pixel has gone to the list for its side of the area's edge.
    invariant every p: Point {
      holds(outside, p) == (wanted.has_outside and p.y < y and holds(rects, p) and not area.has(p))
    }

    decreases rects.size - start

    first = rects[start]
    (end, is_cut) = scan_band(rects, start, area)
    spec y = first.bottom
    band = rects[start..end]
    start = end
    if not is_cut {
      if wanted.has_outside {
        last_outside = add_band(edit outside, last_outside, band, first.top, first.bottom)
      }

      continue
    }

    (top, bottom) = (max(first.top, area.top), min(first.bottom, area.bottom))
    if wanted.has_outside and first.top < top {
      last_outside = add_band(edit outside, last_outside, band, first.top, top)
    }

    (last_inside, last_outside) = cut_band(
      band,
      Rect { ..area, top, bottom },
      wanted,
      edit inside,
      edit outside,
      last_inside,
      last_outside,
    )
    if wanted.has_outside and bottom < first.bottom {
      last_outside = add_band(edit outside, last_outside, band, bottom, first.bottom)
    }
  }

  Halves { inside, outside }
}

// Returns where the band at `start` ends, and whether it has a pixel in the area.
inline fn scan_band(rects: [Rect], start: Int, area: Rect) -> (Int, Bool) {
  proved require is_banded(rects) and 0 <= start < rects.size
  claim is_band(rects, start, result.0)
  claim if result.1 {
    area.left < area.right
      and max(rects[start].top, area.top) < min(rects[start].bottom, area.bottom)
  }

  claim result.1 or every p: Point {
    not (rects[start].top <= p.y < rects[start].bottom
      and spans(rects[start..result.0], p.x)
      and area.has(p))
  }

  first = rects[start]
  var end = start + 1, is_cut = first.overlaps(area)
  while end < rects.size and rects[end].top == first.top {
    is_cut = is_cut | rects[end].overlaps(area)
    end += 1
  }

  (end, is_cut)
}

// Appends a band to the list for each side that's wanted, with the area's rows, and the columns
// that are inside it or outside it. Returns where the lists' last bands now start.
inline fn cut_band(
  columns: [Rect],
  area: Rect,
  wanted: Sides,
  edit inside: List<Rect>,
  edit outside: List<Rect>,
  last_inside: Int,
  last_outside: Int,
) -> (Int, Int) {
  proved require are_columns(columns) and not area.is_empty()
  proved require is_built(inside, last_inside, area.top)
    and is_built(outside, last_outside, area.top)
  claim is_built(inside, result.0, area.bottom) and is_built(outside, result.1, area.bottom)
  claim every p: Point {
    holds(inside, p)
      == (holds(old inside, p) or (wanted.has_inside and spans(columns, p.x) and area.has(p)))
  }

  claim every p: Point {
    holds(outside, p)
      == (holds(old outside, p)
        or (wanted.has_outside
          and area.top <= p.y < area.bottom
          and spans(columns, p.x)
          and not area.has(p)))
  }

  (top, bottom) = (area.top, area.bottom)
  (inside_band, outside_band) = (inside.size, outside.size)
  for at, each in columns {
    invariant extends(inside, old inside) and has_new_band(inside, inside_band, top, bottom)
    invariant extends(outside, old outside) and has_new_band(outside, outside_band, top, bottom)
    invariant (wanted.has_inside or inside.size == inside_band)
      and (wanted.has_outside or outside.size == outside_band)
    invariant at == columns.size or ends_before(inside, inside_band, columns[at].left)
    invariant at == columns.size or ends_before(outside, outside_band, columns[at].left)
    invariant every p: Point {
      holds(inside, p)
        == (holds(old inside, p)
          or (wanted.has_inside and spans(columns[..at], p.x) and area.has(p)))
    }

    invariant every p: Point {
      holds(outside, p)
        == (holds(old outside, p)
          or (wanted.has_outside
            and top <= p.y < bottom
            and spans(columns[..at], p.x)
            and not area.has(p)))
    }

    (left, right) = (max(each.left, area.left), min(each.right, area.right))
    if wanted.has_inside and left < right {
      add_piece(edit inside, Rect { left, top, right, bottom })
    }

    if wanted.has_outside and each.left < area.left {
      add_piece(edit outside, Rect {
        left: each.left,
        top,
        right: min(each.right, area.left),
        bottom,
      })
    }

    if wanted.has_outside and each.right > area.right {
      add_piece(edit outside, Rect {
        left: max(each.left, area.right),
        top,
        right: each.right,
        bottom,
      })
    }
  }

  (
    if wanted.has_inside {
      finish_band(edit inside, last_inside, inside_band)
    } else {
      last_inside
    },
    if wanted.has_outside {
      finish_band(edit outside, last_outside, outside_band)
    } else {
      last_outside
    },
  )
}

// Appends the columns of a band as one of top..bottom, and finishes it.
inline fn add_band(
  edit out: List<Rect>,
  last_band: Int,
  columns: [Rect],
  top: Int,
  bottom: Int,
) -> Int {
  proved require is_built(out, last_band, top) and are_columns(columns) and top < bottom
  claim is_built(out, result, bottom)
  claim every p: Point {
    holds(out, p) == (holds(old out, p) or (top <= p.y < bottom and spans(columns, p.x)))
  }

  band = out.size
  copy_band(edit out, columns, top, bottom)
  finish_band(edit out, last_band, band)
}

inline fn copy_band(edit out: List<Rect>, columns: [Rect], top: Int, bottom: Int) {
  proved require has_new_band(out, out.size, top, bottom) and are_columns(columns)
  claim extends(out, old out) and has_new_band(out, old out.size, top, bottom)
  claim every p: Point {
    holds(out, p) == (holds(old out, p) or (top <= p.y < bottom and spans(columns, p.x)))
  }

  for at, each in columns {
    invariant at == columns.size or ends_before(out, old out.size, columns[at].left)

    add_piece(edit out, Rect { ..each, top, bottom })
  }
}

internal inline fn add_piece(edit out: List<Rect>, piece: Rect) {
  claim out == old out + [piece]
  claim every p: Point { holds(out, p) == (holds(old out, p) or piece.has(p)) }

  out.push(piece)
}

// Says which pixels the result has: those only in the first region, only in the second, or in both.
table Operation | keeps_first: Bool | keeps_second: Bool | keeps_both: Bool {
  union         | true              | true               | true
  intersection  | false             | false              | true
  difference    | true              | false              | false
}

fn Operation.keeps(self, in_first: Bool, in_second: Bool) -> Bool {
  if in_first and in_second { @keeps_both } else if in_first { @keeps_first } else { @keeps_second }
}

spec fn Operation.gives(self, in_first: Bool, in_second: Bool) -> Bool {
  match self {
    :union => in_first or in_second
    :intersection => in_first and in_second
    :difference => in_first and not in_second
  }
}

// Stands for the next edge of a list that has run out. No rectangle with a pixel starts there.
const beyond = Int.max_value()

// Combines two lists of bands in one pass from top to bottom. Each step takes the next run of rows
// in which neither list changes, and makes at most one band of it.
fn sweep(a: [Rect], b: [Rect], operation: Operation) -> List<Rect> {
  proved require is_banded(a) and is_banded(b) and is_merged(a) and is_merged(b)
  claim is_banded(result) and is_merged(result)
  claim every p: Point {
    holds(result, p) == operation.gives(holds(a, p), holds(b, p))
  }

  if a.is_empty() or b.is_empty() {
    return if operation.keeps(a.size > 0, b.size > 0) { a + b } else { [] }
  }

  var out = with_room(a.size + b.size + 2), last_band = 0, y = Int.min_value()
  var i = 0, j = 0, a_end = band_end(a, 0), b_end = band_end(b, 0)
  while i < a.size or j < b.size {
    invariant is_built(out, last_band, y)

    // The rows above y are done, and each list is at its first band that reaches below them.
    invariant is_next_band(a, i, a_end, y) and is_next_band(b, j, b_end, y)
    invariant every p: Point {
      holds(out, p) == (p.y < y and operation.gives(holds(a, p), holds(b, p)))
    }

    decreases beyond - y

    proof next_band_holds(a, i, a_end, y)
    proof next_band_holds(b, j, b_end, y)
    a_top = if i < a.size { max(a[i].top, y) } else { beyond }
    b_top = if j < b.size { max(b[j].top, y) } else { beyond }
    top = min(a_top, b_top)
    (in_a, in_b) = (a_top == top, b_top == top)
    y = min(if in_a { a[i].bottom } else { a_top }, if in_b { b[j].bottom } else { b_top })

    band = out.size
    if in_a and in_b {
      sweep_band(edit out, a[i..a_end], b[j..b_end], top, y, operation)
    } else if operation.keeps(in_a, in_b) {
      copy_band(edit out, if in_a { a[i..a_end] } else { b[j..b_end] }, top, y)
    }

    last_band = finish_band(edit out, last_band, band)
    if in_a and a[i].bottom == y { (i, a_end) = (a_end, band_end(a, a_end)) }
    if in_b and b[j].bottom == y { (j, b_end) = (b_end, band_end(b, b_end)) }
  }

  out
}

fn band_end(rects: [Rect], start: Int) -> Int {
  proved require is_banded(rects) and 0 <= start <= rects.size
  claim is_band(rects, start, result)

  var end = start
  while end < rects.size and rects[end].top == rects[start].top { end += 1 }
  end
}

// Combines the columns of two bands from left to right, and appends them as a band of top..bottom.
fn sweep_band(
  edit out: List<Rect>,
  a: [Rect],
  b: [Rect],
  top: Int,
  bottom: Int,
  operation: Operation,
) {
  proved require has_new_band(out, out.size, top, bottom) and are_columns(a) and are_columns(b)
  claim extends(out, old out) and has_new_band(out, old out.size, top, bottom)
  claim every p: Point {
    holds(out, p)
      == (holds(old out, p)
        or (top <= p.y < bottom and operation.gives(spans(a, p.x), spans(b, p.x))))
  }

  start = out.size
  var i = 0, j = 0, x = Int.min_value()
  while i < a.size or j < b.size {
    invariant ends_before(out, start, x + 1)
    invariant is_next_column(a, i, x) and is_next_column(b, j, x)
    invariant every p: Point {
      holds(out, p)
        == (holds(old out, p)
          or (top <= p.y < bottom and p.x < x and operation.gives(spans(a, p.x), spans(b, p.x))))
    }

    decreases beyond - x

    a_left = if i < a.size { max(a[i].left, x) } else { beyond }
    b_left = if j < b.size { max(b[j].left, x) } else { beyond }
    left = min(a_left, b_left)
    (in_a, in_b) = (a_left == left, b_left == left)
    x = min(if in_a { a[i].right } else { a_left }, if in_b { b[j].right } else { b_left })

    if operation.keeps(in_a, in_b) {
      join_piece(edit out, start, Rect { left, top, right: x, bottom })
    }

    if in_a and a[i].right == x { i += 1 }
    if in_b and b[j].right == x { j += 1 }
  }
}

// Adds a piece to the band that begins at `start`, as part of its last rectangle if the two touch.
inline fn join_piece(edit out: List<Rect>, start: Int, piece: Rect) {
  proved require has_new_band(out, start, piece.top, piece.bottom)
  proved require ends_before(out, start, piece.left + 1) and piece.left < piece.right
  claim has_new_band(out, start, piece.top, piece.bottom)
    and ends_before(out, start, piece.right + 1)
  claim every i in 0..start { out[i] == (old out)[i] }
  claim every p: Point { holds(out, p) == (holds(old out, p) or piece.has(p)) }

  if out.size > start and out[out.size - 1].right == piece.left {
    out[out.size - 1].right = piece.right
  } else {
    add_piece(edit out, piece)
  }
}

// Folds the newest band, which starts at `lower` and may be empty, into the one at `upper`, if the
// two touch and have the same columns. Returns where the last band now starts.
inline fn finish_band(edit rects: List<Rect>, upper: Int, lower: Int) -> Int {
  proved require is_banded(rects) and 0 <= lower <= rects.size and is_merged(rects[..lower])
  proved require is_last_band(rects, upper, lower)
    and (lower == rects.size or is_last_band(rects, lower, rects.size))
  claim is_banded(rects) and is_merged(rects) and is_last_band(rects, result, rects.size)
  claim rects.size == 0
    or (old rects.size > 0
      and rects[rects.size - 1].bottom == (old rects)[old rects.size - 1].bottom)
  claim every p: Point { holds(rects, p) == holds(old rects, p) }

  if lower == rects.size { return upper }
  proof new_band_is_edge_or_copy(rects, upper, lower)
  count = lower - upper
  (first_above, first_below) = (rects[upper], rects[lower])
  if (count != rects.size - lower)
      | (first_above.bottom != first_below.top)
      | (first_above.left != first_below.left)
      | (first_above.right != first_below.right) {
    return lower
  }

  for at in 1..count {
    invariant every k in 0..at {
      rects[upper + k].left == rects[lower + k].left
        and rects[upper + k].right == rects[lower + k].right
    }

    (above, below) = (rects[upper + at], rects[lower + at])
    if above.left != below.left or above.right != below.right { return lower }
  }

  bottom = first_below.bottom
  rects.truncate(lower)
  for edit rect in rects[upper..] { rect.bottom = bottom }
  proof folding_keeps_pixels(old rects, rects, upper, lower)
  upper
}

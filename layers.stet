// The panels' stacking order, from back to front. Each panel is followed by the rest of its family,
// which is all that's nested in it.
//
// A layer's clip is the part of its panel that's inside all of its ancestors, and is empty if it or
// any of them is hidden. That's on the screen, so each edge fits in 32 bits. Each edge has a list
// of its own, so that a search can test 16 layers at once.

import masks
import ./rect { Point, Rect }
import ./region { Region }
import ./stack { Slot }

const group_size = 16

// The layers start..end.
internal data Family { start: Int, end: Int }

// The columns end with a group of blanks, so that a search can read a whole group at any layer. A
// blank has an empty clip, and belongs to no family.
internal type Layers { columns: [List<i32>; 6] }
  claim every kind in 0..6 { @columns[kind].size == @columns[lefts].size }
  claim @columns[lefts].size >= group_size
  claim every position in @count()..@count() + group_size { @at(position) == blank() }

// One position of all the columns, for claims.
internal spec data Layer { slot: Slot, depth: Int, clip: Rect }

spec fn blank() -> Layer { Layer { slot: 0, depth: 0, clip: rect.nowhere } }

internal spec fn Layers.count(self) -> Int { @columns[lefts].size - group_size }

internal spec fn Layers.at(self, position: Int) -> Layer {
  Layer {
    slot: @cell(slot_column, position),
    depth: @cell(depths, position),
    clip: Rect {
      left: @cell(lefts, position),
      top: @cell(tops, position),
      right: @cell(rights, position),
      bottom: @cell(bottoms, position),
    },
  }
}

spec fn Layers.cell(self, kind: Int, position: Int) -> i32 {
  require 0 <= kind < 6

  @columns[kind].get(position) else 0
}

// Whether the layer at `inner` is in the family of the one at `outer`, going by their depths.
internal spec fn Layers.is_in_family(self, inner: Int, outer: Int) -> Bool {
  outer <= inner
    and every position in outer + 1..inner + 1 { @at(position).depth > @at(outer).depth }
}

// The first layer's family is all of them, and no layer sticks out of the screen or an ancestor.
internal spec fn Layers.is_nested(self) -> Bool {
  every inner in 0..@count() {
    @is_in_family(inner, 0)
      and @at(inner).depth >= 0
      and @at(inner).clip.left >= 0
      and every outer in 0..@count() {
        if @is_in_family(inner, outer) { @at(outer).clip.covers(@at(inner).clip) }
      }
  }
}

// Whether any of the layers start..end has a pixel.
internal spec fn Layers.hide(self, start: Int, end: Int, p: Point) -> Bool {
  any position in start..end { @at(position).clip.has(p) }
}

const lefts = 0
const tops = 1
const rights = 2
const bottoms = 3
const depths = 4
const slot_column = 5

internal fn Layers.new() -> Layers {
  claim result.count() == 0

  Layers { columns: [blanks(), blanks(), blanks(), blanks(), blanks(), blanks()] }
}

fn blanks() -> List<i32> {
  claim result.size == group_size and every cell in result { cell == 0 }

  var column = List<i32>()
  column.reserve(2 * group_size)
  column.grow_by(group_size, 0)
  column
}

internal fn Layers.size(self) -> Int { @columns[lefts].size - group_size }

internal fn Layers.slot(self, position: Int) -> Slot { @columns[slot_column][position] }

internal fn Layers.slots(self, start: Int, end: Int) -> [Slot] { @columns[slot_column][start..end] }

internal fn Layers.depth(self, position: Int) -> Int { @columns[depths][position] }

internal fn Layers.has_children(self, position: Int) -> Bool {
  @depth(position + 1) > @depth(position)
}

internal inline fn Layers.clip(self, position: Int) -> Rect {
  Rect {
    left: @columns[lefts][position],
    top: @columns[tops][position],
    right: @columns[rights][position],
    bottom: @columns[bottoms][position],
  }
}

internal inline fn Layers.set_clip(edit self, position: Int, clip: Rect) {
  require 0 <= position < @size()
  claim @count() == (old self).count()
  claim every other in 0..@count() {
    @at(other)
      == if other == position {
        Layer { ..(old self).at(other), clip }
      } else {
        (old self).at(other)
      }
  }

  @columns[lefts][position] = i32(clip.left)
  @columns[tops][position] = i32(clip.top)
  @columns[rights][position] = i32(clip.right)
  @columns[bottoms][position] = i32(clip.bottom)
}

internal fn Layers.insert(edit self, position: Int, slot: Slot, depth: Int, clip: Rect) {
  require 0 <= position <= @size()
  claim @count() == (old self).count() + 1 and @at(position) == Layer { slot, depth, clip }
  claim every other in 0..@count() {
    other == position
      or @at(other) == (old self).at(if other < position { other } else { other - 1 })
  }

  for edit column in @columns { column.insert(position, 0) }
  @columns[slot_column][position] = slot
  @columns[depths][position] = i32(depth)
  @set_clip(position, clip)
}

internal fn Layers.remove(edit self, family: Family) {
  require 0 <= family.start <= family.end <= @size()
  claim @count() == (old self).count() - (family.end - family.start)
  claim every position in 0..@count() {
    @at(position) == (old self).at(
      if position < family.start { position } else { position + family.end - family.start }
    )
  }

  for edit column in @columns { column.remove_range(family.start, family.end) }
}

// Swaps the layers start..middle with the layers middle..end.
internal fn Layers.exchange(edit self, start: Int, middle: Int, end: Int) {
  require 0 <= start <= middle <= end <= @size()
  claim @count() == (old self).count()
  claim every position in 0..@count() {
    @at(position) == (old self).at(exchanged(position, start, start + end - middle, end))
  }

  for edit column in @columns { rotate(edit column[start..end], middle - start) }
}

// Where a position ends up after that.
internal spec fn exchanged(position: Int, start: Int, middle: Int, end: Int) -> Int {
  if position < start or position >= end {
    position
  } else if position < middle {
    position + end - middle
  } else {
    position - (middle - start)
  }
}

// Does what `rotate_left` does. Most families are small, and then one move of the rest is quicker.
fn rotate(edit items: [i32], count: Int) {
  claim items == (old items)[count..] + (old items)[..count]

  var saved = [i32(0); 16]
  rest = items.size - count
  if count <= saved.size {
    saved[..count].copy_from(items[..count])
    items.copy_items(count, 0, rest)
    items[rest..].copy_from(saved[..count])
  } else if rest <= saved.size {
    saved[..rest].copy_from(items[count..])
    items.copy_items(0, rest, count)
    items[..rest].copy_from(saved[..rest])
  } else {
    items.rotate_left(count)
  }
}

// Returns the family of the layer at `start`.
internal simd fn Layers.family(self, start: Int) -> Family {
  claim result.start == start
  claim if @is_nested() and 0 <= start < @count() {
    start < result.end <= @count() and every position in 0..@count() {
      @is_in_family(position, start) == (start <= position < result.end)
    }
  }

  if start == 0 { return Family { start, end: @size() } }
  depth = @columns[depths][start]
  for at in start + 1..=@size() by group_size {
    invariant every position in start + 1..at { @at(position).depth > depth }

    group = @columns[depths][at..at + group_size]
    outsiders = masks.bitmask_x16(k => group[k] <= depth)
    prove every position in at..at + 16 {
      has_lane(outsiders, position - at) == (@at(position).depth <= depth)
    }

    if outsiders != 0 { return Family { start, end: at + first_lane(outsiders) } }
  }

  Family { start, end: @size() }
}

// Has a bit for each layer of the group from `at` whose clip overlaps an area. The area has to have
// a pixel, and be on the screen.
inline fn Layers.overlapping(self, at: Int, area: Rect) -> u16 {
  claim every k in 0..16 { has_lane(result, k) == @meets(at + k, area) }

  end = at + group_size
  (left, top) = (@columns[lefts][at..end], @columns[tops][at..end])
  (right, bottom) = (@columns[rights][at..end], @columns[bottoms][at..end])
  (x0, y0, x1, y1) = (i32(area.left), i32(area.top), i32(area.right), i32(area.bottom))
  masks.bitmask_x16(k => (left[k] < x1) & (top[k] < y1) & (right[k] > x0) & (bottom[k] > y0))
}

// Returns the backmost layer from `start` on whose clip overlaps the area.
internal simd fn Layers.first_overlapping(self, start: Int, area: Rect) -> Int? {
  claim if result is some(position) { start <= position and @meets(position, area) }
  claim every position in start..min(result else @count(), @count()) { not @meets(position, area) }

  for at in start..@size() by group_size {
    found = @overlapping(at, area)
    if found != 0 { return at + first_lane(found) }
  }

  none
}

// What the searches test of each layer. It's the same as overlapping, for an area that has a pixel
// and is on the screen.
internal spec fn Layers.meets(self, position: Int, area: Rect) -> Bool {
  clip = @at(position).clip
  clip.left < area.right
    and clip.top < area.bottom
    and clip.right > area.left
    and clip.bottom > area.top
}

// Returns the frontmost layer before `end` whose clip overlaps the area.
internal simd fn Layers.last_overlapping(self, end: Int, area: Rect) -> Int? {
  claim if result is some(position) { 0 <= position < end and @meets(position, area) }
  claim every position in (result else -1) + 1..end { not @meets(position, area) }

  var at = end - end % group_size
  var found = @overlapping(at, area) & ((u16(1) << (end - at)) - 1)
  while found == 0 {
    invariant every k in 0..16 {
      has_lane(found, k) == (at + k < end and @meets(at + k, area))
    }

    invariant every position in at + group_size..end { not @meets(position, area) }

    if at == 0 { return none }
    at -= group_size
    found = @overlapping(at, area)
  }

  at + last_lane(found)
}

spec fn has_lane(mask: u16, k: Int) -> Bool { ((u64(mask) >> k) & 1) == 1 }

inline fn first_lane(mask: u16) -> Int {
  require mask != 0
  claim 0 <= result < 16 and has_lane(mask, result)
  claim every k in 0..result { not has_lane(mask, k) }

  mask.trailing_zeros()
}

inline fn last_lane(mask: u16) -> Int {
  require mask != 0
  claim 0 <= result < 16 and has_lane(mask, result)
  claim every k in result + 1..16 { not has_lane(mask, k) }

  mask.bit_width() - 1
}

// Above this many rectangles, a region is too large to sweep again for each layer that covers it.
const few_pieces = 32

// What a search cost, which goes by how many layers it cut out of its area.
internal data Work { layers_cut: Int = 0 }

internal data Search { found: Region, work: Work }

// Finds the part of an area that no layer from `start` on covers. The area is on the screen.
internal fn Layers.uncovered(self, area: Rect, start: Int) -> Search {
  proved require @is_nested() and area.left >= 0 and start >= 0
  claim every p: Point {
    result.found.has(p) == (area.has(p) and not @hide(start, @count(), p))
  }

  var shown = Region.of(area), covers = List<Rect>(), next = start, work = Work {}
  while next < @size() and not shown.is_empty() {
    invariant start <= next <= max(start, @count())
    invariant every p: Point {
      (shown.has(p) and not region.holds(covers, p)) == (area.has(p) and not @hide(start, next, p))
    }

    decreases @size() - next

    cover = @first_overlapping(next, area) else break
    work.layers_cut += 1
    if shown.rects.size <= few_pieces {
      shown.remove_rect(@clip(cover))
    } else {
      region.add_piece(edit covers, @clip(cover))
    }

    // The rest of that family is inside its clip.
    next = @family(cover).end
  }

  if not covers.is_empty() { shown.remove(Region.of_all(covers)) }
  Search { found: shown, work }
}

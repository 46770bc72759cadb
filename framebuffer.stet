// The one picture that all panels share.
//
// It's written a block at a time. A block is the 16 pixels of a row from an x that's a multiple of
// 16, which makes one vector and, if the width is such a multiple too, one cache line. At the edge
// of a shape, a block is read, changed in the pixels that a mask picks, and written back.

part raster, proofs/pixels

import masks
import ./font
import ./rect { Point, Rect }
import ./region { Region }

// A color is 0xRRGGBB by custom, but the package only ever stores and copies it.
pub type Color = u32

// Positions and sizes have 32 bits, so that their sums and products fit in an Int.
pub type Coordinate = Int where -(1 << 31) <= it < 1 << 31
pub type Length = Int where 0 <= it < 1 << 31

// Counts the pixels that have been written. One that's written twice counts twice.
pub data Traffic { drawn: Int = 0, copied: Int = 0 }

pub const block_size = 16

// Has a bit for each pixel of a block, from the left.
pub type Mask = u16

pub type Framebuffer {
  pub readonly width: Length,
  pub readonly height: Length,
  // The pixels, with a spare block at each end so that no block sticks out of the list.
  cells: List<Color>,
  pub readonly traffic: Traffic = Traffic {},
} where cells.size == cell_count(width, height)

// An empty framebuffer takes no memory.
fn cell_count(width: Length, height: Length) -> Int {
  if width == 0 or height == 0 { 0 } else { width * height + 2 * block_size }
}

pub fn Framebuffer.new(width: Length, height: Length) -> Framebuffer {
  Framebuffer { width, height, cells: List.filled(cell_count(width, height), u32(0)) }
}

pub fn Framebuffer.bounds(self) -> Rect { Rect(0, 0, @width, @height) }

pub fn Framebuffer.pixels(self) -> [Color] {
  if @cells.is_empty() { @cells[..] } else { @cells[block_size..@cells.size - block_size] }
}

// What the screen shows at a point, for claims.
pub spec fn Framebuffer.color(self, p: Point) -> Color? {
  claim (result is not none) == (0 <= p.x < @width and 0 <= p.y < @height)

  if 0 <= p.x < @width and 0 <= p.y < @height { @cells.get(address_of(p, @width)) } else { none }
}

// Every drawing operation claims this of the area that it's given.
pub spec fn Framebuffer.differs_only_in(self, area: Rect, before: Framebuffer) -> Bool {
  @width == before.width
    and @height == before.height
    and same_outside(area, @width, @cells, before.cells)
}

pub spec fn same_outside(area: Rect, width: Int, cells: [Color], before: [Color]) -> Bool {
  cells.size == before.size and every p: Point {
    if 0 <= p.x < width and not area.has(p) {
      cells.get(address_of(p, width)) == before.get(address_of(p, width))
    }
  }
}

// The pixels of `target` have moved by dx and dy, and the rest are as they were.
pub spec fn Framebuffer.has_slid(
  self,
  target: [Rect],
  dx: Int,
  dy: Int,
  before: Framebuffer,
) -> Bool {
  @width == before.width and @height == before.height and every p: Point {
    @color(p) == before.color(if region.holds(target, p) { p.shifted(-dx, -dy) } else { p })
  }
}

pub spec fn address_of(p: Point, width: Int) -> Int { block_size + p.y * width + p.x }

pub fn Framebuffer.pixel(self, x: Int, y: Int) -> Color? {
  claim result == @color(Point { x, y })

  if @bounds().contains(x, y) { @cells[@address(x, y)] } else { none }
}

inline fn Framebuffer.address(self, x: Int, y: Int) -> Int { block_size + y * @width + x }

// Whether the area has a pixel, and is all on the screen.
inline fn Framebuffer.holds(self, area: Rect) -> Bool {
  0 <= area.left < area.right <= @width and 0 <= area.top < area.bottom <= @height
}

// Returns the x at which the block that holds x begins.
pub inline fn block_of(x: Int) -> Int {
  claim result <= x < result + block_size and result % block_size == 0

  x & -block_size
}

// Picks the pixels of the block at x that are in left..right.
pub inline fn mask_of(x: Int, left: Int, right: Int) -> Mask {
  claim every k in 0..16 { picks(result, k) == (left <= x + k < right) }

  below_right = (u32(1) << (right - x).clamp(0, block_size)) - 1
  below_left = (u32(1) << (left - x).clamp(0, block_size)) - 1
  u16(below_right & ~below_left)
}

inline fn picks(mask: Mask, k: Int) -> Bool { (mask & (u16(1) << k)) != 0 }

inline fn load(block: [Color]) -> [Color; 16] {
  require block.size == block_size
  claim every k in 0..16 { result[k] == block[k] }

  var colors = [u32(0); 16]
  for k in 0..16 { colors[k] = block[k] }
  colors
}

inline fn store(edit block: [Color], colors: [Color; 16]) {
  require block.size == block_size
  claim every k in 0..16 { block[k] == colors[k] }

  for k in 0..16 { block[k] = colors[k] }
}

inline fn blend(edit block: [Color], colors: [Color; 16], mask: Mask) {
  require block.size == block_size
  claim every k in 0..16 {
    block[k] == if picks(mask, k) { colors[k] } else { (old block)[k] }
  }

  var mixed = load(block)
  for k in 0..16 {
    mixed[k] = if picks(mask, k) { colors[k] } else { mixed[k] }
  }

  store(edit block, mixed)
}

// The blocks that each row of an area touches. The last begins `span` pixels after the first, and
// may be the same one. `head` and `tail` pick the area's pixels in those two.
data Blocks { first: Int, span: Int, head: Mask, tail: Mask, area: ProofOnly<Rect> }

// Whether the pixel that's k from the start of the first block is one of the area's.
spec fn Blocks.has(self, k: Int) -> Bool { @area.left <= @first + k < @area.right }

spec fn Blocks.is_valid(self) -> Bool {
  @first <= @area.left < @first + 16
    and @first + @span < @area.right <= @first + @span + 16
    and @span >= 0
    and @span % 16 == 0
    and (every k in 0..16 { picks(@head, k) == @has(k) })
    and every k in 0..16 { picks(@tail, k) == @has(@span + k) }
}

inline fn Blocks.of(area: Rect) -> Blocks {
  proved require 0 <= area.left < area.right
  claim result.is_valid() and result.area == area

  (first, last) = (block_of(area.left), block_of(area.right - 1))
  head = ~((u16(1) << (area.left - first)) - 1)
  tail = u16((u32(2) << (area.right - 1 - last)) - 1)
  both = if first == last { head & tail } else { u16.max_value() }
  Blocks { first, span: last - first, head: head & both, tail: tail & both, area: proof_only(area) }
}

pub simd fn Framebuffer.fill(edit self, area: Rect, color: Color) {
  claim @differs_only_in(area, old self)

  @fill_inline(area, color)
}

// This is for a caller that's a `simd fn` itself, and that fills many small areas.
pub inline fn Framebuffer.fill_inline(edit self, area: Rect, color: Color) {
  require @holds(area)
  claim @differs_only_in(area, old self)

  @traffic.drawn += area.width() * area.height()
  if area.width() <= 2 { return @fill_column(area, color) }

  stride = @width
  blocks = Blocks.of(area)
  colors = [color; 16]
  var at = @address(blocks.first, area.top)
  edit cells = @cells[..]
  if blocks.span == 0 {
    for y in area.top..area.bottom {
      invariant at == address_of(Point { x: blocks.first, y }, stride)
      invariant same_outside(area, stride, cells, old @cells)

      proof rows_are_apart(stride, y)
      blend(edit cells[at..at + 16], colors, blocks.head)
      at += stride
    }

    return
  }

  for y in area.top..area.bottom {
    invariant at == address_of(Point { x: blocks.first, y }, stride)

    fill_row(edit cells, at, blocks, colors, stride)
    at += stride
  }
}

// Fills an area that's one or two pixels wide, such as the side of an outline. Storing the first
// and last pixel of a row then fills it, with no mask to work out and no block to read. That saves
// the most on a short area, since a tall one mostly waits for memory.
inline fn Framebuffer.fill_column(edit self, area: Rect, color: Color) {
  proved require @holds(area) and area.width() <= 2
  claim @differs_only_in(area, old self)

  stride = @width
  (start, last) = (@address(area.left, area.top), area.width() - 1)
  edit column = @cells[start..start + (area.height() - 1) * stride + area.width()]
  var at = 0
  spec var y = area.top
  while at < column.size {
    invariant y >= area.top and at == (y - area.top) * stride
    decreases column.size - at

    proof rows_are_apart(stride, y)
    column[at] = color
    column[at + last] = color
    spec y += 1
    at += stride
  }
}

// The row's first block is at `at`.
inline fn fill_row(edit cells: [Color], at: Int, blocks: Blocks, colors: [Color; 16], stride: Int) {
  proved require blocks.is_valid()
  claim every i in 0..cells.size { cells[i] == (old cells)[i] or blocks.has(i - at) }

  Blocks { span, head, tail, .. } = blocks
  blend(edit cells[at..at + 16], colors, head)
  for x in at + 16..at + span by 16 {
    invariant (x - at) % 16 == 0
    invariant every i in 0..cells.size { cells[i] == (old cells)[i] or blocks.has(i - at) }

    // Stores wait for memory one after another, so the next row is asked for ahead of them.
    cells.prefetch(x + stride)
    store(edit cells[x..x + 16], colors)
  }

  blend(edit cells[at + span..at + span + 16], colors, tail)
}

// Sets each pixel of the area that `color_at` gives a color for.
pub fn Framebuffer.shade(edit self, area: Rect, color_at: fn(Int, Int) -> Color?) {
  require @holds(area)
  claim @differs_only_in(area, old self)

  var drawn = 0
  for y in area.top..area.bottom {
    invariant @differs_only_in(area, old self)

    proof rows_are_apart(@width, y)
    start = @address(0, y)
    edit row = @cells[start..start + area.right]
    spec before = row
    for x in area.left..area.right {
      invariant every k in 0..area.left { row[k] == before[k] }

      row[x] = color_at(x, y) else continue
      drawn += 1
    }
  }

  @traffic.drawn += drawn
}

// Gives each pixel of `target` the color that was dx to its left and dy above it. Both places have
// to be on the screen, and they may overlap.
//
// Bands, rectangles, rows and blocks are each visited against the direction of the move, as memmove
// does with bytes. So no pixel is overwritten before it has been read.
pub fn Framebuffer.slide(edit self, target: Region, dx: Int, dy: Int) {
  claim @has_slid(target.rects, dx, dy, old self)

  if dx == 0 and dy == 0 { return }
  rects = target.rects[..]
  var done = 0
  while done < rects.size {
    invariant 0 <= done <= rects.size
      and region.is_between_bands(rects, if dy > 0 { rects.size - done } else { done })
    invariant @has_slid(visited(rects, done, dy), dx, dy, old self)
    decreases rects.size - done

    band = if dy > 0 { last_band(rects[..rects.size - done]) } else { first_band(rects[done..]) }
    @slide_band(band, dx, dy)
    done += band.size
  }
}

inline fn first_band(rects: [Rect]) -> [Rect] {
  proved require region.is_banded(rects) and rects.size > 0
  claim 0 < result.size <= rects.size and result == rects[..result.size]
  claim is_one_band(result) and region.is_between_bands(rects, result.size)

  rects[..rects.find_where(rect => rect.top != rects[0].top) else rects.size]
}

inline fn last_band(rects: [Rect]) -> [Rect] {
  proved require region.is_banded(rects) and rects.size > 0
  claim 0 < result.size <= rects.size and result == rects[rects.size - result.size..]
  claim is_one_band(result) and region.is_between_bands(rects, rects.size - result.size)

  top = rects[rects.size - 1].top
  rects[(rects.find_last_where(rect => rect.top != top) else -1) + 1..]
}

inline fn Framebuffer.slide_band(edit self, band: [Rect], dx: Int, dy: Int) {
  proved require is_one_band(band)
  claim @has_slid(band, dx, dy, old self)

  for done in 0..band.size {
    invariant @has_slid(visited(band, done, dx), dx, dy, old self)

    area = band[if dx > 0 { band.size - 1 - done } else { done }]
    spec before = self
    @slide_rect(area, dx, dy)
    proof visiting_more(band, done, [area], dx)
    proof slides_join(
      self,
      before,
      old self,
      visited(band, done, dx),
      [area],
      visited(band, done + 1, dx),
      dx,
      dy,
    )
  }
}

simd fn Framebuffer.slide_rect(edit self, area: Rect, dx: Int, dy: Int) {
  require @holds(area), @holds(area.shifted(-dx, -dy))
  claim @has_slid([area], dx, dy, old self)

  blocks = Blocks.of(area)
  offset = dy * @width + dx
  stride = if dy > 0 { -@width } else { @width }
  var at = @address(blocks.first, if dy > 0 { area.bottom - 1 } else { area.top })
  @traffic.copied += area.width() * area.height()
  spec width = @width
  edit cells = @cells[..]
  for done in 0..area.height() {
    spec y = if dy > 0 { area.bottom - 1 - done } else { area.top + done }

    invariant at == address_of(Point { x: blocks.first, y }, width)

    // The rows that are still to be read haven't been written.
    invariant rows_have_slid(area, done, dx, dy, width, cells, old @cells)

    spec before = cells
    slide_row(edit cells, at, blocks, offset, stride, dy == 0 and dx > 0)
    proof one_more_row(area, done, y, dx, dy, width, cells, before, old @cells)
    at += stride
  }
}

// The row's first block is at `at`, and its pixels come from `offset` before that.
inline fn slide_row(
  edit cells: [Color],
  at: Int,
  blocks: Blocks,
  offset: Int,
  stride: Int,
  is_backward: Bool,
) {
  proved require blocks.is_valid()
  proved require if is_backward {
    offset >= 0
  } else {
    offset <= 0 or offset >= blocks.area.right - blocks.area.left
  }

  claim has_copied(
    at + blocks.area.left - blocks.first,
    at + blocks.area.right - blocks.first,
    offset,
    cells,
    old cells,
  )

  Blocks { span, head, tail, .. } = blocks
  cells.prefetch(at + stride)
  cells.prefetch(at + span + stride)
  from = at - offset
  (leftmost, rightmost) = (load(cells[from..from + 16]), load(cells[from + span..from + span + 16]))
  if is_backward {
    copy_backward(edit cells, at + 16, at + span, offset, stride)
  } else {
    copy_forward(edit cells, at + 16, at + span, offset, stride)
  }

  blend(edit cells[at..at + 16], leftmost, head)
  blend(edit cells[at + span..at + span + 16], rightmost, tail)
}

inline fn copy_forward(edit cells: [Color], start: Int, end: Int, offset: Int, stride: Int) {
  proved require (end - start) % 16 == 0 and (offset <= 0 or offset >= end - start)
  claim has_copied(start, end, offset, cells, old cells)

  var at = start
  while at < end {
    invariant (end - at) % 16 == 0
      and start <= at <= max(start, end)
      and has_copied(start, at, offset, cells, old cells)

    copy_block(edit cells, at, offset, stride)
    at += 16
  }
}

inline fn copy_backward(edit cells: [Color], start: Int, end: Int, offset: Int, stride: Int) {
  proved require (end - start) % 16 == 0 and offset >= 0
  claim has_copied(start, end, offset, cells, old cells)

  var at = end
  while at > start {
    invariant (at - start) % 16 == 0
      and min(start, end) <= at <= end
      and has_copied(at, end, offset, cells, old cells)

    at -= 16
    copy_block(edit cells, at, offset, stride)
  }
}

inline fn copy_block(edit cells: [Color], to: Int, offset: Int, stride: Int) {
  claim has_copied(to, to + 16, offset, cells, old cells)

  cells.prefetch(to + stride)
  colors = load(cells[to - offset..to - offset + 16])
  store(edit cells[to..to + 16], colors)
}

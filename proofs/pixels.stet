// Lemmas that tie a pixel's position to its address, and to its bit of a mask.

part of framebuffer

proof fn rows_are_apart(width: Int, y: Int) {
  claim every p: Point {
    if 0 <= p.x < width {
      (p.y >= y or address_of(p, width) < block_size + y * width)
        and (p.y != y or address_of(p, width) == block_size + y * width + p.x)
        and (p.y <= y or address_of(p, width) >= block_size + y * width + width)
    }
  }
}

// Whether a mask for the block at x only picks the clip's columns.
spec fn is_inside(mask: u32, x: Int, clip: Rect) -> Bool {
  mask <= 0xffff and every k in 0..16 {
    if picks(u16(mask), k) { clip.left <= x + k < clip.right }
  }
}

proof fn picks_fewer(part: u32, mask: u32) {
  require mask <= 0xffff, (part & ~mask) == 0
  claim part <= 0xffff and every k in 0..16 {
    if picks(u16(part), k) { picks(u16(mask), k) }
  }
}

proof fn picks_either(a: u32, b: u32) {
  require a <= 0xffff, b <= 0xffff
  claim (a | b) <= 0xffff and every k in 0..16 {
    picks(u16(a | b), k) == (picks(u16(a), k) or picks(u16(b), k))
  }
}

spec fn is_one_band(rects: [Rect]) -> Bool {
  region.is_banded(rects) and every i in 0..rects.size {
    rects[i].top == rects[0].top and rects[i].bottom == rects[0].bottom
  }
}

// The first `count` rectangles that a slide visits, which goes against the direction of its move.
spec fn visited(rects: [Rect], count: Int, direction: Int) -> [Rect] {
  require 0 <= count <= rects.size

  if direction > 0 { rects[rects.size - count..] } else { rects[..count] }
}

proof fn visiting_more(rects: [Rect], done: Int, next: [Rect], direction: Int) {
  require 0 <= done, done + next.size <= rects.size
  require next
    == if direction > 0 {
      rects[rects.size - done - next.size..rects.size - done]
    } else {
      rects[done..done + next.size]
    }

  claim every p: Point {
    region.holds(visited(rects, done + next.size, direction), p)
      == (region.holds(visited(rects, done, direction), p) or region.holds(next, p))
  }
}

// Two slides make one, if the second reads nothing that the first wrote.
proof fn slides_join(
  last: Framebuffer,
  middle: Framebuffer,
  first: Framebuffer,
  done: [Rect],
  next: [Rect],
  all: [Rect],
  dx: Int,
  dy: Int,
) {
  require middle.has_slid(done, dx, dy, first), last.has_slid(next, dx, dy, middle)
  require every p: Point {
    region.holds(all, p) == (region.holds(done, p) or region.holds(next, p))
  }

  require every p: Point {
    not (region.holds(next, p) and region.holds(done, p.shifted(-dx, -dy)))
  }

  claim last.has_slid(all, dx, dy, first)
}

spec fn has_copied(start: Int, end: Int, offset: Int, cells: [Color], before: [Color]) -> Bool {
  cells.size == before.size and every i in 0..cells.size {
    cells[i] == before.get(if start <= i < end { i - offset } else { i })
  }
}

// The first `count` rows that a slide visits have been copied, and nothing else has changed.
spec fn rows_have_slid(
  area: Rect,
  count: Int,
  dx: Int,
  dy: Int,
  width: Int,
  cells: [Color],
  before: [Color],
) -> Bool {
  cells.size == before.size and every p: Point {
    if 0 <= p.x < width {
      is_done = area.has(p)
        and if dy > 0 { p.y >= area.bottom - count } else { p.y < area.top + count }
      cells.get(address_of(p, width))
        == before.get(address_of(if is_done { p.shifted(-dx, -dy) } else { p }, width))
    }
  }
}

proof fn one_more_row(
  area: Rect,
  count: Int,
  y: Int,
  dx: Int,
  dy: Int,
  width: Int,
  cells: [Color],
  before: [Color],
  first: [Color],
) {
  require y == if dy > 0 { area.bottom - 1 - count } else { area.top + count },
    area.top <= y < area.bottom
  require 0 <= area.left, area.right <= width, 0 <= area.left - dx, area.right - dx <= width
  require 0 <= y, block_size + y * width + width <= cells.size
  require rows_have_slid(area, count, dx, dy, width, before, first)
  require has_copied(
    block_size + y * width + area.left,
    block_size + y * width + area.right,
    dy * width + dx,
    cells,
    before,
  )
  claim rows_have_slid(area, count + 1, dx, dy, width, cells, first)

  rows_are_apart(width, y)
  prove every p: Point {
    address_of(p.shifted(-dx, -dy), width) == address_of(p, width) - (dy * width + dx)
  }
}

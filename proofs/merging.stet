// Lemmas for proving that two bands that touch never have the same columns.

part of region

proof fn one_rect_is_merged(area: Rect) {
  claim area.is_empty() or is_merged([area])

  prove area.is_empty()
    or (holds([area], area.corner()) and not holds([area], area.corner().shifted(0, -1)))
}

proof fn shifting_keeps_edges(before: [Rect], after: [Rect], dx: Int, dy: Int) {
  require is_merged(before), after.size == before.size
  require every i in 0..after.size { after[i].top == before[i].top + dy }
  require every p: Point { holds(after, p) == holds(before, p.shifted(-dx, -dy)) }
  claim is_merged(after)

  prove every p: Point {
    if holds(before, p) != holds(before, p.shifted(0, -1)) {
      holds(after, p.shifted(dx, dy)) != holds(after, p.shifted(dx, dy).shifted(0, -1))
        and is_edge(after, p.y + dy)
    }
  }
}

spec fn have_same_columns(a: [Rect], b: [Rect]) -> Bool {
  a.size == b.size and every k in 0..a.size { a[k].left == b[k].left and a[k].right == b[k].right }
}

// There's only one way to write a row as columns that don't touch.
proof fn columns_are_unique(a: [Rect], b: [Rect]) {
  require are_columns(a), are_columns(b), every p: Point { spans(a, p.x) == spans(b, p.x) }
  claim have_same_columns(a, b)
  decreases a.size

  if a.size > 0 {
    prove spans(a, last_pixel(a).x) and spans(b, last_pixel(a).x)
  }

  if b.size > 0 {
    prove spans(b, last_pixel(b).x) and spans(a, last_pixel(b).x)
  }

  if a.size > 0 and b.size > 0 {
    (last_a, last_b) = (a[a.size - 1], b[b.size - 1])
    prove not spans(a, last_a.corner().shifted(-1, 0).x)
      and not spans(b, last_a.corner().shifted(-1, 0).x)
    prove not spans(b, last_b.corner().shifted(-1, 0).x)
      and not spans(a, last_b.corner().shifted(-1, 0).x)

    columns_are_unique(a[..a.size - 1], b[..b.size - 1])
  }
}

spec fn last_pixel(columns: [Rect]) -> Point {
  require columns.size > 0

  Point { x: columns[columns.size - 1].right - 1, y: 0 }
}

proof fn new_band_is_edge_or_copy(rects: [Rect], upper: Int, lower: Int) {
  require is_banded(rects),
    is_last_band(rects, upper, lower),
    is_last_band(rects, lower, rects.size)
  require lower < rects.size, is_merged(rects[..lower])
  claim is_merged(rects)
    or (rects.size - lower == lower - upper
      and rects[upper].bottom == rects[lower].top
      and every k in 0..lower - upper {
        rects[upper + k].left == rects[lower + k].left
          and rects[upper + k].right == rects[lower + k].right
      })

  top = rects[lower].top
  if not is_edge(rects, top) {
    prove holds(rects, rects[lower].corner()) and holds(rects, rects[lower].corner().shifted(0, -1))
    prove every p: Point {
      below = Point { x: p.x, y: top }
      holds(rects, below) == holds(rects, below.shifted(0, -1))
        and spans(rects[upper..lower], p.x) == spans(rects[lower..], p.x)
    }

    columns_are_unique(rects[upper..lower], rects[lower..])
  }
}

proof fn whole_bands_are_merged(rects: [Rect], start: Int, end: Int) {
  require is_banded(rects), is_merged(rects), start <= end
  require is_between_bands(rects, start), is_between_bands(rects, end)
  claim is_merged(rects[start..end])

  part = rects[start..end]
  prove every i in start..end { rects[i] == part[i - start] }
  prove every k in 0..part.size { is_edge(part, part[k].top) } by {
    prove is_edge(rects, rects[start + k].top) and holds(part, part[k].corner())
    if holds(part, part[k].corner().shifted(0, -1)) {
      prove every p: Point {
        if part[k].top - 1 <= p.y <= part[k].top { holds(part, p) == holds(rects, p) }
      }
    }
  }
}

// A sweep that changes only the rows top..bottom makes no new seam with the bands around it, since
// it takes in those that touch them.
proof fn splicing_keeps_edges(
  rects: [Rect],
  start: Int,
  end: Int,
  top: Int,
  bottom: Int,
  swept: [Rect],
) {
  require is_banded(rects), is_merged(rects), is_banded(swept), is_merged(swept)
  require are_whole_bands(rects, start, end, top, bottom), fits_between(rects, start, end, swept)
  require every p: Point {
    top <= p.y < bottom or holds(swept, p) == holds(rects[start..end], p)
  }

  claim is_merged(rects[..start] + swept + rects[end..])

  after = rects[..start] + swept + rects[end..]
  prove every p: Point { top <= p.y < bottom or holds(after, p) == holds(rects, p) }

  // A new band begins at an old edge if it touches the band above, and otherwise at one of its own.
  prove every k in 0..swept.size { is_edge(after, swept[k].top) } by {
    y = swept[k].top
    if start > 0 and rects[start - 1].bottom == y {
      prove holds(swept, swept[k].corner()) and holds(rects[start..end], swept[k].corner())
    }
  }
}

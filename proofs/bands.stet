// The terms and lemmas for proving a sweep. It reads its inputs a band at a time, and builds its
// output a band at a time.

part of region

// These could be one band, if they had the same top and bottom.
spec fn are_columns(rects: [Rect]) -> Bool {
  (every i in 0..rects.size { rects[i].left < rects[i].right }) and every j in 0..rects.size {
    every i in 0..j { rects[i].right < rects[j].left }
  }
}

spec fn spans(columns: [Rect], x: Int) -> Bool {
  any i in 0..columns.size { columns[i].left <= x < columns[i].right }
}

// Those before `at` are done with by x, and the one at `at` isn't.
spec fn is_next_column(columns: [Rect], at: Int, x: Int) -> Bool {
  0 <= at <= columns.size
    and (every i in 0..at { columns[i].right <= x })
    and (at == columns.size or x < columns[at].right)
}

// The rectangles start..end are a band from `start` on, or else there are none left.
spec fn is_band(rects: [Rect], start: Int, end: Int) -> Bool {
  0 <= start <= end <= rects.size
    and (start < end or end == rects.size)
    and (every i in start..end {
      rects[i].top == rects[start].top and rects[i].bottom == rects[start].bottom
    })
    and every i in end..rects.size { rects[start].bottom <= rects[i].top }
}

internal spec fn is_between_bands(rects: [Rect], at: Int) -> Bool {
  0 <= at <= rects.size and every i in 0..at {
    every j in at..rects.size { rects[i].bottom <= rects[j].top }
  }
}

// The bands before `start` are done with by row y, and the one at `start` isn't.
spec fn is_next_band(rects: [Rect], start: Int, end: Int, y: Int) -> Bool {
  is_band(rects, start, end)
    and (every i in 0..start { rects[i].bottom <= y })
    and (start == rects.size or y < rects[start].bottom)
}

// The last band of the first `end` rectangles begins at `start`, which is 0 if there are none.
spec fn is_last_band(rects: [Rect], start: Int, end: Int) -> Bool {
  0 <= start <= end <= rects.size
    and (start < end or end == 0)
    and (every i in 0..start { rects[i].bottom <= rects[start].top })
    and every i in start..end {
      rects[i].top == rects[start].top and rects[i].bottom == rects[start].bottom
    }
}

// An output that's ready for a band from row y down.
spec fn is_built(out: [Rect], last_band: Int, y: Int) -> Bool {
  is_banded(out)
    and is_merged(out)
    and is_last_band(out, last_band, out.size)
    and (out.size == 0 or out[out.size - 1].bottom <= y)
}

// An output with a band of top..bottom under way from `start`.
spec fn has_new_band(out: [Rect], start: Int, top: Int, bottom: Int) -> Bool {
  is_banded(out)
    and 0 <= start <= out.size
    and top < bottom
    and (every i in 0..start { out[i].bottom <= top })
    and every i in start..out.size { out[i].top == top and out[i].bottom == bottom }
}

spec fn ends_before(out: [Rect], start: Int, x: Int) -> Bool {
  start >= 0 and every i in start..out.size { out[i].right < x }
}

spec fn extends(out: [Rect], before: [Rect]) -> Bool {
  before.size <= out.size and out[..before.size] == before
}

proof fn next_band_holds(rects: [Rect], start: Int, end: Int, y: Int) {
  require is_banded(rects), is_next_band(rects, start, end, y)
  claim are_columns(rects[start..end])
  claim every p: Point {
    if y <= p.y and (start == rects.size or p.y < rects[start].bottom) {
      holds(rects, p)
        == (start < rects.size and rects[start].top <= p.y and spans(rects[start..end], p.x))
    }
  }
}

proof fn folding_keeps_pixels(before: [Rect], after: [Rect], upper: Int, lower: Int) {
  require is_banded(before),
    is_last_band(before, upper, lower),
    is_last_band(before, lower, before.size)
  require upper < lower, before.size - lower == lower - upper, after.size == lower
  require before[upper].bottom == before[lower].top
  require every k in 0..lower - upper {
    before[upper + k].left == before[lower + k].left
      and before[upper + k].right == before[lower + k].right
  }

  require every i in 0..upper { after[i] == before[i] }
  require every i in upper..lower {
    after[i] == Rect { ..before[i], bottom: before[lower].bottom }
  }

  claim every p: Point { holds(after, p) == holds(before, p) }
}

internal proof fn parts_hold(rects: [Rect], middle: Int) {
  require 0 <= middle <= rects.size
  claim every p: Point {
    holds(rects, p) == (holds(rects[..middle], p) or holds(rects[middle..], p))
  }
}

proof fn slice_has_rows(rects: [Rect], start: Int, end: Int, top: Int, bottom: Int) {
  require is_banded(rects), 0 <= start <= end <= rects.size
  require start == 0 or rects[start - 1].bottom <= top
  require end == rects.size or bottom <= rects[end].top
  require is_merged(rects), is_between_bands(rects, start), is_between_bands(rects, end)
  claim has_rows(rects[start..end], rects, top, bottom)

  whole_bands_are_merged(rects, start, end)
}

// No band is cut at `start` or `end`, and none that's left out touches top..bottom.
spec fn are_whole_bands(rects: [Rect], start: Int, end: Int, top: Int, bottom: Int) -> Bool {
  0 <= start <= end <= rects.size
    and (every i in 0..start {
      rects[i].bottom < top and every k in start..end { rects[i].bottom <= rects[k].top }
    })
    and every i in end..rects.size {
      bottom < rects[i].top and every k in start..end { rects[k].bottom <= rects[i].top }
    }
}

// Whether `swept` is below the rectangles before `start`, and above those from `end` on.
spec fn fits_between(rects: [Rect], start: Int, end: Int, swept: [Rect]) -> Bool {
  0 <= start <= end <= rects.size and every k in 0..swept.size {
    (every i in 0..start { rects[i].bottom <= swept[k].top })
      and every i in end..rects.size { swept[k].bottom <= rects[i].top }
  }
}

proof fn sweep_fits(rects: [Rect], start: Int, end: Int, top: Int, bottom: Int, swept: [Rect]) {
  require is_banded(swept), are_whole_bands(rects, start, end, top, bottom)
  require every p: Point {
    if holds(swept, p) { holds(rects[start..end], p) or top <= p.y < bottom }
  }

  claim fits_between(rects, start, end, swept)

  prove every k in 0..swept.size {
    holds(swept, swept[k].corner()) and every i in 0..start { rects[i].bottom <= swept[k].top }
  }

  prove every k in 0..swept.size {
    holds(swept, Point { x: swept[k].left, y: swept[k].bottom - 1 })
      and every i in end..rects.size { swept[k].bottom <= rects[i].top }
  }
}

proof fn splicing_keeps_bands(before: [Rect], after: [Rect], start: Int, end: Int, swept: [Rect]) {
  require is_banded(before), is_banded(swept), fits_between(before, start, end, swept)
  require after == before[..start] + swept + before[end..]
  claim is_banded(after)
  claim every p: Point {
    holds(after, p) == (holds(swept, p) or (holds(before, p) and not holds(before[start..end], p)))
  }
}

// Remembers where the last few changes to the stack were, so that a visible region that's a little
// out of date is only worked out again there.

import ./rect { Point, Rect }

const remembered = 32

// Change n is at n % remembered.
internal type Changes { pub readonly count: Int, recent: List<Rect> }
  claim @count >= 0 and @recent.size == min(@count, remembered)

// Whether a pixel may have changed hands after the first `seen` changes.
internal spec fn Changes.touch(self, seen: Int, p: Point) -> Bool {
  @count - seen > remembered or any number in seen..@count {
    @recent.get(number % remembered) is some(area) and area.has(p)
  }
}

// Nothing has been forgotten, and the pixels of both areas have been noted.
internal spec fn Changes.have_noted(self, a: Rect, b: Rect, before: Changes) -> Bool {
  @count >= before.count and every seen in 0..before.count + 1 {
    every p: Point {
      if before.touch(seen, p) or a.has(p) or b.has(p) { @touch(seen, p) }
    }
  }
}

internal fn Changes.new() -> Changes { Changes { count: 0, recent: [] } }

// Notes that any pixel of an area may now belong to another panel.
internal fn Changes.add(edit self, area: Rect) {
  claim @have_noted(area, area, old self)

  if @recent.size < remembered { @recent.push(area) } else { @recent[@count % remembered] = area }
  @count += 1
}

// Returns a part of `clip` that holds all that has changed in it after the first `seen` changes.
internal fn Changes.since(self, seen: Int, clip: Rect) -> Rect {
  claim result == clip or result == rect.nowhere or (not result.is_empty() and clip.covers(result))
  claim if seen >= 0 {
    every p: Point {
      if clip.has(p) and @touch(seen, p) { result.has(p) }
    }
  }

  if @count - seen > remembered { return clip }
  var changed = rect.nowhere
  for number in seen..@count {
    area = @recent[number % remembered]
    if not area.overlaps(clip) { continue }
    part = area.common_part(clip)
    changed = if changed.is_empty() { part } else { changed.hull(part) }
  }

  changed
}

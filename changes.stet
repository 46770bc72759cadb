// Remembers where the last few changes to the stack were, so that a visible region that's a little
// out of date is only worked out again there.

import ./rect { Rect }

const remembered = 32

// Change n is at n % remembered.
internal type Changes { pub readonly count: Int, recent: List<Rect> }

internal fn Changes.new() -> Changes { Changes { count: 0, recent: [] } }

// Notes that any pixel of an area may now belong to another panel.
internal fn Changes.add(edit self, area: Rect) {
  if @recent.size < remembered { @recent.push(area) } else { @recent[@count % remembered] = area }
  @count += 1
}

// Returns a part of `clip` that holds all that has changed in it after the first `seen` changes.
internal fn Changes.since(self, seen: Int, clip: Rect) -> Rect {
  if @count - seen > remembered { return clip }
  var changed = rect.nowhere
  for number in seen..@count {
    area = @recent[number % remembered]
    if not area.overlaps(clip) { continue }
    part = area.common_part(clip)
    changed = if changed.is_empty() { part } else { changed.hull(part) }
  }

  changed
}

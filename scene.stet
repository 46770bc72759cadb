// What a screen's panels are like, and what each call does to them, in the plainest terms. The
// claims are stated in these, and nothing here is built.

part proofs/scenes

import ./rect { Point, Rect }
import ./stack { Slot }

// What's known of the panel in one slot.
internal spec data Seat {
  is_open: Bool,
  parent: Slot,
  // The panel, and all that it's nested in.
  lineage: List<Slot>,
  depth: Int,
  level: Int,
  // Whether it was hidden itself.
  is_hidden: Bool,
  // Of two panels, the one with the greater position is in front.
  position: i32,
  // The whole panel, and the part of it that's inside its ancestors, in the screen's positions.
  // There's no such part if it's hidden, or any of them is.
  bounds: Rect,
  clip: Rect,
}

internal spec fn vacant() -> Seat {
  Seat {
    is_open: false,
    parent: 0,
    lineage: [],
    depth: 0,
    level: 0,
    is_hidden: false,
    position: 0,
    bounds: rect.nowhere,
    clip: rect.nowhere,
  }
}

internal spec fn Seat.cut_by(self, parent_clip: Rect) -> Rect {
  if @is_hidden { rect.nowhere } else { @bounds.intersection(parent_clip) }
}

internal spec data Scene { seats: List<Seat> }

internal spec fn Scene.at(self, slot: Slot) -> Seat {
  opaque

  claim slot >= 0 or not result.is_open

  @seats.get(slot) else vacant()
}

internal spec fn Scene.is_open(self, slot: Slot) -> Bool { @at(slot).is_open }

// Whether a panel is `outer`, or is nested in it.
internal spec fn Scene.is_within(self, slot: Slot, outer: Slot) -> Bool {
  @is_open(slot) and @at(slot).lineage.has(outer)
}

internal spec fn Scene.is_child(self, slot: Slot, parent: Slot) -> Bool {
  @is_open(slot) and slot != 0 and @at(slot).parent == parent
}

internal spec fn Scene.is_behind(self, a: Slot, b: Slot) -> Bool {
  @at(a).position < @at(b).position
}

internal const nobody: Slot = -1

// The panel that a pixel belongs to, which is the frontmost one over it.
internal spec fn Scene.owner(self, p: Point) -> Slot { @frontmost(1 << 31, p) }

// The frontmost panel over a pixel, of those whose positions are less than `end`.
internal spec fn Scene.frontmost(self, end: Int, p: Point) -> Slot {
  opaque

  claim result == nobody or @is_over(result, end, p)
  claim every slot: Slot {
    if @is_over(slot, end, p) { result != nobody and not @is_behind(result, slot) }
  }

  @frontmost_up_to(i32.max_value(), end, p)
}

internal spec fn Scene.is_over(self, slot: Slot, end: Int, p: Point) -> Bool {
  @is_open(slot) and @at(slot).position < end and @at(slot).clip.has(p)
}

// Measures a position on the screen from a panel's corner.
internal spec fn Scene.own_position(self, slot: Slot, p: Point) -> Point {
  p.shifted(-@at(slot).bounds.left, -@at(slot).bounds.top)
}

internal spec fn Scene.screen_position(self, slot: Slot, p: Point) -> Point {
  p.shifted(@at(slot).bounds.left, @at(slot).bounds.top)
}

internal spec fn Scene.is_valid(self) -> Bool {
  opaque

  @is_tree() and @is_stacked() and @is_leveled() and @is_clipped()
}

// Every panel is nested in its parent, and so on up to the desktop.
internal spec fn Scene.is_tree(self) -> Bool {
  @is_open(0)
    and @at(0).depth == 0
    and (every outer: Slot { @is_within(0, outer) == (outer == 0) })
    and (every slot: Slot {
      if @is_open(slot) and slot != 0 {
        parent = @at(slot).parent
        @is_within(slot, 0)
          and @is_within(slot, slot)
          and @is_within(slot, parent)
          and @at(slot).depth == @at(parent).depth + 1
          and every outer: Slot {
            @is_within(slot, outer) == (outer == slot or @is_within(parent, outer))
          }
      }
    })
    and every slot: Slot {
      every outer: Slot {
        if @is_within(slot, outer) {
          @is_open(outer)
            and (slot == outer or @at(outer).depth < @at(slot).depth)
            and every further: Slot {
              if @is_within(outer, further) { @is_within(slot, further) }
            }
        }
      }
    }
}

// A panel is behind all that's nested in it, and no other panel comes between them.
internal spec fn Scene.is_stacked(self) -> Bool {
  @has_no_ties() and every slot: Slot {
    every outer: Slot {
      if @is_within(slot, outer) and slot != outer {
        @is_behind(outer, slot) and every other: Slot {
          if @is_open(other) and @is_behind(outer, other) and @is_behind(other, slot) {
            @is_within(other, outer)
          }
        }
      }
    }
  }
}

internal spec fn Scene.has_no_ties(self) -> Bool {
  every a: Slot {
    every b: Slot {
      if @is_open(a) and @is_open(b) and a != b { @at(a).position != @at(b).position }
    }
  }
}

// Among one parent's children, a higher level is in front of a lower.
internal spec fn Scene.is_leveled(self) -> Bool {
  opaque

  every a: Slot {
    every b: Slot {
      if @is_child(a, @at(b).parent)
          and @is_child(b, @at(a).parent)
          and @at(a).level < @at(b).level {
        @is_behind(a, b)
      }
    }
  }
}

// A panel is cut off at its parent's edge, or wholly if it's hidden. The desktop is at the origin.
internal spec fn Scene.is_clipped(self) -> Bool {
  @at(0).bounds.left == 0
    and @at(0).bounds.top == 0
    and not @at(0).is_hidden
    and @at(0).clip == @at(0).bounds.intersection(@at(0).bounds)
    and every slot: Slot {
      if @is_open(slot) and slot != 0 { @is_cut_by_parent(slot) }
    }
}

internal spec fn Scene.is_cut_by_parent(self, slot: Slot) -> Bool {
  @at(slot).clip == @at(slot).cut_by(@at(@at(slot).parent).clip)
}

// Whether nothing about a panel has changed, but for its place in the stack.
internal spec fn Scene.keeps(self, slot: Slot, before: Scene) -> Bool {
  @at(slot) == Seat { ..before.at(slot), position: @at(slot).position }
}

internal spec fn Scene.keeps_order(self, a: Slot, b: Slot, before: Scene) -> Bool {
  if @is_open(a) and @is_open(b) and before.is_open(a) and before.is_open(b) {
    @is_behind(a, b) == before.is_behind(a, b)
  } else {
    true
  }
}

// Whether a panel is behind `outer`, or is in its family.
internal spec fn Scene.is_up_to(self, slot: Slot, outer: Slot) -> Bool {
  @is_behind(slot, outer) or @is_within(slot, outer)
}

// The same, but leaving out the families of `parent`'s children that are above a level.
internal spec fn Scene.is_up_to_level(self, slot: Slot, parent: Slot, level: Int) -> Bool {
  opaque

  @is_up_to(slot, parent) and every child: Slot {
    if @is_child(child, parent) and @is_within(slot, child) { @at(child).level <= level }
  }
}

// A new panel is at the front of its level.
internal spec fn Scene.has_opened(
  self,
  slot: Slot,
  parent: Slot,
  frame: Rect,
  level: Int,
  before: Scene,
) -> Bool {
  not before.is_open(slot)
    and before.is_open(parent)
    and @is_open(slot)
    and @at(slot).parent == parent
    and @at(slot).lineage == before.at(parent).lineage + [slot]
    and @at(slot).depth == before.at(parent).depth + 1
    and @at(slot).level == level
    and not @at(slot).is_hidden
    and is_shifted(
      @at(slot).bounds,
      frame,
      before.at(parent).bounds.left,
      before.at(parent).bounds.top,
    )
    and @is_cut_by_parent(slot)
    and (every other: Slot { other == slot or @keeps(other, before) })
    and (every other: Slot {
      if before.is_open(other) {
        @is_behind(other, slot) == before.is_up_to_level(other, parent, level)
      }
    })
    and every a: Slot {
      every b: Slot { @keeps_order(a, b, before) }
    }
}

// A panel has gone, with its family and nothing else.
internal spec fn Scene.has_closed(self, slot: Slot, before: Scene) -> Bool {
  (every other: Slot {
    if before.is_within(other, slot) { not @is_open(other) } else { @keeps(other, before) }
  })
    and every a: Slot {
      every b: Slot { @keeps_order(a, b, before) }
    }
}

// A family is now just in front of `behind`'s.
internal spec fn Scene.has_put_after(self, slot: Slot, behind: Slot, before: Scene) -> Bool {
  @has_only_restacked(slot, before.at(slot).level, before) and every other: Slot {
    if before.is_open(other) and not before.is_within(other, slot) {
      @is_behind(other, slot) == before.is_up_to(other, behind)
    }
  }
}

// A panel now has this level, and its family is at the front of it.
internal spec fn Scene.has_put_last(self, slot: Slot, level: Int, before: Scene) -> Bool {
  @has_only_restacked(slot, level, before) and every other: Slot {
    if before.is_open(other) and not before.is_within(other, slot) {
      @is_behind(other, slot) == before.is_up_to_level(other, before.at(slot).parent, level)
    }
  }
}

// A family is now at the back of its level.
internal spec fn Scene.has_put_first(self, slot: Slot, before: Scene) -> Bool {
  level = before.at(slot).level
  @has_only_restacked(slot, level, before) and every other: Slot {
    if before.is_open(other) and not before.is_within(other, slot) {
      @is_behind(other, slot) == before.is_up_to_level(other, before.at(slot).parent, level - 1)
    }
  }
}

// Nothing has changed but where one family is in the stack, and that its head has this level.
internal spec fn Scene.has_only_restacked(self, slot: Slot, level: Int, before: Scene) -> Bool {
  @at(slot) == Seat { ..before.at(slot), level, position: @at(slot).position }
    and (every other: Slot { other == slot or @keeps(other, before) })
    and every a: Slot {
      every b: Slot {
        if before.is_within(a, slot) == before.is_within(b, slot) { @keeps_order(a, b, before) }
      }
    }
}

// Two families have traded places in the stack, and nothing else has changed.
internal spec fn Scene.has_swapped(self, a: Slot, b: Slot, before: Scene) -> Bool {
  (every slot: Slot { @keeps(slot, before) }) and every x: Slot {
    every y: Slot {
      if before.is_open(x) and before.is_open(y) {
        (for_x, for_y) = (before.traded(x, a, b), before.traded(y, a, b))
        @is_behind(x, y)
          == if for_x == for_y { before.is_behind(x, y) } else { before.is_behind(for_x, for_y) }
      }
    }
  }
}

// Whose place a panel takes when the families of a and b are swapped.
internal spec fn Scene.traded(self, slot: Slot, a: Slot, b: Slot) -> Slot {
  if @is_within(slot, a) { b } else if @is_within(slot, b) { a } else { slot }
}

// A family has moved by dx and dy, and its head may have a new size.
internal spec fn Scene.has_moved(self, slot: Slot, dx: Int, dy: Int, before: Scene) -> Bool {
  @has_shifted(slot, dx, dy, before) and @at(slot).is_hidden == before.at(slot).is_hidden
}

// A panel is now hidden or shown, and nothing else has changed but its family's clips.
internal spec fn Scene.has_set_hidden(self, slot: Slot, is_hidden: Bool, before: Scene) -> Bool {
  @has_shifted(slot, 0, 0, before)
    and @at(slot).is_hidden == is_hidden
    and @at(slot).bounds == before.at(slot).bounds
}

// A family has moved by dx and dy, and its head may have been resized, hidden or shown.
internal spec fn Scene.has_shifted(self, slot: Slot, dx: Int, dy: Int, before: Scene) -> Bool {
  @at(slot).bounds.left == before.at(slot).bounds.left + dx
    and @at(slot).bounds.top == before.at(slot).bounds.top + dy
    and every other: Slot {
      if before.is_within(other, slot) {
        (now, was) = (@at(other), before.at(other))
        now == Seat { ..was, is_hidden: now.is_hidden, bounds: now.bounds, clip: now.clip }
          and (other == slot
            or (now.is_hidden == was.is_hidden and is_shifted(now.bounds, was.bounds, dx, dy)))
      } else {
        @at(other) == before.at(other)
      }
    }
}

// Whether a panel is at `frame`, measured from its parent's corner.
internal spec fn Scene.has_frame(self, slot: Slot, frame: Rect) -> Bool {
  corner = if slot == 0 { rect.nowhere } else { @at(@at(slot).parent).bounds }
  is_shifted(@at(slot).bounds, frame, corner.left, corner.top)
}

internal spec fn Scene.has_fitting_frame(self, slot: Slot) -> Bool {
  corner = if slot == 0 { rect.nowhere } else { @at(@at(slot).parent).bounds }
  fits(@at(slot).bounds, corner.left, corner.top)
}

// Whether a rectangle's size, and its position as measured from x, y, fit in 32 bits.
internal spec fn fits(bounds: Rect, x: Int, y: Int) -> Bool {
  limit = 1 << 31
  -limit <= bounds.left - x < limit
    and -limit <= bounds.top - y < limit
    and 0 <= bounds.right - bounds.left < limit
    and 0 <= bounds.bottom - bounds.top < limit
}

internal spec fn is_shifted(after: Rect, before: Rect, dx: Int, dy: Int) -> Bool {
  after.left == before.left + dx
    and after.right == before.right + dx
    and after.top == before.top + dy
    and after.bottom == before.bottom + dy
}

// Moving, resizing, hiding and showing a panel, which change its family's bounds and clips.

part of stack

// What becomes of a panel's picture when its size changes.
//
// With `redraw_all`, it all has to be drawn again. With `keep_corner`, it stays fixed to the top
// left corner, and only what's new is drawn, along with a border this wide inside each edge (right
// or bottom) that moved.
pub type Resizing = redraw_all | keep_corner(Length)

// Whether a pixel of a picture, in its own positions, has to be drawn again.
internal spec fn Resizing.spoils(self, p: Point, before: Rect, after: Rect) -> Bool {
  (old_width, old_height) = (before.right - before.left, before.bottom - before.top)
  (width, height) = (after.right - after.left, after.bottom - after.top)
  match self {
    :redraw_all => width != old_width or height != old_height
    :keep_corner(border) => (width != old_width and p.x + border >= min(width, old_width))
      or (height != old_height and p.y + border >= min(height, old_height))
  }
}

// Moves a panel with its family, and resizes it. Returns the pixels that are still good once
// they've been copied from where they were, which the caller has to do.
internal fn Stack.set_frame(edit self, slot: Slot, frame: Rect, resizing: Resizing) -> Region {
  proved require @is_valid() and @scene().is_open(slot) and slot != 0
  claim @is_valid() and @keeps_panels(old self) and @scene().has_frame(slot, frame)
  claim @has_moved(slot, frame, resizing, old self)
  claim every p: Point {
    result.has(p)
      == (@scene().is_within(@scene().owner(p), slot) and @is_good(@scene().owner(p), p))
  }

  before = @frame(slot)
  (dx, dy) = (frame.left - before.left, frame.top - before.top)
  had_turn = @backlog.has_turn(slot)
  if before.width() != frame.width() or before.height() != frame.height() {
    [right_part, bottom_part] = spoiled_by_resizing(before, frame, resizing)
    @invalidate(slot, right_part)
    @invalidate(slot, bottom_part)
  }

  spec unmoved = self
  prove every other: Slot {
    every p: Point {
      unmoved.is_good(other, p)
        == ((old self).is_good(other, p)
          and not (other == slot
            and resizing.spoils(
              unmoved.scene().own_position(slot, p),
              (old @nodes)[slot].bounds,
              frame,
            )))
    }
  }

  family = @family(slot)
  shown_before = @shown_by(family)
  @changes.add(@layers.clip(family.start))
  @shift_family(slot, family, frame, @is_hidden(slot), dx, dy)
  @changes.add(@layers.clip(family.start))
  proof scene.only_one_family_trades(@scene(), slot, family.start, unmoved.scene())
  proof views_stay_cached(self, slot, unmoved)
  proof scene.moving_keeps_members(@scene(), slot, dx, dy, unmoved.scene())
  kept = @settle(family, family.start, shown_before, dx, dy, proof_only(unmoved.scene()))

  // What a resize spoiled may all have gone out of sight in the same step.
  if not had_turn { @backlog.withdraw(slot) }
  kept
}

// A family has moved, and has taken along the good pixels that it still shows.
internal spec fn Stack.has_moved(
  self,
  head: Slot,
  frame: Rect,
  resizing: Resizing,
  before: Stack,
) -> Bool {
  (now, was) = (@scene().at(head).bounds, before.scene().at(head).bounds)
  (dx, dy) = (now.left - was.left, now.top - was.top)
  @scene().has_moved(head, dx, dy, before.scene()) and every slot: Slot {
    every p: Point {
      source = @scene().source(slot, p, head, dx, dy)
      is_spoiled =
        slot == head and resizing.spoils(before.scene().own_position(head, source), was, frame)
      @is_good(slot, p)
        == (@scene().owner(p) == slot and before.is_good(slot, source) and not is_spoiled)
    }
  }
}

// Hides a panel or shows it. That's a move by no distance, which empties its family's clips or
// brings them back.
internal fn Stack.set_hidden(edit self, slot: Slot, is_hidden: Bool) {
  proved require @is_valid() and @scene().is_open(slot) and slot != 0
  claim @is_valid() and @keeps_panels(old self) and @keeps_good(old self)
  claim @scene().has_set_hidden(slot, is_hidden, (old self).scene())

  family = @family(slot)
  shown_before = @shown_by(family)
  @changes.add(@layers.clip(family.start))
  @shift_family(slot, family, @bounds(slot), is_hidden, 0, 0)
  @changes.add(@layers.clip(family.start))
  proof scene.only_one_family_trades(@scene(), slot, family.start, (old self).scene())
  proof views_stay_cached(self, slot, old self)
  proof scene.moving_keeps_members(@scene(), slot, 0, 0, (old self).scene())
  _ = @settle(family, family.start, shown_before, 0, 0, proof_only((old self).scene()))
}

// Gives a panel the size of `frame`, hides or shows it, and moves its family's bounds, clips and
// damage.
inline fn Stack.shift_family(
  edit self,
  slot: Slot,
  family: Family,
  frame: Rect,
  is_hidden: Bool,
  dx: Int,
  dy: Int,
) {
  proved require @is_arranged() and slot != 0 and @is_family(family, slot)
  claim @is_arranged()
    and @keeps_panels(old self)
    and @scene().has_shifted(slot, dx, dy, (old self).scene())
    and @scene().at(slot).is_hidden == is_hidden
  claim @keeps_views(old self)
  claim every other: Slot {
    every p: Point {
      @backlog.has(other, p) == (old @backlog).has(other, @scene().source(other, p, slot, dx, dy))
    }
  }

  claim @nodes[slot].bounds.right - @nodes[slot].bounds.left == frame.right - frame.left
  claim @nodes[slot].bounds.bottom - @nodes[slot].bounds.top == frame.bottom - frame.top

  spec before = @scene()
  @nodes[slot].is_hidden = is_hidden
  edit bounds = @nodes[slot].bounds
  bounds = Rect(bounds.left, bounds.top, frame.width(), frame.height())
  spec resized = @scene()
  prove every other: Slot {
    resized.at(other)
      == if other == slot {
        Seat { ..before.at(slot), is_hidden, bounds: @nodes[slot].bounds }
      } else {
        before.at(other)
      }
  }

  // A parent comes before its children, so its clip is ready when they need it.
  for position in family.start..family.end {
    invariant @is_linked() and @keeps_panels(old self) and @keeps_views(old self)
    invariant every other: Slot {
      every p: Point {
        @backlog.has(other, p) == (old @backlog).has(
          other,
          if (old self).is_among(other, family.start, position) { p.shifted(-dx, -dy) } else { p },
        )
      }
    }

    invariant every other: Slot {
      (now, was) = (@scene().at(other), resized.at(other))
      if was.is_open and family.start <= was.position < position {
        now == Seat { ..was, bounds: now.bounds, clip: now.clip }
          and scene.is_shifted(now.bounds, was.bounds, dx, dy)
          and @scene().is_cut_by_parent(other)
      } else {
        now == was
      }
    }

    prove every other: Slot {
      if before.is_within(other, slot) {
        before.is_open(before.at(other).parent) and before.is_behind(before.at(other).parent, other)
      }
    }

    prove before.is_within(@layers.at(position).slot, slot)
    @shift_member(position, dx, dy)
  }

  proof scene.moving_is_valid(@scene(), slot, dx, dy, before)
}

inline fn Stack.shift_member(edit self, position: Int, dx: Int, dy: Int) {
  spec shifted = (old @layers).at(position).slot

  proved require @is_linked() and 0 <= position < @layers.count()
  proved require @scene().is_open(@scene().at(@layers.at(position).slot).parent)
  claim @is_linked() and @keeps_panels(old self) and @keeps_views(old self)
  claim every slot: Slot {
    every p: Point {
      @backlog.has(slot, p)
        == (old @backlog).has(slot, if slot == shifted { p.shifted(-dx, -dy) } else { p })
    }
  }

  claim every slot: Slot {
    (now, was) = (@scene().at(slot), (old self).scene().at(slot))
    if slot == shifted {
      now == Seat {
        ..was,
        bounds: now.bounds,
        clip: now.cut_by((old self).scene().at(was.parent).clip),
      } and scene.is_shifted(now.bounds, was.bounds, dx, dy)
    } else {
      now == was
    }
  }

  member = @layers.slot(position)
  edit node = @nodes[member]
  node.bounds = node.bounds.shifted(dx, dy)
  clip = node.bounds.intersection(@layers.clip(@positions[node.parent]))
  @layers.set_clip(position, if node.is_hidden { rect.nowhere } else { clip })
  @backlog.shift(member, dx, dy)
}

// Returns the two parts of a picture, in its own positions, that a resize can't keep.
fn spoiled_by_resizing(before: Rect, after: Rect, resizing: Resizing) -> [Rect; 2] {
  claim every p: Point {
    if 0 <= p.x < before.right - before.left
        and 0 <= p.y < before.bottom - before.top
        and (before.width() != after.width() or before.height() != after.height()) {
      (result[0].has(p) or result[1].has(p)) == resizing.spoils(p, before, after)
    }
  }

  var spoiled = [rect.nowhere; 2]
  border = match resizing {
    :redraw_all => max(before.width(), before.height())
    :keep_corner(width) => width
  }

  if before.width() != after.width() {
    spoiled[0] = Rect { ..rect.everywhere, left: min(before.width(), after.width()) - border }
  }

  if before.height() != after.height() {
    spoiled[1] = Rect { ..rect.everywhere, top: min(before.height(), after.height()) - border }
  }

  spoiled
}

// Moving, resizing, hiding and showing a panel, which change its family's bounds and clips.

part of stack

// What becomes of a panel's picture when its size changes.
//
// With `redraw_all`, it all has to be drawn again. With `keep_corner`, it stays fixed to the top
// left corner, and only what's new is drawn, along with a border this wide inside each edge (right
// or bottom) that moved.
pub type Resizing = redraw_all | keep_corner(Length)

// Whether a pixel of a picture, in its own positions, has to be drawn again.
internal spec fn Resizing.spoils(self, p: Point, before: Rect, after: Rect) -> Bool {
  (old_width, old_height) = (before.right - before.left, before.bottom - before.top)
  (width, height) = (after.right - after.left, after.bottom - after.top)
  match self {
    :redraw_all => width != old_width or height != old_height
    :keep_corner(border) => (width != old_width and p.x + border >= min(width, old_width))
      or (height != old_height and p.y + border >= min(height, old_height))
  }
}

// Moves a panel with its family, and resizes it. Returns the pixels that are still good once
// they've been copied from where they were, which the caller has to do.
internal fn Stack.set_frame(edit self, slot: Slot, frame: Rect, resizing: Resizing) -> Region {
  proved require @is_valid() and @scene().is_open(slot) and slot != 0
  claim @is_valid() and @keeps_panels(old self) and @scene().has_frame(slot, frame)
  claim @has_moved(slot, frame, resizing, old self)
  claim @is_good_in(result, slot)

  before = @frame(slot)
  var spoiled = @spoiled_by_resizing(slot, before, frame, resizing)
  next_turn = @turns()
  kept = @reframe(slot, frame)
  if spoiled.is_empty() { return kept }

  // A panel whose picture is spoiled is called ahead of those that it has just uncovered.
  spoiled.shift(frame.left - before.left, frame.top - before.top)
  prove every p: Point {
    if kept.has(p) and spoiled.has(p) { @scene().owner(p) == slot }
  }

  @backlog.add(slot, kept.intersection(spoiled))
  @backlog.move_up(slot, next_turn)
  kept.without(spoiled)
}

// A family has moved, and has taken along the good pixels that it still shows.
internal spec fn Stack.has_moved(
  self,
  head: Slot,
  frame: Rect,
  resizing: Resizing,
  before: Stack,
) -> Bool {
  (now, was) = (@scene().at(head).bounds, before.scene().at(head).bounds)
  (dx, dy) = (now.left - was.left, now.top - was.top)
  @scene().has_moved(head, dx, dy, before.scene()) and every slot: Slot {
    every p: Point {
      source = @scene().source(slot, p, head, dx, dy)
      is_spoiled =
        slot == head and resizing.spoils(before.scene().own_position(head, source), was, frame)
      @is_good(slot, p)
        == (@scene().owner(p) == slot and before.is_good(slot, source) and not is_spoiled)
    }
  }
}

// Returns the pixels that a panel shows now, and that it can't keep if it's resized.
inline fn Stack.spoiled_by_resizing(
  edit self,
  slot: Slot,
  before: Rect,
  after: Rect,
  resizing: Resizing,
) -> Region {
  proved require @is_valid() and @scene().is_open(slot) and @scene().has_frame(slot, before)
  claim @is_valid() and @keeps_panels(old self) and @scene() == (old self).scene()
  claim every p: Point {
    result.has(p)
      == (@scene().owner(p) == slot
        and resizing.spoils(@scene().own_position(slot, p), @scene().at(slot).bounds, after))
  }

  if before.width() == after.width() and before.height() == after.height() { return Region() }
  prove every p: Point {
    if @scene().owner(p) == slot { @scene().at(slot).bounds.has(p) }
  }

  [right_part, bottom_part] = spoiled_parts(before, after, resizing)
  var spoiled = @visible_in(slot, right_part)
  spoiled.add(@visible_in(slot, bottom_part))
  spoiled
}

// Returns the two parts of a picture, in its own positions, that a resize can't keep.
fn spoiled_parts(before: Rect, after: Rect, resizing: Resizing) -> [Rect; 2] {
  claim every p: Point {
    if 0 <= p.x < before.right - before.left
        and 0 <= p.y < before.bottom - before.top
        and (before.width() != after.width() or before.height() != after.height()) {
      (result[0].has(p) or result[1].has(p)) == resizing.spoils(p, before, after)
    }
  }

  var spoiled = [rect.nowhere; 2]
  border = match resizing {
    :redraw_all => max(before.width(), before.height())
    :keep_corner(width) => width
  }

  if before.width() != after.width() {
    spoiled[0] = Rect { ..rect.everywhere, left: min(before.width(), after.width()) - border }
  }

  if before.height() != after.height() {
    spoiled[1] = Rect { ..rect.everywhere, top: min(before.height(), after.height()) - border }
  }

  spoiled
}

// Does what `set_frame` does, as if a resize spoiled nothing.
inline fn Stack.reframe(edit self, slot: Slot, frame: Rect) -> Region {
  spec was = (old self).scene()

  proved require @is_valid() and @scene().is_open(slot) and slot != 0
  claim @is_valid() and @keeps_panels(old self) and @scene().has_frame(slot, frame)
  claim @carries_good(slot, old self) and @is_good_in(result, slot)
  claim {
    (dx, dy) = @scene().distance_moved(slot, was)
    @scene().has_moved(slot, dx, dy, was)
  }

  family = @family(slot)
  before = @snapshot(slot, family)
  corner = @bounds(@nodes[slot].parent)
  @nodes[slot].bounds = frame.shifted(corner.left, corner.top)
  @follow_head(before)
  @settle(before, family, family.start)
}

// Hides a panel or shows it, which empties its family's clips or brings them back.
internal fn Stack.set_hidden(edit self, slot: Slot, is_hidden: Bool) {
  proved require @is_valid() and @scene().is_open(slot) and slot != 0
  claim @is_valid() and @keeps_panels(old self) and @keeps_good(old self)
  claim @scene().has_set_hidden(slot, is_hidden, (old self).scene())

  family = @family(slot)
  before = @snapshot(slot, family)
  @nodes[slot].is_hidden = is_hidden
  @follow_head(before)
  _ = @settle(before, family, family.start)
}

// Brings a family into line with its head, whose bounds or hiding has just been changed.
inline fn Stack.follow_head(edit self, before: Snapshot) {
  spec head = before.head
  spec was = before.stack.scene()
  spec changed = (old self).scene()

  proved require before.is_valid() and @has_changed_only_head(before)
  claim @is_ready_to_settle(before, before.family.start)
  claim @scene().at(head) == Seat { ..changed.at(head), clip: @scene().at(head).clip }
  claim {
    (across, down) = @scene().distance_moved(head, was)
    @scene().has_shifted(head, across, down, was)
  }

  family = before.family
  (dx, dy) = @moved_since(before)
  prove every other: Slot {
    (old self).is_among(other, family.start, family.end) == was.is_within(other, head)
  }

  prove @layers.at(family.start).slot == head and changed.is_open(changed.at(head).parent)
  @cut_clip(family.start)
  @backlog.shift(before.head, dx, dy)
  @shift_layers(family.start + 1, family.end, dx, dy)
  prove @scene().has_shifted(head, dx, dy, was)
  prove every other: Slot {
    @scene().is_within(other, head) == was.is_within(other, head)
  }

  prove every other: Slot {
    every p: Point {
      @backlog.has(other, p) == (old @backlog).has(other, @scene().source(other, p, head, dx, dy))
    }
  }

  proof scene.moving_is_valid(@scene(), head, dx, dy, was)
  proof scene.only_one_family_trades(@scene(), head, family.start, was)
  proof scene.moving_keeps_members(@scene(), head, dx, dy, was)
}

// Does `shift_member` to the layers start..end. A parent comes before its children, so its clip is
// ready when they need it.
inline fn Stack.shift_layers(edit self, start: Int, end: Int, dx: Int, dy: Int) {
  spec was = (old self).scene()

  proved require @is_linked() and 0 <= start <= end <= @layers.count()
  proved require every slot: Slot {
    if @is_among(slot, start, end) {
      was.is_open(was.at(slot).parent) and was.is_behind(was.at(slot).parent, slot)
    }
  }

  claim @is_linked() and @keeps_panels(old self) and @keeps_views(old self)
  claim @has_shifted_layers(start, end, dx, dy, old self)

  for position in start..end {
    invariant @has_shifted_layers(start, position, dx, dy, old self)

    prove (old self).is_among(@layers.at(position).slot, start, end)
    @shift_member(position, dx, dy)
  }
}

// Moves a layer's bounds and its damage, and cuts its clip again.
inline fn Stack.shift_member(edit self, position: Int, dx: Int, dy: Int) {
  spec shifted = (old @layers).at(position).slot

  proved require @is_linked() and 0 <= position < @layers.count()
  proved require @scene().is_open(@scene().at(@layers.at(position).slot).parent)
  claim @is_linked() and @keeps_panels(old self) and @keeps_views(old self)
  claim every slot: Slot {
    every p: Point {
      @backlog.has(slot, p)
        == (old @backlog).has(slot, if slot == shifted { p.shifted(-dx, -dy) } else { p })
    }
  }

  claim every slot: Slot {
    (now, was) = (@scene().at(slot), (old self).scene().at(slot))
    if slot == shifted {
      now == Seat {
        ..was,
        bounds: now.bounds,
        clip: now.cut_by((old self).scene().at(was.parent).clip),
      } and scene.is_shifted(now.bounds, was.bounds, dx, dy)
    } else {
      now == was
    }
  }

  member = @layers.slot(position)
  @nodes[member].bounds = @nodes[member].bounds.shifted(dx, dy)
  @cut_clip(position)
  @backlog.shift(member, dx, dy)
}

// Works out a layer's clip again, from its parent's.
inline fn Stack.cut_clip(edit self, position: Int) {
  spec member = (old @layers).at(position).slot

  proved require @is_linked() and 0 <= position < @layers.count()
  proved require @scene().is_open(@scene().at(member).parent)
  claim @is_linked()
  claim every slot: Slot {
    was = (old self).scene().at(slot)
    @scene().at(slot)
      == if slot == member {
        Seat { ..was, clip: was.cut_by((old self).scene().at(was.parent).clip) }
      } else {
        was
      }
  }

  node = @nodes[@layers.slot(position)]
  clip = node.bounds.intersection(@layers.clip(@positions[node.parent]))
  @layers.set_clip(position, if node.is_hidden { rect.nowhere } else { clip })
}

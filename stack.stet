// The panels in stacking order, and which pixels each one shows and has to redraw. Nothing here
// touches a pixel, and everything is in the screen's positions unless it says otherwise.
//
// A change to a panel only works out which pixels its family (the panel and all that's nested in
// it) has won and lost, and passes those on as damage. The visible regions that it has put in doubt
// are brought up to date when they're next needed, since most change again before that.

part proofs/storage

import ./backlog { Backlog }
import ./changes { Changes }
import ./framebuffer { Color, Length }
import ./layers { Family, Layer, Layers }
import ./rect { Point, Rect }
import ./region { Region }
import ./scene { Scene, Seat, nobody }
import ./upkeep { Upkeep }

// Where all that's known of an open panel is kept, in each of several lists. It's used again once
// that panel is closed. The desktop's is 0.
internal type Slot = i32

// Refers to a panel of the screen that opened it. Once that panel is closed, it refers to nothing.
pub type Panel { internal readonly slot: Slot, generation: u32 }

Panel is Equal

// What becomes of a panel's picture when its size changes.
//
// With `redraw_all`, it all has to be drawn again. With `keep_corner`, it stays fixed to the top
// left corner, and only what's new is drawn, along with a border this wide inside each edge (right
// or bottom) that moved.
pub type Resizing = redraw_all | keep_corner(Length)

// Whether a pixel of a picture, in its own positions, has to be drawn again.
internal spec fn Resizing.spoils(self, p: Point, before: Rect, after: Rect) -> Bool {
  (old_width, old_height) = (before.right - before.left, before.bottom - before.top)
  (width, height) = (after.right - after.left, after.bottom - after.top)
  match self {
    :redraw_all => width != old_width or height != old_height
    :keep_corner(border) => (width != old_width and p.x + border >= min(width, old_width))
      or (height != old_height and p.y + border >= min(height, old_height))
  }
}

data Node {
  // Counts the panels that the slot has had.
  generation: u32,
  is_open: Bool,
  is_hidden: Bool,
  parent: Slot,
  background: Color,
  level: Int,
  lineage: ProofOnly<List<Slot>>,
  // The whole panel, including what's cut off or covered.
  bounds: Rect,
  // Where this panel was the topmost one after `changes_seen` changes, so its children are left
  // out.
  visible: Region,
  changes_seen: Int,
  upkeep: Upkeep = Upkeep(),
}

internal type Stack {
  layers: Layers = Layers(),
  // For each slot, its node and its position in the layers. The positions are kept apart, since
  // many change at once.
  nodes: List<Node> = [],
  positions: List<i32> = [],
  free_slots: List<Slot> = [],
  // The part of each panel that's visible now, and doesn't yet show the right picture.
  backlog: Backlog = Backlog(),
  changes: Changes = Changes(),
  // These hold nothing of use, and only save allocating.
  spares: (Region, Region) = (Region(), Region()),
  // The ends of the levels that have ever been used, where a panel's place needs no search.
  lowest_level: Int = 0,
  highest_level: Int = 0,
}
  claim every node in @nodes { @lowest_level <= node.level <= @highest_level }

internal spec fn Stack.scene(self) -> Scene { scene_of(@layers, @nodes, @positions) }

internal spec fn Stack.is_valid(self) -> Bool {
  @is_arranged() and @is_cached() and is_all_visible(@backlog, @scene())
}

// Whether a pixel belongs to a panel, and has no need to be redrawn.
internal spec fn Stack.is_good(self, slot: Slot, p: Point) -> Bool {
  slot != nobody and @scene().owner(p) == slot and not @backlog.has(slot, p)
}

// Just those pixels are good that were good before, and still belong to the same panel.
internal spec fn Stack.keeps_good(self, before: Stack) -> Bool {
  every slot: Slot {
    every p: Point {
      @is_good(slot, p) == (@scene().owner(p) == slot and before.is_good(slot, p))
    }
  }
}

internal spec fn Stack.is_damaged(self, slot: Int, p: Point) -> Bool { @backlog.has(slot, p) }

internal spec fn Stack.slot_count(self) -> Int { @nodes.size }

// Whether a panel has been opened and then closed.
internal spec fn Stack.had(self, panel: Panel) -> Bool {
  @nodes.get(panel.slot) is some(node) and panel.generation <= node.generation and not @has(panel)
}

internal fn Stack.new(screen: Rect, background: Color) -> Stack {
  proved require screen.left == 0 and screen.top == 0
  claim result.is_valid() and result.scene().at(0).bounds == screen
  claim every slot: Slot { result.scene().is_open(slot) == (slot == 0) }
  claim every p: Point { not result.is_good(0, p) }
  claim result.slot_count() == 1 and result.scene().at(0).level == 0

  var stack = Stack {}
  stack.add_layer(0, 0, screen, screen.intersection(screen), background, 0)
  stack.backlog.add(0, Region.of(screen))
  stack
}

internal fn Stack.has(self, panel: Panel) -> Bool {
  @nodes.get(panel.slot) is some(node) and node.is_open and node.generation == panel.generation
}

// This and the methods below take only slots that are in use.
internal fn Stack.panel(self, slot: Slot) -> Panel {
  Panel { slot, generation: @nodes[slot].generation }
}

internal fn Stack.parent(self, slot: Slot) -> Slot? {
  if slot == 0 { none } else { @nodes[slot].parent }
}

internal fn Stack.bounds(self, slot: Slot) -> Rect { @nodes[slot].bounds }

internal fn Stack.level(self, slot: Slot) -> Int { @nodes[slot].level }

internal fn Stack.is_hidden(self, slot: Slot) -> Bool { @nodes[slot].is_hidden }

// Returns a panel's children, from back to front.
internal fn Stack.children(self, parent: Slot) -> List<Panel> {
  proved require @is_arranged() and @scene().is_open(parent)
  claim @are_children(result, parent, @layers.count())

  family = @family(parent)
  var children = List<Panel>(), next = family.start + 1
  while next < family.end {
    invariant @scene().is_gap(next, parent) and @are_children(children, parent, next)
    decreases family.end - next

    child = @layers.slot(next)
    children.push(@panel(child))
    next = @family(child).end
    proof scene.end_is_gap(@scene(), next, child, parent)
  }

  children
}

// Whether these are the children whose positions are less than `end`, from back to front.
internal spec fn Stack.are_children(self, panels: [Panel], parent: Slot, end: Int) -> Bool {
  (every panel: Panel {
    panels.has(panel)
      == (@has(panel)
        and @scene().is_child(panel.slot, parent)
        and @scene().at(panel.slot).position < end)
  })
    and every j in 0..panels.size {
      every i in 0..j { @scene().is_behind(panels[i].slot, panels[j].slot) }
    }
}

// Returns the topmost panel at a position, or none if that's off the screen.
internal fn Stack.panel_at(self, x: Int, y: Int) -> Panel? {
  proved require @is_valid()
  claim if result is some(panel) {
    @has(panel) and panel.slot == @scene().owner(Point { x, y })
  } else {
    @scene().owner(Point { x, y }) == nobody
  }

  // Every clip's edges fit in 32 bits.
  (low, high) = (Int(i32.min_value()), Int(i32.max_value()))
  if not (low <= x < high and low <= y < high) { return none }
  @panel(@layers.slot(try @layers.last_overlapping(@layers.size(), Rect(x, y, 1, 1))))
}

// Opens a panel at the front of its level. The frame is in the parent's positions.
internal fn Stack.open(
  edit self,
  parent: Slot,
  frame: Rect,
  background: Color,
  level: Int = 0,
) -> Slot {
  proved require @is_valid() and @scene().is_open(parent)
  claim @is_valid() and @scene().has_opened(result, parent, frame, level, (old self).scene())
  claim @has_added(result, old self) and @keeps_good(old self)

  corner = @bounds(parent)
  bounds = frame.shifted(corner.left, corner.top)
  clip = bounds.intersection(@layers.clip(@positions[parent]))
  position = @level_end(parent, level)
  proof scene.level_end_divides(@scene(), position, parent, level)
  slot = @add_layer(position, parent, bounds, clip, background, level)
  proof scene.opening_is_valid(@scene(), slot, parent, frame, level, position, (old self).scene())
  proof scene.only_one_family_trades(@scene(), slot, 0, (old self).scene())
  proof views_stay_cached(self, slot, old self)
  shown = @shown_by(Family { start: position, end: position + 1 })
  if @backlog.size > 0 { @cover_damage(position, shown) }
  @backlog.add(slot, shown)
  slot
}

fn Stack.add_layer(
  edit self,
  position: Int,
  parent: Slot,
  bounds: Rect,
  clip: Rect,
  background: Color,
  level: Int,
) -> ignorable Slot {
  proved require @is_linked()
  proved require position == 0 or @scene().is_open(parent)
  claim @is_linked()
  claim @has_added(result, old self) and not (old self).scene().is_open(result)
  claim @keeps_views(old self) and @nodes[result].changes_seen == old @changes.count
  claim every other: Slot {
    every p: Point { @backlog.has(other, p) == (old @backlog).has(other, p) }
  }

  claim @changes.have_noted(clip, clip, old @changes)
  claim @scene().at(result) == Seat {
    is_open: true,
    parent,
    lineage: (old self).scene().at(parent).lineage + [result],
    depth: if position == 0 { 0 } else { (old self).scene().at(parent).depth + 1 },
    level,
    is_hidden: false,
    position: @positions[result],
    bounds,
    clip,
  } and @positions[result] == position

  claim every other: Slot {
    before = (old self).scene()
    if other != result {
      @scene().keeps(other, before)
        and (not before.is_open(other)
          or @scene().at(other).position
            == before.at(other).position
              + if before.at(other).position >= position { 1 } else { 0 })
    }
  }

  spec ancestors = @scene().at(parent).lineage
  @note_level(level)
  slot = @free_slots.pop() else i32(@nodes.size)
  var node = Node {
    generation: 0,
    is_open: true,
    is_hidden: false,
    parent,
    lineage: proof_only(ancestors + [slot]),
    background,
    level,
    bounds,
    visible: Region(),
    changes_seen: @changes.count,
  }

  if slot < @nodes.size {
    node.generation = @nodes[slot].generation + 1
    @nodes[slot] = node
  } else {
    @nodes.push(node)
    @positions.push(0)
    @backlog.add_slot()
  }

  depth = if position == 0 { 0 } else { @layers.depth(@positions[parent]) + 1 }
  @layers.insert(position, slot, depth, clip)
  @renumber(position, @layers.size())
  prove every at in 0..(old @layers).count() {
    moved = if at < position { at } else { at + 1 }
    @layers.at(moved) == (old @layers).at(at) and @positions[(old @layers).at(at).slot] == moved
  }

  prove @positions[slot] == position
  @changes.add(clip)
  slot
}

inline fn Stack.note_level(edit self, level: Int) {
  @lowest_level = min(@lowest_level, level)
  @highest_level = max(@highest_level, level)
}

// Closes a panel with its family, and returns them all.
internal fn Stack.close(edit self, slot: Slot) -> List<Slot> {
  proved require @is_valid() and @scene().is_open(slot) and slot != 0
  claim @is_valid() and @scene().has_closed(slot, (old self).scene())
  claim @keeps_generations(old self) and @keeps_good(old self)
  claim every closed in result { (old self).scene().is_within(closed, slot) }

  family = @family(slot)
  shown = @shown_by(family)
  @changes.add(@layers.clip(family.start))
  closed = @remove_layers(family)
  proof scene.closing_is_valid(@scene(), slot, (old self).scene())
  proof scene.only_one_family_trades(@scene(), slot, family.start, (old self).scene())
  proof views_stay_cached(self, slot, old self)
  @give_away(family.start, shown)
  closed
}

inline fn Stack.remove_layers(edit self, family: Family) -> List<Slot> {
  proved require @is_arranged() and 0 <= family.start <= family.end <= @layers.count()
  claim @is_linked()
  claim @keeps_generations(old self) and @keeps_views(old self)
  claim every closed in result { (old self).is_among(closed, family.start, family.end) }
  claim every slot: Slot {
    every p: Point {
      @backlog.has(slot, p)
        == ((old @backlog).has(slot, p) and not (old self).is_among(slot, family.start, family.end))
    }
  }

  claim every slot: Slot {
    before = (old self).scene()
    position = before.at(slot).position
    if not before.is_open(slot) or family.start <= position < family.end {
      @scene().at(slot) == scene.vacant()
    } else {
      @scene().keeps(slot, before)
        and @scene().at(slot).position
          == if position < family.start { position } else { position - (family.end - family.start) }
    }
  }

  spec before = @scene()
  closed = copy @layers.slots(family.start, family.end)
  prove every at in 0..closed.size { closed[at] == @layers.at(family.start + at).slot }
  for at, each in closed {
    invariant every slot: Slot {
      every p: Point {
        @backlog.has(slot, p)
          == ((old @backlog).has(slot, p)
            and not (old self).is_among(slot, family.start, family.start + at))
      }
    }

    invariant @keeps_generations(old self) and are_free(@free_slots, @nodes)
    invariant every slot: Slot {
      if 0 <= slot < @nodes.size {
        if before.is_open(slot) and family.start <= before.at(slot).position < family.start + at {
          not @nodes[slot].is_open
        } else {
          @nodes[slot] == (old @nodes)[slot]
        }
      }
    }

    edit node = @nodes[each]
    node.is_open = false
    node.visible = Region()
    @backlog.forget(each)

    // A slot whose generations have run out is retired, so that no old Panel comes back to life.
    if node.generation < u32.max_value() { @free_slots.push(each) }
  }

  @layers.remove(family)
  @renumber(family.start, @layers.size())
  prove every at in 0..(old @layers).count() {
    moved = if at < family.start { at } else { at - (family.end - family.start) }
    family.start <= at < family.end
      or (@layers.at(moved) == (old @layers).at(at)
        and @positions[(old @layers).at(at).slot] == moved)
  }

  closed
}

// Returns the panel's frame, in its parent's positions.
internal fn Stack.frame(self, slot: Slot) -> Rect {
  proved require @is_arranged() and @scene().is_open(slot)
  claim @scene().has_frame(slot, result)

  corner = @bounds(@parent(slot) else return @bounds(slot))
  @bounds(slot).shifted(-corner.left, -corner.top)
}

// Moves a panel with its family, and resizes it. Returns the pixels that are still good once
// they've been copied from where they were, which the caller has to do.
internal fn Stack.set_frame(edit self, slot: Slot, frame: Rect, resizing: Resizing) -> Region {
  proved require @is_valid() and @scene().is_open(slot) and slot != 0
  claim @is_valid() and @keeps_panels(old self) and @scene().has_frame(slot, frame)
  claim @has_moved(slot, frame, resizing, old self)
  claim every p: Point {
    result.has(p)
      == (@scene().is_within(@scene().owner(p), slot) and @is_good(@scene().owner(p), p))
  }

  before = @frame(slot)
  (dx, dy) = (frame.left - before.left, frame.top - before.top)
  had_turn = @backlog.has_turn(slot)
  if before.width() != frame.width() or before.height() != frame.height() {
    [right_part, bottom_part] = spoiled_by_resizing(before, frame, resizing)
    @invalidate(slot, right_part)
    @invalidate(slot, bottom_part)
  }

  spec unmoved = self
  prove every other: Slot {
    every p: Point {
      unmoved.is_good(other, p)
        == ((old self).is_good(other, p)
          and not (other == slot
            and resizing.spoils(
              unmoved.scene().own_position(slot, p),
              (old @nodes)[slot].bounds,
              frame,
            )))
    }
  }

  family = @family(slot)
  shown_before = @shown_by(family)
  @changes.add(@layers.clip(family.start))
  @shift_family(slot, family, frame, @is_hidden(slot), dx, dy)
  @changes.add(@layers.clip(family.start))
  proof scene.only_one_family_trades(@scene(), slot, family.start, unmoved.scene())
  proof views_stay_cached(self, slot, unmoved)
  proof scene.moving_keeps_members(@scene(), slot, dx, dy, unmoved.scene())
  kept = @settle(family, family.start, shown_before, dx, dy, proof_only(unmoved.scene()))

  // What a resize spoiled may all have gone out of sight in the same step.
  if not had_turn { @backlog.withdraw(slot) }
  kept
}

// A family has moved, and has taken along the good pixels that it still shows.
internal spec fn Stack.has_moved(
  self,
  head: Slot,
  frame: Rect,
  resizing: Resizing,
  before: Stack,
) -> Bool {
  (now, was) = (@scene().at(head).bounds, before.scene().at(head).bounds)
  (dx, dy) = (now.left - was.left, now.top - was.top)
  @scene().has_moved(head, dx, dy, before.scene()) and every slot: Slot {
    every p: Point {
      source = @scene().source(slot, p, head, dx, dy)
      is_spoiled =
        slot == head and resizing.spoils(before.scene().own_position(head, source), was, frame)
      @is_good(slot, p)
        == (@scene().owner(p) == slot and before.is_good(slot, source) and not is_spoiled)
    }
  }
}

// Hides a panel or shows it. That's a move by no distance, which empties its family's clips or
// brings them back.
internal fn Stack.set_hidden(edit self, slot: Slot, is_hidden: Bool) {
  proved require @is_valid() and @scene().is_open(slot) and slot != 0
  claim @is_valid() and @keeps_panels(old self) and @keeps_good(old self)
  claim @scene().has_set_hidden(slot, is_hidden, (old self).scene())

  family = @family(slot)
  shown_before = @shown_by(family)
  @changes.add(@layers.clip(family.start))
  @shift_family(slot, family, @bounds(slot), is_hidden, 0, 0)
  @changes.add(@layers.clip(family.start))
  proof scene.only_one_family_trades(@scene(), slot, family.start, (old self).scene())
  proof views_stay_cached(self, slot, old self)
  proof scene.moving_keeps_members(@scene(), slot, 0, 0, (old self).scene())
  _ = @settle(family, family.start, shown_before, 0, 0, proof_only((old self).scene()))
}

// Gives a panel the size of `frame`, hides or shows it, and moves its family's bounds, clips and
// damage.
inline fn Stack.shift_family(
  edit self,
  slot: Slot,
  family: Family,
  frame: Rect,
  is_hidden: Bool,
  dx: Int,
  dy: Int,
) {
  proved require @is_arranged() and slot != 0 and @is_family(family, slot)
  claim @is_arranged()
    and @keeps_panels(old self)
    and @scene().has_shifted(slot, dx, dy, (old self).scene())
    and @scene().at(slot).is_hidden == is_hidden
  claim @keeps_views(old self)
  claim every other: Slot {
    every p: Point {
      @backlog.has(other, p) == (old @backlog).has(other, @scene().source(other, p, slot, dx, dy))
    }
  }

  claim @nodes[slot].bounds.right - @nodes[slot].bounds.left == frame.right - frame.left
  claim @nodes[slot].bounds.bottom - @nodes[slot].bounds.top == frame.bottom - frame.top

  spec before = @scene()
  @nodes[slot].is_hidden = is_hidden
  edit bounds = @nodes[slot].bounds
  bounds = Rect(bounds.left, bounds.top, frame.width(), frame.height())
  spec resized = @scene()
  prove every other: Slot {
    resized.at(other)
      == if other == slot {
        Seat { ..before.at(slot), is_hidden, bounds: @nodes[slot].bounds }
      } else {
        before.at(other)
      }
  }

  // A parent comes before its children, so its clip is ready when they need it.
  for position in family.start..family.end {
    invariant @is_linked() and @keeps_panels(old self) and @keeps_views(old self)
    invariant every other: Slot {
      every p: Point {
        @backlog.has(other, p) == (old @backlog).has(
          other,
          if (old self).is_among(other, family.start, position) { p.shifted(-dx, -dy) } else { p },
        )
      }
    }

    invariant every other: Slot {
      (now, was) = (@scene().at(other), resized.at(other))
      if was.is_open and family.start <= was.position < position {
        now == Seat { ..was, bounds: now.bounds, clip: now.clip }
          and scene.is_shifted(now.bounds, was.bounds, dx, dy)
          and @scene().is_cut_by_parent(other)
      } else {
        now == was
      }
    }

    prove every other: Slot {
      if before.is_within(other, slot) {
        before.is_open(before.at(other).parent) and before.is_behind(before.at(other).parent, other)
      }
    }

    prove before.is_within(@layers.at(position).slot, slot)
    @shift_member(position, dx, dy)
  }

  proof scene.moving_is_valid(@scene(), slot, dx, dy, before)
}

inline fn Stack.shift_member(edit self, position: Int, dx: Int, dy: Int) {
  spec shifted = (old @layers).at(position).slot

  proved require @is_linked() and 0 <= position < @layers.count()
  proved require @scene().is_open(@scene().at(@layers.at(position).slot).parent)
  claim @is_linked() and @keeps_panels(old self) and @keeps_views(old self)
  claim every slot: Slot {
    every p: Point {
      @backlog.has(slot, p)
        == (old @backlog).has(slot, if slot == shifted { p.shifted(-dx, -dy) } else { p })
    }
  }

  claim every slot: Slot {
    (now, was) = (@scene().at(slot), (old self).scene().at(slot))
    if slot == shifted {
      now == Seat {
        ..was,
        bounds: now.bounds,
        clip: now.cut_by((old self).scene().at(was.parent).clip),
      } and scene.is_shifted(now.bounds, was.bounds, dx, dy)
    } else {
      now == was
    }
  }

  member = @layers.slot(position)
  edit node = @nodes[member]
  node.bounds = node.bounds.shifted(dx, dy)
  clip = node.bounds.intersection(@layers.clip(@positions[node.parent]))
  @layers.set_clip(position, if node.is_hidden { rect.nowhere } else { clip })
  @backlog.shift(member, dx, dy)
}

// Puts a panel's family in front of that of a sibling of the same level.
internal fn Stack.place_after(edit self, slot: Slot, behind: Slot) {
  proved require @is_valid() and @scene().is_open(slot) and slot != 0 and @scene().is_open(behind)
  proved require @scene().is_child(behind, @scene().at(slot).parent)
  proved require @scene().at(behind).level == @scene().at(slot).level
  claim @is_valid()
    and @keeps_panels(old self)
    and @scene().has_put_after(slot, behind, (old self).scene())
  claim @keeps_good(old self)

  end = @family(behind).end
  proof scene.end_is_gap(@scene(), end, behind, @scene().at(slot).parent)
  @restack(slot, end, @level(slot))
}

// Gives a panel a level, and puts its family at the front of that.
internal fn Stack.place_last(edit self, slot: Slot, parent: Slot, level: Int) {
  proved require @is_valid() and @scene().is_child(slot, parent)
  claim @is_valid() and @keeps_panels(old self) and @keeps_good(old self)
  claim @scene().has_put_last(slot, level, (old self).scene())

  gap = @level_end(parent, level)
  proof scene.level_end_divides(@scene(), gap, parent, level)
  @restack(slot, gap, level)
}

// Puts a panel's family at the back of its level.
internal fn Stack.place_first(edit self, slot: Slot, parent: Slot) {
  proved require @is_valid() and @scene().is_child(slot, parent)
  claim @is_valid() and @keeps_panels(old self) and @keeps_good(old self)
  claim @scene().has_put_first(slot, (old self).scene())

  level = @level(slot)
  gap = if level > @lowest_level { @level_end(parent, level - 1) } else { @positions[parent] + 1 }
  proof scene.level_end_divides(@scene(), gap, parent, level - 1)
  @restack(slot, gap, level)
}

// Has the families of two siblings of the same level trade places.
internal fn Stack.swap(edit self, a: Slot, b: Slot) {
  proved require @is_valid() and a != b and @scene().is_child(a, @scene().at(b).parent)
  proved require @scene().is_child(b, @scene().at(a).parent)
  proved require @scene().at(a).level == @scene().at(b).level
  claim @is_valid() and @keeps_panels(old self) and @keeps_good(old self)
  claim @scene().has_swapped(a, b, (old self).scene())

  (back, front) = if @positions[a] < @positions[b] { (a, b) } else { (b, a) }
  (start, end) = (@positions[back], @family(front).end)
  spec was = @scene()
  proof scene.end_is_gap(was, end, front, was.at(back).parent)

  // The back one goes first, and keeps all that it wins. So no pixel changes hands twice, and none
  // is damaged for nothing.
  @restack(back, end, @level(back))
  spec halfway = @scene()
  proof scene.swapping_leaves_gap(halfway, back, front, end, was)
  @restack(front, start, @level(front))
  proof scene.two_restacks_swap(@scene(), halfway, back, front, end, was)
  proof scene.swapping_trades_once(@scene(), halfway, back, front, end, was)
}

// Moves a panel's family to just before the layer that's now at `gap`, and gives the panel a level
// that belongs there.
fn Stack.restack(edit self, slot: Slot, gap: Int, level: Int) {
  proved require @is_valid()
    and @scene().is_open(slot)
    and slot != 0
    and @scene().is_gap(gap, @scene().at(slot).parent)
    and gap <= @layers.count()
  proved require @scene().suits_level(gap, @scene().at(slot).parent, level)
  claim @is_valid()
    and @keeps_panels(old self)
    and @scene().has_restacked(slot, gap, level, (old self).scene())
  claim @keeps_good(old self)
  claim @scene().keeps_positions(min(gap, (old self).scene().at(slot).position), (old self).scene())

  family = @family(slot)
  if family.start <= gap <= family.end and level == @level(slot) { return }
  shown_before = @shown_by(family)
  @changes.add(@layers.clip(family.start))
  if gap <= family.start {
    @exchange(gap, family.start, family.end)
  } else {
    @exchange(family.start, family.end, gap)
  }

  @note_level(level)
  @nodes[slot].level = level
  proof scene.restacking_is_valid(@scene(), slot, gap, level, (old self).scene())
  proof scene.only_one_family_trades(@scene(), slot, max(gap, family.end), (old self).scene())
  proof views_stay_cached(self, slot, old self)
  proof scene.restacking_keeps_members(@scene(), slot, (old self).scene())
  _ = @settle(
    @family(slot),
    max(gap, family.end),
    shown_before,
    0,
    0,
    proof_only((old self).scene()),
  )
}

// Swaps the layers start..middle with the layers middle..end.
inline fn Stack.exchange(edit self, start: Int, middle: Int, end: Int) {
  proved require @is_arranged()
  claim @is_linked()
  claim every slot: Slot {
    before = (old self).scene()
    @scene().keeps(slot, before)
      and (not before.is_open(slot)
        or @scene().at(slot).position
          == layers.exchanged(before.at(slot).position, start, middle, end))
  }

  @layers.exchange(start, middle, end)
  @renumber(start, end)
  prove every position in 0..@layers.count() {
    @layers.at(layers.exchanged(position, start, middle, end)) == (old @layers).at(position)
  }
}

// Returns the two parts of a picture, in its own positions, that a resize can't keep.
fn spoiled_by_resizing(before: Rect, after: Rect, resizing: Resizing) -> [Rect; 2] {
  claim every p: Point {
    if 0 <= p.x < before.right - before.left
        and 0 <= p.y < before.bottom - before.top
        and (before.width() != after.width() or before.height() != after.height()) {
      (result[0].has(p) or result[1].has(p)) == resizing.spoils(p, before, after)
    }
  }

  var spoiled = [rect.nowhere; 2]
  border = match resizing {
    :redraw_all => max(before.width(), before.height())
    :keep_corner(width) => width
  }

  if before.width() != after.width() {
    spoiled[0] = Rect { ..rect.everywhere, left: min(before.width(), after.width()) - border }
  }

  if before.height() != after.height() {
    spoiled[1] = Rect { ..rect.everywhere, top: min(before.height(), after.height()) - border }
  }

  spoiled
}

// The area is in the panel's own positions.
internal fn Stack.invalidate(edit self, slot: Slot, area: Rect) {
  proved require @is_valid() and @scene().is_open(slot)
  claim @is_valid() and @keeps_panels(old self) and @scene() == (old self).scene()
  claim every other: Slot {
    every p: Point {
      @is_good(other, p)
        == ((old self).is_good(other, p)
          and not (other == slot and area.has(@scene().own_position(slot, p))))
    }
  }

  changed = @visible_in(slot, area)
  @backlog.add(slot, changed)
}

// Moves the picture inside an area of a panel, which is in the panel's own positions. Returns the
// pixels that the caller has to copy, as `set_frame` does.
internal fn Stack.scroll(edit self, slot: Slot, area: Rect, dx: Int, dy: Int) -> Region {
  proved require @is_valid() and @scene().is_open(slot)
  claim @is_valid() and @keeps_panels(old self) and @scene() == (old self).scene()
  claim every other: Slot {
    every p: Point {
      if other == slot and area.has(@scene().own_position(slot, p)) {
        source = p.shifted(-dx, -dy)
        @is_good(other, p)
          == (@scene().owner(p) == slot
            and area.has(@scene().own_position(slot, source))
            and (old self).is_good(slot, source))
      } else {
        @is_good(other, p) == (old self).is_good(other, p)
      }
    }
  }

  claim every p: Point {
    result.has(p)
      == ((dx != 0 or dy != 0) and area.has(@scene().own_position(slot, p)) and @is_good(slot, p))
  }

  if dx == 0 and dy == 0 { return Region() }
  view = @visible_in(slot, area)
  if view.is_empty() { return view }
  var good = copy view
  @backlog.cut_from(slot, edit good)
  @backlog.remove(slot, view)
  good.shift(dx, dy)
  @backlog.add(slot, view.without(good))
  view.intersection(good)
}

// How many panels have a turn in the next repaint.
internal fn Stack.turns(self) -> Size { @backlog.size }

internal spec fn Stack.turn_of(self, slot: Int) -> Int { @backlog.turn_of(slot) }

// Nothing has changed but the damage, and each panel has the turn that it had.
internal spec fn Stack.keeps_turns(self, before: Stack) -> Bool {
  identical(self, Stack { ..before, backlog: @backlog })
    and @backlog.size == before.backlog.size
    and every slot: Int { @backlog.turn_of(slot) == before.backlog.turn_of(slot) }
}

// One panel has had its turn. Its damage has been dropped if it's done, and no other has changed.
internal spec fn Stack.has_repaired_one(self, slot: Slot, is_done: Bool, before: Stack) -> Bool {
  @keeps_turns(before) and every other: Int {
    every p: Point {
      @backlog.has(other, p) == (before.backlog.has(other, p) and not (is_done and other == slot))
    }
  }
}

// Returns the panel whose turn it is, if it still has any damage.
internal inline fn Stack.waiting(self, turn: Int) -> Slot? {
  proved require 0 <= turn < @turns()

  @backlog.waiting(turn)
}

// Calls `redraw` with a panel's bounds, background and damage. The damage is in the panel's own
// positions. If that fails, the panel keeps its damage.
internal inline fn Stack.repair<E>(edit self, slot: Slot, redraw: fn(Rect, Color, Region) fails E)
    fails E {
  (bounds, background) = (@nodes[slot].bounds, @nodes[slot].background)
  @backlog.work_off(slot, bounds.left, bounds.top, damage => redraw(bounds, background, damage))
}

internal inline fn Stack.end_turns(edit self) {
  proved require every slot: Int {
    every p: Point { not @backlog.has(slot, p) }
  }

  @backlog.end_turns()
}

// Turns an area in the panel's own positions into the screen's. It's cut to the panel first, so it
// can't overflow however large it is.
fn Node.on_screen(self, area: Rect) -> Rect {
  area.intersection(Rect(0, 0, @bounds.width(), @bounds.height()))
    .shifted(@bounds.left, @bounds.top)
}

fn Stack.family(self, slot: Slot) -> Family {
  proved require @is_arranged() and @scene().is_open(slot)
  claim @is_family(result, slot)

  proof layers_nest(@layers, @scene())
  prove every other: Slot {
    if @scene().is_open(other) {
      @layers.is_in_family(@scene().at(other).position, @positions[slot])
        == @scene().is_within(other, slot)
    }
  } by {
    depths_show_families(@layers, @scene(), other, slot)
  }

  @layers.family(@positions[slot])
}

// Returns the position that's just past a panel's children of up to a level, and their families.
inline fn Stack.level_end(self, parent: Slot, level: Int) -> Int {
  proved require @is_arranged() and @scene().is_open(parent)
  claim @scene().is_level_end(result, parent, level) and result <= @layers.count()

  family = @family(parent)
  proof scene.end_is_gap(@scene(), family.end, parent, parent)
  if level >= @highest_level { return family.end }

  // The children are in order of level, so this is a binary search, by whole families.
  var low = family.start + 1, high = family.end
  while low < high {
    invariant family.start < low and high <= family.end and @scene().is_gap(high, parent)
    invariant every child: Slot {
      if @scene().is_child(child, parent) {
        seat = @scene().at(child)
        if seat.level <= level { seat.position < high } else { seat.position >= low }
      }
    }

    decreases high - low

    child = @branch(parent, @layers.slot((low + high) / 2))
    if @level(child) <= level { low = @family(child).end } else { high = @positions[child] }
  }

  high
}

// Returns the child of `parent` whose family a panel is in.
fn Stack.branch(self, parent: Slot, member: Slot) -> Slot {
  proved require @is_arranged() and @scene().is_within(member, parent) and member != parent
  claim @scene().is_child(result, parent) and @scene().is_within(member, result)

  var slot = member
  while @nodes[slot].parent != parent {
    invariant @scene().is_within(member, slot)
      and @scene().is_within(slot, parent)
      and slot != parent
    decreases @scene().at(slot).depth

    slot = @nodes[slot].parent
  }

  slot
}

fn Stack.renumber(edit self, start: Int, end: Int) {
  claim @positions.size == old @positions.size
  claim has_numbered(start, end, @layers, @positions, old @positions)

  for at, slot in @layers.slots(start, end) { @positions[slot] = i32(start + at) }
}

// Returns the pixels that belong to a family.
fn Stack.shown_by(self, family: Family) -> Region {
  spec head = @layers.at(family.start).slot

  proved require @is_arranged() and @is_family(family, head)
  claim every p: Point { result.has(p) == @scene().is_within(@scene().owner(p), head) }

  proof layers_nest(@layers, @scene())
  proof layers_hide(@layers, @scene(), family.end)
  @layers.uncovered(@layers.clip(family.start), family.end).0
}

// Returns the pixels where a panel is the topmost one.
internal fn Stack.visible(self, slot: Slot) -> Region {
  proved require @is_valid() and @scene().is_open(slot)
  claim every p: Point { result.has(p) == (@scene().owner(p) == slot) }

  (node, position) = (@nodes[slot], @positions[slot])
  doubtful = @changes.since(node.changes_seen, @layers.clip(position))
  proof only_changes_are_doubtful(self, slot, doubtful)
  var visible = copy node.visible
  refresh(edit visible, @layers, position, doubtful, proof_only(@scene()))
  visible
}

// Returns the visible part of an area, which is in the panel's own positions.
fn Stack.visible_in(edit self, slot: Slot, own_area: Rect) -> Region {
  proved require @is_valid() and @scene().is_open(slot)
  claim @is_valid() and @keeps_panels(old self) and @scene() == (old self).scene()
  claim every p: Point {
    result.has(p) == (@scene().owner(p) == slot and own_area.has(@scene().own_position(slot, p)))
  }

  spec now = @scene()
  (node, position) = (@nodes[slot], @positions[slot])
  clip = @layers.clip(position)
  area = node.on_screen(own_area).intersection(clip)
  prove every p: Point {
    area.has(p) == (clip.has(p) and own_area.has(now.own_position(slot, p)))
  }

  if area.is_empty() { return Region() }
  doubtful = @changes.since(node.changes_seen, clip)
  proof only_changes_are_doubtful(self, slot, doubtful)

  // Other panels can cut a region into a great many pieces. So it's only worked out for the sake of
  // a few if its upkeep allows, and never if the panel has children.
  var upkeep = copy node.upkeep, is_known = true
  if area.covers(doubtful) {
    @update_visible(slot, doubtful)
  } else if not @layers.has_children(position) and upkeep.allows(doubtful, clip) {
    work = @update_visible(slot, doubtful)
    upkeep.borrow(doubtful, work, @nodes[slot].visible.rects.size)
  } else {
    is_known = not area.overlaps(doubtful)
  }

  (view, work) = if is_known {
    (@nodes[slot].visible.within(area), 0)
  } else {
    shown_in(area, @layers, position, proof_only(now))
  }

  upkeep.repay(area, work)
  @set_upkeep(slot, upkeep)
  view
}

inline fn Stack.set_upkeep(edit self, slot: Slot, upkeep: Upkeep) {
  proved require @is_valid() and @scene().is_open(slot)
  claim @is_valid() and @keeps_panels(old self) and @scene() == (old self).scene()

  @nodes[slot].upkeep = upkeep
  proof only_views_changed(@layers, @nodes, old @nodes, @positions)
}

// Returns how many layers that had to cut out, as `refresh` and `shown_in` do.
inline fn Stack.update_visible(edit self, slot: Slot, doubtful: Rect) -> ignorable Int {
  proved require @is_arranged() and @is_cached() and @scene().is_open(slot)
  proved require is_right_outside(doubtful, @nodes[slot].visible, slot, @scene())
  claim @is_arranged()
    and @is_cached()
    and @keeps_panels(old self)
    and @scene() == (old self).scene()
  claim every p: Point { @nodes[slot].visible.has(p) == (@scene().owner(p) == slot) }

  spec now = @scene()
  edit node = @nodes[slot]
  work = refresh(edit node.visible, @layers, @positions[slot], doubtful, proof_only(now))
  node.changes_seen = @changes.count
  proof only_views_changed(@layers, @nodes, old @nodes, @positions)
  prove @nodes[slot].is_cached(slot, @changes, now)
  work
}

// Works out the doubtful part of a layer's visible region again. If the layer's clip has changed,
// all of the new one is doubtful.
fn refresh(
  edit visible: Region,
  order: Layers,
  position: Int,
  doubtful: Rect,
  now: ProofOnly<Scene>,
) -> ignorable Int {
  spec slot = order.at(position).slot

  proved require are_linked(order, now) and now.is_valid() and 0 <= position < order.count()
  proved require is_right_outside(doubtful, visible, slot, now)
  claim every p: Point { visible.has(p) == (now.owner(p) == slot) }

  is_whole = doubtful == order.clip(position)
  if doubtful.is_empty() and not is_whole { return 0 }
  (shown, work) = shown_in(doubtful, order, position, now)
  if is_whole {
    visible = shown
  } else {
    visible.remove_rect(doubtful)
    visible.add(shown)
  }

  work
}

// Returns the pixels of an area that belong to a layer. The area is inside that layer's clip.
inline fn shown_in(
  area: Rect,
  order: Layers,
  position: Int,
  now: ProofOnly<Scene>,
) -> (Region, Int) {
  proved require are_linked(order, now) and now.is_valid() and 0 <= position < order.count()
  proved require area == order.at(position).clip
    or (not area.is_empty() and order.at(position).clip.covers(area))
  claim every p: Point {
    result.0.has(p) == (area.has(p) and now.owner(p) == order.at(position).slot)
  }

  proof layers_nest(order, now)
  order.uncovered(area, position + 1)
}

// Works out the damage after a family's layers have changed, and its pictures and their damage have
// moved by dx and dy. What it has lost goes to the layers before `heirs_end`. Returns where its
// good pixels now belong.
//
// A pixel of the family's picture that shows both before and after belongs to the same member, so
// members that are still showing what they did needn't be looked at.
fn Stack.settle(
  edit self,
  family: Family,
  heirs_end: Int,
  take shown_before: Region,
  dx: Int,
  dy: Int,
  before: ProofOnly<Scene>,
) -> Region {
  spec head = (old @layers).at(family.start).slot
  spec now = (old self).scene()

  proved require @is_arranged() and @is_family(family, head)
  proved require now.has_traded(head, heirs_end, before) and now.keeps_members(head, dx, dy, before)
  proved require heirs_end <= @layers.count()
  proved require every p: Point {
    shown_before.has(p) == before.is_within(before.owner(p), head)
  }

  proved require every slot: Slot {
    every p: Point {
      if @backlog.has(slot, p) { before.owner(now.source(slot, p, head, dx, dy)) == slot }
    }
  }

  claim every slot: Slot {
    every p: Point {
      @backlog.has(slot, p)
        == (slot != nobody
          and now.owner(p) == slot
          and (before.owner(now.source(slot, p, head, dx, dy)) != slot
            or (old @backlog).has(slot, p)))
    }
  }

  claim every p: Point {
    result.has(p) == (now.is_within(now.owner(p), head) and not @backlog.has(now.owner(p), p))
  }

  shown = @shown_by(family)
  had_damage = @backlog.size > 0
  if had_damage { @cover_damage(family.start, shown.without(shown_before)) }
  @give_away(heirs_end, shown_before.without(shown))
  prove every slot: Slot {
    every p: Point {
      @backlog.has(slot, p)
        == if now.is_within(slot, head) {
          (old @backlog).has(slot, p)
        } else {
          slot != nobody
            and now.owner(p) == slot
            and (before.owner(p) != slot or (old @backlog).has(slot, p))
        }
    }
  }

  var moved = take shown_before
  moved.shift(dx, dy)
  var kept = shown.intersection(moved)
  proof scene.family_is_inside(now, head)
  if had_damage {
    damaged = @trim_damage(family, Region.of(@layers.clip(family.start)))
    prove every slot: Slot {
      every p: Point {
        if now.is_within(slot, head) and @backlog.has(slot, p) {
          now.frontmost(family.end, p) == slot
        }
      }
    }

    @cover_damage(family.end, damaged.without(shown))
    kept.remove(damaged)
  }

  prove every slot: Slot {
    every p: Point {
      if now.is_within(slot, head) {
        @backlog.has(slot, p) == ((old @backlog).has(slot, p) and shown.has(p))
      }
    }
  }

  prove every p: Point {
    if shown.has(p) and moved.has(p) { now.owner(p) == before.owner(p.shifted(-dx, -dy)) }
  }

  prove every p: Point {
    if shown.has(p) { now.frontmost(family.end, p) == now.owner(p) }
  }

  prove every slot: Slot {
    every p: Point {
      if now.is_within(slot, head) and @backlog.has(slot, p) {
        moved.has(p) and now.owner(p) == slot
      }
    }
  }

  @give_away(family.end, shown.without(moved))
  kept
}

// Drops the part of a family's damage that's outside an area, and returns the rest.
inline fn Stack.trim_damage(edit self, family: Family, area: Region) -> Region {
  proved require @is_linked() and 0 <= family.start <= family.end <= @layers.count()
  claim @has_trimmed(family.start, family.end, area, result.rects, old @backlog)

  var damaged = List<Rect>()
  for position in family.start..family.end {
    invariant @has_trimmed(family.start, position, area, damaged, old @backlog)

    @backlog.keep_within(@layers.slot(position), area)
    @backlog.gather(@layers.slot(position), edit damaged)
  }

  Region.of_all(damaged)
}

// Takes an area that has just been covered out of the damage of the layers before `end`.
fn Stack.cover_damage(edit self, end: Int, take area: Region) {
  proved require @is_arranged() and end <= @layers.count()
  claim has_divided(old area, end, false, @scene(), @backlog, old @backlog)

  @divide(end, area, false)
}

// Damages an area in the layers before `end` that are now on top there.
fn Stack.give_away(edit self, end: Int, take area: Region) {
  proved require @is_arranged() and end <= @layers.count()
  claim has_divided(old area, end, true, @scene(), @backlog, old @backlog)

  @divide(end, area, true)
}

// Above this many rectangles, a region is too large to go through for each layer, and is halved.
const max_undivided = 512

// Divides an area among the layers before `end`, so that each pixel goes to the frontmost that
// holds it, and adds each share to that layer's damage or takes it out.
fn Stack.divide(edit self, end: Int, take area: Region, is_damaged: Bool) {
  proved require @is_arranged() and end <= @layers.count()
  claim has_divided(old area, end, is_damaged, @scene(), @backlog, old @backlog)
  claim identical(self, Stack { ..old self, backlog: @backlog, spares: @spares })
  decreases end

  spec now = @scene()
  spec whole = area
  var rest = take area, next = end, bounds = rest.bounds()
  while not rest.is_empty() {
    invariant next <= end and every p: Point {
      if rest.has(p) {
        whole.has(p)
          and bounds.has(p)
          and (now.frontmost(end, p) == nobody or now.at(now.frontmost(end, p)).position < next)
      }
    }

    invariant every slot: Slot {
      every p: Point {
        @backlog.has(slot, p)
          == if whole.has(p)
              and not rest.has(p)
              and slot != nobody
              and slot == now.frontmost(end, p) {
                is_damaged
              } else {
                (old @backlog).has(slot, p)
              }
      }
    }

    decreases next

    next = @layers.last_overlapping(next, bounds) else panic("the desktop holds every pixel")
    clip = @layers.clip(next)
    prove every p: Point {
      if rest.has(p) {
        (now.frontmost(end, p) == nobody or now.at(now.frontmost(end, p)).position <= next)
          and clip.has(p) == (now.frontmost(end, p) == @layers.at(next).slot)
      }
    }

    if clip.covers(bounds) { return @backlog.mark(@layers.slot(next), rest, is_damaged) }
    if rest.overlaps(clip) {
      rest.carve(clip, edit @spares.0, edit @spares.1)
      @backlog.mark(@layers.slot(next), @spares.0, is_damaged)
    }

    if rest.rects.size > max_undivided {
      // The layers that have been passed hold none of the rest, so a half can start from here.
      prove every p: Point {
        if rest.has(p) { now.frontmost(next, p) == now.frontmost(end, p) }
      }

      half = rest.bounds().first_half()

      // allow(deep-input): Each level halves a side of the screen or less, so there are at most 62.
      @divide(next, rest.within(half), is_damaged)
      rest.remove_rect(half)
      bounds = rest.bounds()
    }
  }
}

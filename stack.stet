// The panels in stacking order, and which pixels each one shows and has to redraw. Nothing here
// touches a pixel, and everything is in the screen's positions unless it says otherwise.
//
// A change to a panel only works out which pixels its family (the panel and all that's nested in
// it) has won and lost, and passes those on as damage. The visible regions that it has put in doubt
// are brought up to date when they're next needed, since most change again before that.

import ./backlog { Backlog }
import ./changes { Changes }
import ./framebuffer { Color, Length }
import ./layers { Family, Layers }
import ./rect { Point, Rect }
import ./region { Region }

// Where all that's known of an open panel is kept, in each of several lists. It's used again once
// that panel is closed. The desktop's is 0.
internal type Slot = i32

// Refers to a panel of the screen that opened it. Once that panel is closed, it refers to nothing.
pub type Panel { internal readonly slot: Slot, generation: u32 }

Panel is Equal

// What becomes of a panel's picture when its size changes.
//
// With `redraw_all`, it all has to be drawn again. With `keep_corner`, it stays fixed to the top
// left corner, and only what's new is drawn, along with a border this wide inside each edge (right
// or bottom) that moved.
pub type Resizing = redraw_all | keep_corner(Length)

data Node {
  // Counts the panels that the slot has had.
  generation: u32,
  is_open: Bool,
  parent: Slot,
  background: Color,
  // The whole panel, including what's cut off or covered.
  bounds: Rect,
  // Where this panel was the topmost one after `changes_seen` changes, so its children are left
  // out.
  visible: Region,
  changes_seen: Int,
}

internal type Stack {
  layers: Layers = Layers(),
  // For each slot, its node and its position in the layers. The positions are kept apart, since
  // many change at once.
  nodes: List<Node> = [],
  positions: List<i32> = [],
  free_slots: List<Slot> = [],
  // The part of each panel that's visible now, and doesn't yet show the right picture.
  backlog: Backlog = Backlog(),
  changes: Changes = Changes(),
  // These hold nothing of use, and only save allocating.
  spares: (Region, Region) = (Region(), Region()),
}

internal fn Stack.new(screen: Rect, background: Color) -> Stack {
  var stack = Stack {}
  stack.add_layer(0, 0, screen, screen.intersection(screen), background)
  stack.backlog.add(0, Region.of(screen))
  stack
}

internal fn Stack.has(self, panel: Panel) -> Bool {
  @nodes.get(panel.slot) is some(node) and node.is_open and node.generation == panel.generation
}

// This and the methods below take only slots that are in use.
internal fn Stack.panel(self, slot: Slot) -> Panel {
  Panel { slot, generation: @nodes[slot].generation }
}

internal fn Stack.parent(self, slot: Slot) -> Slot? {
  if slot == 0 { none } else { @nodes[slot].parent }
}

internal fn Stack.bounds(self, slot: Slot) -> Rect { @nodes[slot].bounds }

// Returns the topmost panel at a position, or none if that's off the screen.
internal fn Stack.panel_at(self, x: Int, y: Int) -> Panel? {
  claim (result is none)
    == every position in 0..@layers.size() { not @layers.clip(position).contains(x, y) }
  claim every position in 0..@layers.size() {
    if @layers.clip(position).contains(x, y)
        and every front in position + 1..@layers.size() { not @layers.clip(front).contains(x, y) } {
      result == @panel(@layers.slot(position))
    }
  }

  // Every clip's edges fit in 32 bits.
  (low, high) = (Int(i32.min_value()), Int(i32.max_value()))
  if not (low <= x < high and low <= y < high) { return none }
  @panel(@layers.slot(try @layers.last_overlapping(@layers.size(), Rect(x, y, 1, 1))))
}

// Opens a panel in front of its parent's other children. The frame is in the parent's positions.
internal fn Stack.open(edit self, parent: Slot, frame: Rect, background: Color) -> Slot {
  corner = @bounds(parent)
  bounds = frame.shifted(corner.left, corner.top)
  clip = bounds.intersection(@layers.clip(@positions[parent]))
  position = @family(parent).end
  slot = @add_layer(position, parent, bounds, clip, background)
  shown = @layers.uncovered(clip, position + 1)
  if @backlog.size > 0 { @cover_damage(position, shown) }
  @backlog.add(slot, shown)
  slot
}

fn Stack.add_layer(
  edit self,
  position: Int,
  parent: Slot,
  bounds: Rect,
  clip: Rect,
  background: Color,
) -> ignorable Slot {
  var node = Node {
    generation: 0,
    is_open: true,
    parent,
    background,
    bounds,
    visible: Region(),
    changes_seen: @changes.count,
  }

  slot = @free_slots.pop() else i32(@nodes.size)
  if slot < @nodes.size {
    node.generation = @nodes[slot].generation + 1
    @nodes[slot] = node
  } else {
    @nodes.push(node)
    @positions.push(0)
    @backlog.add_slot()
  }

  depth = if position == 0 { 0 } else { @layers.depth(@positions[parent]) + 1 }
  @layers.insert(position, slot, depth, clip)
  @renumber(position, @layers.size())
  @changes.add(clip)
  slot
}

// Closes a panel with its family, and returns them all.
internal fn Stack.close(edit self, slot: Slot) -> List<Slot> {
  family = @family(slot)
  shown = @shown_by(family)
  @changes.add(@layers.clip(family.start))
  closed = copy @layers.slots(family.start, family.end)
  for each in closed {
    edit node = @nodes[each]
    node.is_open = false
    node.visible = Region()
    @backlog.forget(each)

    // A slot whose generations have run out is retired, so that no old Panel comes back to life.
    if node.generation < u32.max_value() { @free_slots.push(each) }
  }

  @layers.remove(family)
  @renumber(family.start, @layers.size())
  @give_away(family.start, shown)
  closed
}

// Returns the panel's frame, in its parent's positions.
internal fn Stack.frame(self, slot: Slot) -> Rect {
  corner = @bounds(@parent(slot) else return @bounds(slot))
  @bounds(slot).shifted(-corner.left, -corner.top)
}

// Moves a panel with its family, and resizes it. Returns the pixels that are still good once
// they've been copied from where they were, which the caller has to do.
internal fn Stack.set_frame(edit self, slot: Slot, frame: Rect, resizing: Resizing) -> Region {
  before = @frame(slot)
  (dx, dy) = (frame.left - before.left, frame.top - before.top)
  if before.width() != frame.width() or before.height() != frame.height() {
    for area in spoiled_by_resizing(before, frame, resizing) { @invalidate(slot, area) }
  }

  family = @family(slot)
  shown_before = @shown_by(family)
  @changes.add(@layers.clip(family.start))
  edit bounds = @nodes[slot].bounds
  bounds = Rect(bounds.left, bounds.top, frame.width(), frame.height())

  // A parent comes before its children, so its clip is ready when they need it.
  for position in family.start..family.end {
    member = @layers.slot(position)
    edit node = @nodes[member]
    node.bounds = node.bounds.shifted(dx, dy)
    @layers.set_clip(position, node.bounds.intersection(@layers.clip(@positions[node.parent])))
    @backlog.shift(member, dx, dy)
  }

  @settle(family, family.start, shown_before, dx, dy)
}

// Puts a panel's family in front of `behind`'s. That's a sibling, or for the very front, the
// parent.
internal fn Stack.place_after(edit self, slot: Slot, behind: Slot) {
  @restack(slot, @family(behind).end)
}

// Puts a panel's family behind all of its siblings.
internal fn Stack.place_first(edit self, slot: Slot, parent: Slot) {
  @restack(slot, @positions[parent] + 1)
}

// Moves a panel's family to just before the layer that's now at `gap`.
fn Stack.restack(edit self, slot: Slot, gap: Int) {
  family = @family(slot)
  if family.start <= gap <= family.end { return }
  shown_before = @shown_by(family)
  if gap < family.start {
    @layers.exchange(gap, family.start, family.end)
  } else {
    @layers.exchange(family.start, family.end, gap)
  }

  @renumber(min(gap, family.start), max(gap, family.end))
  _ = @settle(@family(slot), max(gap, family.end), shown_before, 0, 0)
}

// Returns the two parts of a picture, in its own positions, that a resize can't keep.
fn spoiled_by_resizing(before: Rect, after: Rect, resizing: Resizing) -> [Rect; 2] {
  var spoiled = [rect.nowhere; 2]
  border = match resizing {
    :redraw_all => max(before.width(), before.height())
    :keep_corner(width) => width
  }

  if before.width() != after.width() {
    spoiled[0] = Rect { ..rect.everywhere, left: min(before.width(), after.width()) - border }
  }

  if before.height() != after.height() {
    spoiled[1] = Rect { ..rect.everywhere, top: min(before.height(), after.height()) - border }
  }

  spoiled
}

// The area is in the panel's own positions.
internal fn Stack.invalidate(edit self, slot: Slot, area: Rect) {
  changed = @visible_in(slot, area)
  if not changed.is_empty() { @backlog.add(slot, changed) }
}

// Moves the picture inside an area of a panel, which is in the panel's own positions. Returns the
// pixels that the caller has to copy, as `set_frame` does.
internal fn Stack.scroll(edit self, slot: Slot, area: Rect, dx: Int, dy: Int) -> Region {
  if dx == 0 and dy == 0 { return Region() }
  view = @visible_in(slot, area)
  if view.is_empty() { return view }
  var good = copy view
  @backlog.cut_from(slot, edit good)
  @backlog.remove(slot, view)
  good.shift(dx, dy)
  @backlog.add(slot, view.without(good))
  view.intersection(good)
}

// How many panels have a turn in the next repaint.
internal fn Stack.turns(self) -> Size { @backlog.size }

// Whether no damage is left in the first few turns.
internal spec fn Stack.has_repaired(self, turns: Int) -> Bool {
  every slot: Int {
    every p: Point {
      if @backlog.has(slot, p) { @backlog.turn_of(slot) >= turns }
    }
  }
}

// Calls `redraw` with the bounds, background and damage of the panel whose turn it is, if it still
// has any. The damage is in the panel's own positions. If that fails, the panel keeps its damage.
internal inline fn Stack.repair<E>(
  edit self,
  turn: Int,
  redraw: fn(Slot, Rect, Color, Region) fails E,
) fails E {
  proved require 0 <= turn < @turns()

  slot = @backlog.waiting(turn) else return
  (bounds, background) = (@nodes[slot].bounds, @nodes[slot].background)
  @backlog.work_off(
    slot,
    bounds.left,
    bounds.top,
    damage => redraw(slot, bounds, background, damage),
  )
}

internal inline fn Stack.end_turns(edit self) {
  proved require @has_repaired(@turns())

  @backlog.end_turns()
}

// Turns an area in the panel's own positions into the screen's. It's cut to the panel first, so it
// can't overflow however large it is.
fn Node.on_screen(self, area: Rect) -> Rect {
  area.intersection(Rect(0, 0, @bounds.width(), @bounds.height()))
    .shifted(@bounds.left, @bounds.top)
}

fn Stack.family(self, slot: Slot) -> Family { @layers.family(@positions[slot]) }

fn Stack.renumber(edit self, start: Int, end: Int) {
  for at, slot in @layers.slots(start, end) { @positions[slot] = i32(start + at) }
}

// Returns the pixels that belong to a family.
fn Stack.shown_by(self, family: Family) -> Region {
  @layers.uncovered(@layers.clip(family.start), family.end)
}

// Returns the pixels where a panel is the topmost one.
internal fn Stack.visible(self, slot: Slot) -> Region {
  (node, position) = (@nodes[slot], @positions[slot])
  doubtful = @changes.since(node.changes_seen, @layers.clip(position))
  var visible = copy node.visible
  refresh(edit visible, @layers, position, doubtful)
  visible
}

// Returns the visible part of an area, which is in the panel's own positions.
fn Stack.visible_in(edit self, slot: Slot, own_area: Rect) -> Region {
  edit node = @nodes[slot]
  position = @positions[slot]
  clip = @layers.clip(position)
  area = node.on_screen(own_area).intersection(clip)
  if area.is_empty() { return Region() }
  doubtful = @changes.since(node.changes_seen, clip)

  // Children can cut a region into a great many pieces, so it isn't worked out for the sake of a
  // few.
  if not area.covers(doubtful) and @layers.has_children(position) {
    if not area.overlaps(doubtful) { return node.visible.within(area) }
    return @layers.uncovered(area, position + 1)
  }

  refresh(edit node.visible, @layers, position, doubtful)
  node.changes_seen = @changes.count
  node.visible.within(area)
}

// Works out the doubtful part of a layer's visible region again. If the layer's clip has changed,
// all of the new one is doubtful.
fn refresh(edit visible: Region, order: Layers, position: Int, doubtful: Rect) {
  if doubtful == order.clip(position) {
    visible = order.uncovered(doubtful, position + 1)
  } else if not doubtful.is_empty() {
    visible.remove_rect(doubtful)
    visible.add(order.uncovered(doubtful, position + 1))
  }
}

// Works out the damage after a family's layers have changed, and its pictures and their damage have
// moved by dx and dy. What it has lost goes to the layers before `heirs_end`. Returns where its
// good pixels now belong.
//
// A pixel of the family's picture that shows both before and after belongs to the same member, so
// members that are still showing what they did needn't be looked at.
fn Stack.settle(
  edit self,
  family: Family,
  heirs_end: Int,
  take shown_before: Region,
  dx: Int,
  dy: Int,
) -> Region {
  @changes.add(@layers.clip(family.start))
  shown = @shown_by(family)
  had_damage = @backlog.size > 0
  if had_damage { @cover_damage(family.start, shown.without(shown_before)) }
  @give_away(heirs_end, shown_before.without(shown))

  var moved = take shown_before
  moved.shift(dx, dy)
  var kept = shown.intersection(moved)
  if had_damage {
    for position in family.start..family.end {
      @backlog.keep_within(@layers.slot(position), shown)
      @backlog.cut_from(@layers.slot(position), edit kept)
    }
  }

  @give_away(family.end, shown.without(moved))
  kept
}

// Divides an area among the layers before `end`, so that each pixel goes to the frontmost that
// holds it.
inline fn divide(
  order: Layers,
  end: Int,
  take area: Region,
  edit spares: (Region, Region),
  receive: fn(Slot, Region),
) {
  var rest = take area, next = end
  bounds = rest.bounds()
  while not rest.is_empty() {
    next = order.last_overlapping(next, bounds) else panic("the desktop holds every pixel")
    clip = order.clip(next)
    if clip.covers(bounds) { return receive(order.slot(next), rest) }
    if not rest.overlaps(clip) { continue }
    rest.carve(clip, edit spares.0, edit spares.1)
    receive(order.slot(next), spares.0)
  }
}

// Takes an area that the family at `position` has just covered out of the damage behind it.
fn Stack.cover_damage(edit self, position: Int, take area: Region) {
  divide(@layers, position, area, edit @spares, (slot, share) => @backlog.remove(slot, share))
}

// Damages an area in the layers before `end` that are now on top there.
fn Stack.give_away(edit self, end: Int, take area: Region) {
  divide(@layers, end, area, edit @spares, (slot, share) => @backlog.add(slot, share))
}

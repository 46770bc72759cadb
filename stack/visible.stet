// Finding the pixels that a panel shows. Its visible region is kept, and is only brought up to date
// when it's next needed, since most regions change again before that.

part of stack

// Returns the pixels that belong to a family.
fn Stack.shown_by(self, family: Family) -> Region {
  spec head = @layers.at(family.start).slot

  proved require @is_arranged() and @is_family(family, head)
  claim every p: Point { result.has(p) == @scene().is_within(@scene().owner(p), head) }

  proof layers_nest(@layers, @scene())
  proof layers_hide(@layers, @scene(), family.end)
  @layers.uncovered(@layers.clip(family.start), family.end).0
}

// Returns the pixels where a panel is the topmost one.
internal fn Stack.visible(self, slot: Slot) -> Region {
  proved require @is_valid() and @scene().is_open(slot)
  claim every p: Point { result.has(p) == (@scene().owner(p) == slot) }

  (node, position) = (@nodes[slot], @positions[slot])
  doubtful = @changes.since(node.changes_seen, @layers.clip(position))
  proof only_changes_are_doubtful(self, slot, doubtful)
  var visible = copy node.visible
  refresh(edit visible, @layers, position, doubtful, proof_only(@scene()))
  visible
}

// Returns the visible part of an area, which is in the panel's own positions.
fn Stack.visible_in(edit self, slot: Slot, own_area: Rect) -> Region {
  proved require @is_valid() and @scene().is_open(slot)
  claim @is_valid() and @keeps_panels(old self) and @scene() == (old self).scene()
  claim every p: Point {
    result.has(p) == (@scene().owner(p) == slot and own_area.has(@scene().own_position(slot, p)))
  }

  spec now = @scene()
  (node, position) = (@nodes[slot], @positions[slot])
  clip = @layers.clip(position)
  area = node.on_screen(own_area).intersection(clip)
  prove every p: Point {
    area.has(p) == (clip.has(p) and own_area.has(now.own_position(slot, p)))
  }

  if area.is_empty() { return Region() }
  doubtful = @changes.since(node.changes_seen, clip)
  proof only_changes_are_doubtful(self, slot, doubtful)

  // Other panels can cut a region into a great many pieces. So it's only worked out for the sake of
  // a few if its upkeep allows, and never if the panel has children.
  var upkeep = copy node.upkeep, is_known = true
  if area.covers(doubtful) {
    @update_visible(slot, doubtful)
  } else if not @layers.has_children(position) and upkeep.allows(doubtful, clip) {
    work = @update_visible(slot, doubtful)
    upkeep.borrow(doubtful, work, @nodes[slot].visible.rects.size)
  } else {
    is_known = not area.overlaps(doubtful)
  }

  (view, work) = if is_known {
    (@nodes[slot].visible.within(area), 0)
  } else {
    shown_in(area, @layers, position, proof_only(now))
  }

  upkeep.repay(area, work)
  @set_upkeep(slot, upkeep)
  view
}

inline fn Stack.set_upkeep(edit self, slot: Slot, upkeep: Upkeep) {
  proved require @is_valid() and @scene().is_open(slot)
  claim @is_valid() and @keeps_panels(old self) and @scene() == (old self).scene()

  @nodes[slot].upkeep = upkeep
  proof only_views_changed(@layers, @nodes, old @nodes, @positions)
}

// Returns how many layers that had to cut out, as `refresh` and `shown_in` do.
inline fn Stack.update_visible(edit self, slot: Slot, doubtful: Rect) -> ignorable Int {
  proved require @is_arranged() and @is_cached() and @scene().is_open(slot)
  proved require is_right_outside(doubtful, @nodes[slot].visible, slot, @scene())
  claim @is_arranged()
    and @is_cached()
    and @keeps_panels(old self)
    and @scene() == (old self).scene()
  claim every p: Point { @nodes[slot].visible.has(p) == (@scene().owner(p) == slot) }

  spec now = @scene()
  edit node = @nodes[slot]
  work = refresh(edit node.visible, @layers, @positions[slot], doubtful, proof_only(now))
  node.changes_seen = @changes.count
  proof only_views_changed(@layers, @nodes, old @nodes, @positions)
  prove @nodes[slot].is_cached(slot, @changes, now)
  work
}

// Works out the doubtful part of a layer's visible region again. If the layer's clip has changed,
// all of the new one is doubtful.
fn refresh(
  edit visible: Region,
  order: Layers,
  position: Int,
  doubtful: Rect,
  now: ProofOnly<Scene>,
) -> ignorable Int {
  spec slot = order.at(position).slot

  proved require are_linked(order, now) and now.is_valid() and 0 <= position < order.count()
  proved require is_right_outside(doubtful, visible, slot, now)
  claim every p: Point { visible.has(p) == (now.owner(p) == slot) }

  is_whole = doubtful == order.clip(position)
  if doubtful.is_empty() and not is_whole { return 0 }
  (shown, work) = shown_in(doubtful, order, position, now)
  if is_whole {
    visible = shown
  } else {
    visible.remove_rect(doubtful)
    visible.add(shown)
  }

  work
}

// Returns the pixels of an area that belong to a layer. The area is inside that layer's clip.
inline fn shown_in(
  area: Rect,
  order: Layers,
  position: Int,
  now: ProofOnly<Scene>,
) -> (Region, Int) {
  proved require are_linked(order, now) and now.is_valid() and 0 <= position < order.count()
  proved require area == order.at(position).clip
    or (not area.is_empty() and order.at(position).clip.covers(area))
  claim every p: Point {
    result.0.has(p) == (area.has(p) and now.owner(p) == order.at(position).slot)
  }

  proof layers_nest(order, now)
  order.uncovered(area, position + 1)
}

// Turns an area in the panel's own positions into the screen's. It's cut to the panel first, so it
// can't overflow however large it is.
fn Node.on_screen(self, area: Rect) -> Rect {
  area.intersection(Rect(0, 0, @bounds.width(), @bounds.height()))
    .shifted(@bounds.left, @bounds.top)
}

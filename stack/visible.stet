// Finding the pixels that a panel shows. Its visible region is kept, and is only brought up to date
// when it's next needed, since most regions change again before that.

part of stack

// What's kept of a panel's visible region.
data View {
  // Where the panel was the topmost one after `changes_seen` changes, so its children are left out.
  // It's in doubt wherever there has been a change since.
  region: Region = Region(),
  changes_seen: Int,
  upkeep: Upkeep = Upkeep(),
}

// Returns the pixels that belong to a family.
fn Stack.shown_by(self, family: Family) -> Region {
  spec head = @layers.at(family.start).slot

  proved require @is_arranged() and @is_family(family, head)
  claim every p: Point { result.has(p) == @scene().is_within(@scene().owner(p), head) }

  proof layers_nest(@layers, @scene())
  proof layers_hide(@layers, @scene(), family.end)
  @layers.uncovered(@layers.clip(family.start), family.end).found
}

// Returns the pixels where a panel is the topmost one.
internal fn Stack.visible(self, slot: Slot) -> Region {
  proved require @is_valid() and @scene().is_open(slot)
  claim every p: Point { result.has(p) == (@scene().owner(p) == slot) }

  var view = copy @nodes[slot].view
  doubtful = @changes.since(view.changes_seen, @layers.clip(@positions[slot]))
  proof only_changes_are_doubtful(view, slot, doubtful, @changes, @scene())
  view.update(doubtful, @layers, @positions[slot], @changes, proof_only(@scene()))
  view.region
}

// Returns the visible part of an area, which is in the panel's own positions.
fn Stack.visible_in(edit self, slot: Slot, own_area: Rect) -> Region {
  proved require @is_valid() and @scene().is_open(slot)
  claim @is_valid() and @keeps_panels(old self) and @scene() == (old self).scene()
  claim every p: Point {
    result.has(p) == (@scene().owner(p) == slot and own_area.has(@scene().own_position(slot, p)))
  }

  spec now = @scene()
  clip = @layers.clip(@positions[slot])
  area = @nodes[slot].on_screen(own_area).intersection(clip)
  prove every p: Point {
    area.has(p) == (clip.has(p) and own_area.has(now.own_position(slot, p)))
  }

  if area.is_empty() { return Region() }
  shown = @nodes[slot].view.look_up(area, @layers, @positions[slot], @changes, proof_only(now))
  proof only_views_changed(@layers, @nodes, old @nodes, @positions)
  shown
}

// Returns the pixels of an area that belong to this view's layer. Other panels can cut the region
// into a great many pieces, so it isn't always brought up to date for the sake of a few.
inline fn View.look_up(
  edit self,
  area: Rect,
  order: Layers,
  position: Int,
  record: Changes,
  now: ProofOnly<Scene>,
) -> Region {
  spec slot = order.at(position).slot

  proved require are_linked(order, now) and now.is_valid() and 0 <= position < order.count()
  proved require not area.is_empty() and order.at(position).clip.covers(area)
  proved require @is_cached(slot, record, now)
  claim @is_cached(slot, record, now)
  claim every p: Point { result.has(p) == (area.has(p) and now.owner(p) == slot) }

  clip = order.clip(position)
  doubtful = record.since(@changes_seen, clip)
  proof only_changes_are_doubtful(self, slot, doubtful, record, now)
  if area.covers(doubtful) {
    // The update searches no more than the caller has asked for.
    @update(doubtful, order, position, record, now)
  } else if can_borrow(order, position) and @upkeep.allows(doubtful, clip) {
    work = @update(doubtful, order, position, record, now)
    @upkeep.borrow(doubtful, work, @region.rects.size)
  } else if area.overlaps(doubtful) {
    // The region is no use here, and stays as it is.
    search = search_layer(area, order, position, now)
    @upkeep.repay(area, search.work)
    return search.found
  }

  @upkeep.repay(area)
  @region.within(area)
}

// Whether a layer's region may be updated on credit. A panel's own children cut up its region
// wherever it goes, and each move or resize puts all of that in doubt again. So for a board of
// lamps that's being dragged or resized, even the first update would be large, and would be wasted.
fn can_borrow(order: Layers, position: Int) -> Bool { not order.has_children(position) }

// Works out the doubtful part of the region again. If the layer's clip has changed, all of the new
// one is doubtful.
inline fn View.update(
  edit self,
  doubtful: Rect,
  order: Layers,
  position: Int,
  record: Changes,
  now: ProofOnly<Scene>,
) -> ignorable Work {
  spec slot = order.at(position).slot

  proved require are_linked(order, now) and now.is_valid() and 0 <= position < order.count()
  proved require is_right_outside(doubtful, @region, slot, now)
  claim every p: Point { @region.has(p) == (now.owner(p) == slot) }
  claim @is_cached(slot, record, now)

  @changes_seen = record.count
  is_whole = doubtful == order.clip(position)
  if doubtful.is_empty() and not is_whole { return Work {} }
  Search { found, work } = search_layer(doubtful, order, position, now)
  if is_whole {
    @region = found
  } else {
    @region.remove_rect(doubtful)
    @region.add(found)
  }

  work
}

// Finds the pixels of an area that belong to a layer. The area is inside that layer's clip.
inline fn search_layer(area: Rect, order: Layers, position: Int, now: ProofOnly<Scene>) -> Search {
  proved require are_linked(order, now) and now.is_valid() and 0 <= position < order.count()
  proved require area == order.at(position).clip
    or (not area.is_empty() and order.at(position).clip.covers(area))
  claim every p: Point {
    result.found.has(p) == (area.has(p) and now.owner(p) == order.at(position).slot)
  }

  proof layers_nest(order, now)
  order.uncovered(area, position + 1)
}

// Turns an area in the panel's own positions into the screen's. It's cut to the panel first, so it
// can't overflow however large it is.
fn Node.on_screen(self, area: Rect) -> Rect {
  area.intersection(Rect(0, 0, @bounds.width(), @bounds.height()))
    .shifted(@bounds.left, @bounds.top)
}

// Ties the stack's lists to the scene that they stand for.

part of stack

spec fn seat_of(slot: Int, order: Layers, nodes: [Node], positions: [i32]) -> Seat {
  if not (0 <= slot < nodes.size and nodes[slot].is_open) { return scene.vacant() }
  (node, position) = (nodes[slot], positions.get(slot) else 0)
  Seat {
    is_open: true,
    parent: node.parent,
    lineage: node.lineage,
    depth: order.at(position).depth,
    level: node.level,
    is_hidden: node.is_hidden,
    position,
    bounds: node.bounds,
    clip: order.at(position).clip,
  }
}

spec fn scene_of(order: Layers, nodes: [Node], positions: [i32]) -> Scene {
  opaque

  claim every slot: Slot { result.at(slot) == seat_of(slot, order, nodes, positions) }

  Scene { seats: range_list(0, nodes.size).map(slot => seat_of(slot, order, nodes, positions)) }
}

// The layers are the open panels, each at its position.
spec fn are_linked(order: Layers, now: Scene) -> Bool {
  (every slot: Slot {
    if now.is_open(slot) {
      seat = now.at(slot)
      0 <= seat.position < order.count()
        and order.at(seat.position) == Layer { slot, depth: seat.depth, clip: seat.clip }
    }
  })
    and every position in 0..order.count() {
      now.is_open(order.at(position).slot) and now.at(order.at(position).slot).position == position
    }
}

spec fn are_free(slots: [Slot], nodes: [Node]) -> Bool {
  every j in 0..slots.size {
    0 <= slots[j] < nodes.size
      and not nodes[slots[j]].is_open
      and every i in 0..j { slots[i] != slots[j] }
  }
}

spec fn Stack.is_linked(self) -> Bool {
  @positions.size == @nodes.size and are_linked(@layers, @scene()) and are_free(@free_slots, @nodes)
}

// This holds between calls, and also once a call has rearranged the panels and before it has dealt
// with their pixels.
spec fn Stack.is_arranged(self) -> Bool { @is_linked() and @scene().is_valid() }

// Which panels are open, and which were once, is just as it was.
internal spec fn Stack.keeps_panels(self, before: Stack) -> Bool {
  @nodes.size == before.nodes.size and every slot in 0..@nodes.size {
    @nodes[slot].is_open == before.nodes[slot].is_open
      and @nodes[slot].generation == before.nodes[slot].generation
  }
}

internal spec fn Stack.keeps_generations(self, before: Stack) -> Bool {
  @nodes.size == before.nodes.size
    and every slot in 0..@nodes.size { @nodes[slot].generation == before.nodes[slot].generation }
}

// A slot is new or has a new generation, and no other has changed.
internal spec fn Stack.has_added(self, slot: Slot, before: Stack) -> Bool {
  0 <= slot <= before.nodes.size
    and @nodes.size == max(before.nodes.size, slot + 1)
    and every other in 0..before.nodes.size {
      @nodes[other].generation == before.nodes[other].generation + if other == slot { 1 } else { 0 }
    }
}

spec fn Stack.is_family(self, family: Family, slot: Slot) -> Bool {
  @scene().is_open(slot)
    and family.start == @scene().at(slot).position
    and family.end <= @layers.count()
    and @scene().is_end(family.end, slot)
}

// The slots of the layers start..end have their positions, and the rest are as they were.
spec fn has_numbered(start: Int, end: Int, order: Layers, positions: [i32], before: [i32]) -> Bool {
  positions.size == before.size and every slot in 0..positions.size {
    (start <= positions[slot] < end and order.at(positions[slot]).slot == slot)
      or (positions[slot] == before[slot]
        and every position in start..end { order.at(position).slot != slot })
  }
}

// A visible region is right wherever no change has touched it. It's inside the panel's clip too,
// unless changes have touched all of that.
spec fn View.is_cached(self, slot: Slot, record: Changes, now: Scene) -> Bool {
  clip = now.at(slot).clip
  0 <= @changes_seen <= record.count
    and (every p: Point {
      if clip.has(p) and not record.touch(@changes_seen, p) {
        @region.has(p) == (now.owner(p) == slot)
      }
    })
    and ((every p: Point {
      if @region.has(p) { clip.has(p) }
    })
      or every p: Point {
        if clip.has(p) { record.touch(@changes_seen, p) }
      })
}

spec fn are_cached(nodes: [Node], record: Changes, now: Scene) -> Bool {
  opaque

  every slot: Slot {
    if now.is_open(slot) {
      nodes.get(slot) is some(node) and node.view.is_cached(slot, record, now)
    }
  }
}

spec fn Stack.is_cached(self) -> Bool { are_cached(@nodes, @changes, @scene()) }

spec fn is_all_visible(damage: Backlog, now: Scene) -> Bool {
  every slot: Slot {
    every p: Point {
      if damage.has(slot, p) { now.is_open(slot) and now.owner(p) == slot }
    }
  }
}

// The pixels of an area have been added to, or taken from, the damage of the frontmost panels
// before `end`, and no other damage has changed.
spec fn has_divided(
  area: Region,
  end: Int,
  is_damaged: Bool,
  now: Scene,
  damage: Backlog,
  before: Backlog,
) -> Bool {
  every slot: Slot {
    every p: Point {
      damage.has(slot, p)
        == if area.has(p) and slot != nobody and slot == now.frontmost(end, p) {
          is_damaged
        } else {
          before.has(slot, p)
        }
    }
  }
}

// Whether a panel is one of the layers start..end.
spec fn Stack.is_among(self, slot: Slot, start: Int, end: Int) -> Bool {
  @scene().is_open(slot) and start <= @scene().at(slot).position < end
}

spec fn Stack.has_trimmed(
  self,
  start: Int,
  end: Int,
  area: Region,
  left: [Rect],
  before: Backlog,
) -> Bool {
  (every slot: Slot {
    every p: Point {
      @backlog.has(slot, p)
        == (before.has(slot, p) and (area.has(p) or not @is_among(slot, start, end)))
    }
  })
    and every p: Point {
      region.holds(left, p) == any slot: Slot {
        @is_among(slot, start, end) and area.has(p) and before.has(slot, p)
      }
    }
}

// The panels that have stayed open still have the visible regions that they had.
spec fn Stack.keeps_views(self, before: Stack) -> Bool {
  every slot in 0..min(@nodes.size, before.nodes.size) {
    if @nodes[slot].is_open and before.nodes[slot].is_open {
      @nodes[slot].view.region == before.nodes[slot].view.region
        and @nodes[slot].view.changes_seen == before.nodes[slot].view.changes_seen
    }
  }
}

spec fn Snapshot.is_valid(self) -> Bool {
  was = @stack.scene()
  @stack.is_valid()
    and @head != 0
    and @stack.is_family(@family, @head)
    and @bounds == was.at(@head).bounds
    and @clip == was.at(@head).clip
    and every p: Point { @shown.has(p) == was.is_within(was.owner(p), @head) }
}

// Nothing has changed since a snapshot but the head's bounds, and whether it's hidden.
spec fn Stack.has_changed_only_head(self, before: Snapshot) -> Bool {
  was = before.stack
  @is_linked()
    and @keeps_panels(was)
    and @keeps_views(was)
    and identical(@layers, was.layers)
    and identical(@changes, was.changes)
    and identical(@backlog, was.backlog)
    and every slot: Slot {
      (now, seat) = (@scene().at(slot), was.scene().at(slot))
      now
        == if slot == before.head {
          Seat { ..seat, is_hidden: now.is_hidden, bounds: now.bounds }
        } else {
          seat
        }
    }
}

// The layers start..end have moved with their damage, and are cut off by their parents again.
spec fn Stack.has_shifted_layers(
  self,
  start: Int,
  end: Int,
  dx: Int,
  dy: Int,
  before: Stack,
) -> Bool {
  (every slot: Slot {
    every p: Point {
      @backlog.has(slot, p) == before.backlog.has(
        slot,
        if before.is_among(slot, start, end) { p.shifted(-dx, -dy) } else { p },
      )
    }
  })
    and every slot: Slot {
      (now, was) = (@scene().at(slot), before.scene().at(slot))
      if before.is_among(slot, start, end) {
        now == Seat { ..was, bounds: now.bounds, clip: now.clip }
          and scene.is_shifted(now.bounds, was.bounds, dx, dy)
          and @scene().is_cut_by_parent(slot)
      } else {
        now == was
      }
    }
}

// One family has been rearranged since a snapshot, and its damage has moved with it.
spec fn Stack.is_ready_to_settle(self, before: Snapshot, heirs_end: Int) -> Bool {
  (head, now, was) = (before.head, @scene(), before.stack.scene())
  (dx, dy) = now.distance_moved(head, was)
  before.is_valid()
    and @is_arranged()
    and @keeps_panels(before.stack)
    and @keeps_views(before.stack)
    and identical(@changes, before.stack.changes)
    and heirs_end <= @layers.count()
    and now.has_traded(head, heirs_end, was)
    and now.keeps_members(head, dx, dy, was)
    and (every slot: Slot { now.is_within(slot, head) or now.keeps(slot, was) })
    and every slot: Slot {
      every p: Point {
        @backlog.has(slot, p) == before.stack.backlog.has(slot, now.source(slot, p, head, dx, dy))
      }
    }
}

// Just those pixels are good that a panel still shows, and that were good before a family moved.
spec fn Stack.carries_good(self, head: Slot, before: Stack) -> Bool {
  (dx, dy) = @scene().distance_moved(head, before.scene())
  every slot: Slot {
    every p: Point {
      @is_good(slot, p)
        == (@scene().owner(p) == slot
          and before.is_good(slot, @scene().source(slot, p, head, dx, dy)))
    }
  }
}

// Whether a region is just the good pixels of a family.
spec fn Stack.is_good_in(self, pixels: Region, head: Slot) -> Bool {
  every p: Point {
    pixels.has(p)
      == (@scene().is_within(@scene().owner(p), head) and @is_good(@scene().owner(p), p))
  }
}

// After a change to one family, it's enough to note its head's clip from before and after.
proof fn views_stay_cached(after: Stack, head: Slot, before: Stack) {
  spec now = after.scene()
  spec was = before.scene()

  require now.is_valid(), was.is_valid(), before.is_cached(), after.keeps_views(before)
  require after.changes.have_noted(was.at(head).clip, now.at(head).clip, before.changes)
  require now.keeps_other_owners(head, was)
  require every slot: Slot {
    if now.is_open(slot) {
      (now.is_within(slot, head) or now.keeps(slot, was))
        and (was.is_open(slot)
          or after.nodes.get(slot) is some(node) and node.view.changes_seen == before.changes.count)
    }
  }

  claim after.is_cached()

  scene.family_is_inside(now, head)
  scene.family_is_inside(was, head)
  prove every slot: Slot {
    if now.is_open(slot) { after.nodes[slot].view.is_cached(slot, after.changes, now) }
  } by {
    prove if was.is_open(slot) { before.nodes[slot].view.is_cached(slot, before.changes, was) }
    cases now.is_within(slot, head)
  }
}

// Whether a visible region only has to be worked out again in `doubtful`.
spec fn is_right_outside(doubtful: Rect, visible: Region, slot: Slot, now: Scene) -> Bool {
  clip = now.at(slot).clip
  clip.covers(doubtful)
    and (doubtful == clip
      or every p: Point { doubtful.has(p) or visible.has(p) == (now.owner(p) == slot) })
}

proof fn only_changes_are_doubtful(
  view: View,
  slot: Slot,
  doubtful: Rect,
  record: Changes,
  now: Scene,
) {
  spec clip = now.at(slot).clip

  require now.is_valid(), now.is_open(slot), view.is_cached(slot, record, now)
  require doubtful == record.since(view.changes_seen, clip)

  claim is_right_outside(doubtful, view.region, slot, now)

  prove clip == rect.nowhere or not clip.is_empty()
  prove if not clip.is_empty() {
    clip.has(clip.corner()) and clip.has(Point { x: clip.right - 1, y: clip.bottom - 1 })
  }
}

proof fn layers_hide(order: Layers, now: Scene, start: Int) {
  require are_linked(order, now), start >= 0
  claim every p: Point {
    order.hide(start, order.count(), p)
      == (now.owner(p) != nobody and now.at(now.owner(p)).position >= start)
  }
}

proof fn depths_show_families(order: Layers, now: Scene, slot: Slot, outer: Slot) {
  require are_linked(order, now), now.is_valid(), now.is_open(slot), now.is_open(outer)
  claim order.is_in_family(now.at(slot).position, now.at(outer).position)
    == now.is_within(slot, outer)
  decreases now.at(slot).depth

  if slot != 0 { depths_show_families(order, now, now.at(slot).parent, outer) }
  if now.is_within(slot, outer) {
    prove every position in now.at(outer).position + 1..now.at(slot).position + 1 {
      now.is_within(order.at(position).slot, outer)
    }
  }
}

proof fn layers_nest(order: Layers, now: Scene) {
  require are_linked(order, now), now.is_valid()
  claim order.is_nested()

  prove now.at(0).position == 0 by { prove now.is_within(order.at(0).slot, 0) }
  prove every inner in 0..order.count() {
    every outer in 0..order.count() {
      order.is_in_family(inner, outer) == now.is_within(order.at(inner).slot, order.at(outer).slot)
    }
  } by {
    depths_show_families(order, now, order.at(inner).slot, order.at(outer).slot)
  }

  prove every inner in 0..order.count() {
    order.at(inner).clip.left >= 0 and every outer in 0..order.count() {
      if order.is_in_family(inner, outer) { order.at(outer).clip.covers(order.at(inner).clip) }
    }
  } by {
    scene.clips_nest(now, order.at(inner).slot)
  }
}

proof fn only_views_changed(order: Layers, nodes: [Node], before: [Node], positions: [i32]) {
  require nodes.size == before.size
  require every slot in 0..nodes.size {
    seat_of(slot, order, nodes, positions) == seat_of(slot, order, before, positions)
  }

  claim scene_of(order, nodes, positions) == scene_of(order, before, positions)
}

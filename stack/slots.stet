// Opening and closing panels, which takes a slot for each and gives it back.

part of stack

// Opens a panel at the front of its level. The frame is in the parent's positions.
internal fn Stack.open(
  edit self,
  parent: Slot,
  frame: Rect,
  background: Color,
  level: Int = 0,
) -> Slot {
  proved require @is_valid() and @scene().is_open(parent)
  claim @is_valid() and @scene().has_opened(result, parent, frame, level, (old self).scene())
  claim @has_added(result, old self) and @keeps_good(old self)

  corner = @bounds(parent)
  bounds = frame.shifted(corner.left, corner.top)
  clip = bounds.intersection(@layers.clip(@positions[parent]))
  position = @level_end(parent, level)
  proof scene.level_end_divides(@scene(), position, parent, level)
  slot = @add_layer(position, parent, bounds, clip, background, level)
  proof scene.opening_is_valid(@scene(), slot, parent, frame, level, position, (old self).scene())
  proof scene.only_one_family_trades(@scene(), slot, 0, (old self).scene())
  proof views_stay_cached(self, slot, old self)
  shown = @shown_by(Family { start: position, end: position + 1 })
  if @backlog.size > 0 { @cover_damage(position, shown) }
  @backlog.add(slot, shown)
  slot
}

fn Stack.add_layer(
  edit self,
  position: Int,
  parent: Slot,
  bounds: Rect,
  clip: Rect,
  background: Color,
  level: Int,
) -> ignorable Slot {
  proved require @is_linked()
  proved require position == 0 or @scene().is_open(parent)
  claim @is_linked()
  claim @has_added(result, old self) and not (old self).scene().is_open(result)
  claim @keeps_views(old self) and @nodes[result].view.changes_seen == old @changes.count
  claim every other: Slot {
    every p: Point { @backlog.has(other, p) == (old @backlog).has(other, p) }
  }

  claim @changes.have_noted(clip, clip, old @changes)
  claim @scene().at(result) == Seat {
    is_open: true,
    parent,
    lineage: (old self).scene().at(parent).lineage + [result],
    depth: if position == 0 { 0 } else { (old self).scene().at(parent).depth + 1 },
    level,
    is_hidden: false,
    position: @positions[result],
    bounds,
    clip,
  } and @positions[result] == position

  claim every other: Slot {
    before = (old self).scene()
    if other != result {
      @scene().keeps(other, before)
        and (not before.is_open(other)
          or @scene().at(other).position
            == before.at(other).position
              + if before.at(other).position >= position { 1 } else { 0 })
    }
  }

  spec ancestors = @scene().at(parent).lineage
  @note_level(level)
  slot = @free_slots.pop() else i32(@nodes.size)
  var node = Node {
    generation: 0,
    is_open: true,
    is_hidden: false,
    parent,
    lineage: proof_only(ancestors + [slot]),
    background,
    level,
    bounds,
    view: View { changes_seen: @changes.count },
  }

  if slot < @nodes.size {
    node.generation = @nodes[slot].generation + 1
    @nodes[slot] = node
  } else {
    @nodes.push(node)
    @positions.push(0)
    @backlog.add_slot()
  }

  depth = if position == 0 { 0 } else { @layers.depth(@positions[parent]) + 1 }
  @layers.insert(position, slot, depth, clip)
  @renumber(position, @layers.size())
  prove every at in 0..(old @layers).count() {
    moved = if at < position { at } else { at + 1 }
    @layers.at(moved) == (old @layers).at(at) and @positions[(old @layers).at(at).slot] == moved
  }

  prove @positions[slot] == position
  @changes.add(clip)
  slot
}

inline fn Stack.note_level(edit self, level: Int) {
  @lowest_level = min(@lowest_level, level)
  @highest_level = max(@highest_level, level)
}

// Closes a panel with its family, and returns them all.
internal fn Stack.close(edit self, slot: Slot) -> List<Slot> {
  proved require @is_valid() and @scene().is_open(slot) and slot != 0
  claim @is_valid() and @scene().has_closed(slot, (old self).scene())
  claim @keeps_generations(old self) and @keeps_good(old self)
  claim every closed in result { (old self).scene().is_within(closed, slot) }

  family = @family(slot)
  shown = @shown_by(family)
  @changes.add(@layers.clip(family.start))
  closed = @remove_layers(family)
  proof scene.closing_is_valid(@scene(), slot, (old self).scene())
  proof scene.only_one_family_trades(@scene(), slot, family.start, (old self).scene())
  proof views_stay_cached(self, slot, old self)
  @give_away(family.start, shown)
  closed
}

inline fn Stack.remove_layers(edit self, family: Family) -> List<Slot> {
  proved require @is_arranged() and 0 <= family.start <= family.end <= @layers.count()
  claim @is_linked()
  claim @keeps_generations(old self) and @keeps_views(old self)
  claim every closed in result { (old self).is_among(closed, family.start, family.end) }
  claim every slot: Slot {
    every p: Point {
      @backlog.has(slot, p)
        == ((old @backlog).has(slot, p) and not (old self).is_among(slot, family.start, family.end))
    }
  }

  claim every slot: Slot {
    before = (old self).scene()
    position = before.at(slot).position
    if not before.is_open(slot) or family.start <= position < family.end {
      @scene().at(slot) == scene.vacant()
    } else {
      @scene().keeps(slot, before)
        and @scene().at(slot).position
          == if position < family.start { position } else { position - (family.end - family.start) }
    }
  }

  spec before = @scene()
  closed = copy @layers.slots(family.start, family.end)
  prove every at in 0..closed.size { closed[at] == @layers.at(family.start + at).slot }
  for at, each in closed {
    invariant every slot: Slot {
      every p: Point {
        @backlog.has(slot, p)
          == ((old @backlog).has(slot, p)
            and not (old self).is_among(slot, family.start, family.start + at))
      }
    }

    invariant @keeps_generations(old self) and are_free(@free_slots, @nodes)
    invariant every slot: Slot {
      if 0 <= slot < @nodes.size {
        if before.is_open(slot) and family.start <= before.at(slot).position < family.start + at {
          not @nodes[slot].is_open
        } else {
          @nodes[slot] == (old @nodes)[slot]
        }
      }
    }

    edit node = @nodes[each]
    node.is_open = false
    node.view.region = Region()
    @backlog.forget(each)

    // A slot whose generations have run out is retired, so that no old Panel comes back to life.
    if node.generation < u32.max_value() { @free_slots.push(each) }
  }

  @layers.remove(family)
  @renumber(family.start, @layers.size())
  prove every at in 0..(old @layers).count() {
    moved = if at < family.start { at } else { at - (family.end - family.start) }
    family.start <= at < family.end
      or (@layers.at(moved) == (old @layers).at(at)
        and @positions[(old @layers).at(at).slot] == moved)
  }

  closed
}

// Changing the order of siblings, and finding where a level ends.

part of stack

// Puts a panel's family in front of that of a sibling of the same level.
internal fn Stack.place_after(edit self, slot: Slot, behind: Slot) {
  proved require @is_valid() and @scene().is_open(slot) and slot != 0 and @scene().is_open(behind)
  proved require @scene().is_child(behind, @scene().at(slot).parent)
  proved require @scene().at(behind).level == @scene().at(slot).level
  claim @is_valid()
    and @keeps_panels(old self)
    and @scene().has_put_after(slot, behind, (old self).scene())
  claim @keeps_good(old self)

  end = @family(behind).end
  proof scene.end_is_gap(@scene(), end, behind, @scene().at(slot).parent)
  @restack(slot, end, @level(slot))
}

// Gives a panel a level, and puts its family at the front of that.
internal fn Stack.place_last(edit self, slot: Slot, level: Int) {
  proved require @is_valid() and @scene().is_open(slot) and slot != 0
  claim @is_valid() and @keeps_panels(old self) and @keeps_good(old self)
  claim @scene().has_put_last(slot, level, (old self).scene())

  parent = @nodes[slot].parent
  gap = @level_end(parent, level)
  proof scene.level_end_divides(@scene(), gap, parent, level)
  @restack(slot, gap, level)
}

// Puts a panel's family at the back of its level.
internal fn Stack.place_first(edit self, slot: Slot) {
  proved require @is_valid() and @scene().is_open(slot) and slot != 0
  claim @is_valid() and @keeps_panels(old self) and @keeps_good(old self)
  claim @scene().has_put_first(slot, (old self).scene())

  (parent, level) = (@nodes[slot].parent, @level(slot))
  gap = if level > @lowest_level { @level_end(parent, level - 1) } else { @positions[parent] + 1 }
  proof scene.level_end_divides(@scene(), gap, parent, level - 1)
  @restack(slot, gap, level)
}

// Has the families of two siblings of the same level trade places.
internal fn Stack.swap(edit self, a: Slot, b: Slot) {
  proved require @is_valid() and a != b and @scene().is_child(a, @scene().at(b).parent)
  proved require @scene().is_child(b, @scene().at(a).parent)
  proved require @scene().at(a).level == @scene().at(b).level
  claim @is_valid() and @keeps_panels(old self) and @keeps_good(old self)
  claim @scene().has_swapped(a, b, (old self).scene())

  (back, front) = if @positions[a] < @positions[b] { (a, b) } else { (b, a) }
  (start, end) = (@positions[back], @family(front).end)
  spec was = @scene()
  proof scene.end_is_gap(was, end, front, was.at(back).parent)

  // The back one goes first, and keeps all that it wins. So no pixel changes hands twice, and none
  // is damaged for nothing.
  @restack(back, end, @level(back))
  spec halfway = @scene()
  proof scene.swapping_leaves_gap(halfway, back, front, end, was)
  @restack(front, start, @level(front))
  proof scene.two_restacks_swap(@scene(), halfway, back, front, end, was)
}

// Moves a panel's family to just before the layer that's now at `gap`, and gives the panel a level
// that belongs there.
fn Stack.restack(edit self, slot: Slot, gap: Int, level: Int) {
  proved require @is_valid()
    and @scene().is_open(slot)
    and slot != 0
    and @scene().is_gap(gap, @scene().at(slot).parent)
    and gap <= @layers.count()
  proved require @scene().suits_level(gap, @scene().at(slot).parent, level)
  claim @is_valid()
    and @keeps_panels(old self)
    and @scene().has_restacked(slot, gap, level, (old self).scene())
  claim @keeps_good(old self)
  claim @scene().keeps_positions(min(gap, (old self).scene().at(slot).position), (old self).scene())

  family = @family(slot)
  if family.start <= gap <= family.end and level == @level(slot) { return }
  before = @snapshot(slot, family)
  if gap <= family.start {
    @exchange(gap, family.start, family.end)
  } else {
    @exchange(family.start, family.end, gap)
  }

  @note_level(level)
  @nodes[slot].level = level
  proof scene.restacking_is_valid(@scene(), slot, gap, level, (old self).scene())
  proof scene.only_one_family_trades(@scene(), slot, max(gap, family.end), (old self).scene())
  proof scene.restacking_keeps_members(@scene(), slot, (old self).scene())
  _ = @settle(before, @family(slot), max(gap, family.end))
}

// Swaps the layers start..middle with the layers middle..end.
inline fn Stack.exchange(edit self, start: Int, middle: Int, end: Int) {
  proved require @is_arranged()
  claim @is_linked()
  claim every slot: Slot {
    before = (old self).scene()
    @scene().keeps(slot, before)
      and (not before.is_open(slot)
        or @scene().at(slot).position
          == layers.exchanged(before.at(slot).position, start, middle, end))
  }

  @layers.exchange(start, middle, end)
  @renumber(start, end)
  prove every position in 0..@layers.count() {
    @layers.at(layers.exchanged(position, start, middle, end)) == (old @layers).at(position)
  }
}

// Returns the position that's just past a panel's children of up to a level, and their families.
inline fn Stack.level_end(self, parent: Slot, level: Int) -> Int {
  proved require @is_arranged() and @scene().is_open(parent)
  claim @scene().is_level_end(result, parent, level) and result <= @layers.count()

  family = @family(parent)
  proof scene.end_is_gap(@scene(), family.end, parent, parent)
  if level >= @highest_level { return family.end }

  // The children are in order of level, so this is a binary search, by whole families.
  var low = family.start + 1, high = family.end
  while low < high {
    invariant family.start < low and high <= family.end and @scene().is_gap(high, parent)
    invariant every child: Slot {
      if @scene().is_child(child, parent) {
        seat = @scene().at(child)
        if seat.level <= level { seat.position < high } else { seat.position >= low }
      }
    }

    decreases high - low

    child = @branch(parent, @layers.slot((low + high) / 2))
    if @level(child) <= level { low = @family(child).end } else { high = @positions[child] }
  }

  high
}

// Returns the child of `parent` whose family a panel is in.
fn Stack.branch(self, parent: Slot, member: Slot) -> Slot {
  proved require @is_arranged() and @scene().is_within(member, parent) and member != parent
  claim @scene().is_child(result, parent) and @scene().is_within(member, result)

  var slot = member
  while @nodes[slot].parent != parent {
    invariant @scene().is_within(member, slot)
      and @scene().is_within(slot, parent)
      and slot != parent
    decreases @scene().at(slot).depth

    slot = @nodes[slot].parent
  }

  slot
}

// Handing each damaged panel to a repaint, in its turn.

part of stack

// How many panels have a turn in the next repaint.
internal fn Stack.turns(self) -> Size { @backlog.size }

internal spec fn Stack.turn_of(self, slot: Int) -> Int { @backlog.turn_of(slot) }

// Nothing has changed but the damage, and each panel has the turn that it had.
internal spec fn Stack.keeps_turns(self, before: Stack) -> Bool {
  identical(self, Stack { ..before, backlog: @backlog })
    and @backlog.size == before.backlog.size
    and every slot: Int { @backlog.turn_of(slot) == before.backlog.turn_of(slot) }
}

// One panel has had its turn. Its damage has been dropped if it's done, and no other has changed.
internal spec fn Stack.has_repaired_one(self, slot: Slot, is_done: Bool, before: Stack) -> Bool {
  @keeps_turns(before) and every other: Int {
    every p: Point {
      @backlog.has(other, p) == (before.backlog.has(other, p) and not (is_done and other == slot))
    }
  }
}

// Returns the panel whose turn it is, if it still has any damage.
internal inline fn Stack.waiting(self, turn: Int) -> Slot? {
  proved require 0 <= turn < @turns()

  @backlog.waiting(turn)
}

// Calls `redraw` with a panel's bounds, background and damage. The damage is in the panel's own
// positions. If that fails, the panel keeps its damage.
internal inline fn Stack.repair<E>(edit self, slot: Slot, redraw: fn(Rect, Color, Region) fails E)
    fails E {
  (bounds, background) = (@nodes[slot].bounds, @nodes[slot].background)
  @backlog.work_off(slot, bounds.left, bounds.top, damage => redraw(bounds, background, damage))
}

internal inline fn Stack.end_turns(edit self) {
  proved require every slot: Int {
    every p: Point { not @backlog.has(slot, p) }
  }

  @backlog.end_turns()
}

// The damage that's waiting for a repaint, in the order that the panels were first damaged.

import ./rect { Point, Rect }
import ./region { Region }
import ./stack { Slot }

// An entry's damage is empty if it has since been covered.
data Entry { slot: Slot, damage: Region }

// The entries after the first `size` are spare, and are kept for their regions' memory.
internal type Backlog {
  pub readonly size: Size = 0,
  entries: List<Entry> = [],
  // For each slot, the index of its entry.
  indexes: List<i32> = [],
}
  claim @size <= @entries.size
  claim every slot in 0..@indexes.size {
    @indexes[slot] == no_entry
      or (0 <= @indexes[slot] < @size and @entries[@indexes[slot]].slot == slot)
  }
  claim every index in 0..@size {
    @indexes.get(@entries[index].slot) is some(its) and its == index
  }
  claim every index in @size..@entries.size { @entries[index].damage.rects.size == 0 }

const no_entry = -1
const max_spare_entries = 64

// Whether a pixel is in a panel's damage.
internal spec fn Backlog.has(self, slot: Int, p: Point) -> Bool {
  opaque

  claim if result { 0 <= @turn_of(slot) < @size }

  0 <= @turn_of(slot) < @entries.size and @entries[@turn_of(slot)].damage.has(p)
}

internal spec fn Backlog.turn_of(self, slot: Int) -> Int {
  claim result < @size

  @indexes.get(slot) else no_entry
}

internal fn Backlog.new() -> Backlog {
  claim result.size == 0

  Backlog {}
}

// Makes room for the next slot.
internal fn Backlog.add_slot(edit self) {
  claim every slot: Int {
    every p: Point { @has(slot, p) == (old self).has(slot, p) }
  }

  @indexes.push(no_entry)
}

// Gives a panel a turn if it has none, and returns the index of its entry.
inline fn Backlog.enter(edit self, slot: Slot) -> Int {
  claim result == @turn_of(slot) and result >= 0
  claim every other: Int {
    every p: Point { @has(other, p) == (old self).has(other, p) }
  }

  if @indexes[slot] != no_entry { return @indexes[slot] }
  index = @size
  if index == @entries.size { @entries.push(Entry { slot, damage: Region() }) }
  @entries[index].slot = slot
  @indexes[slot] = i32(index)
  @size += 1
  index
}

// Only an area that has a pixel gives the panel a turn.
internal fn Backlog.add(edit self, slot: Slot, area: Region) {
  claim every other: Int {
    every p: Point {
      @has(other, p) == ((old self).has(other, p) or (other == slot and area.has(p)))
    }
  }

  if area.is_empty() { return }
  index = @enter(slot)
  @entries[index].damage.add(area)
}

internal inline fn Backlog.remove(edit self, slot: Slot, area: Region) {
  claim every other: Int {
    every p: Point {
      @has(other, p) == ((old self).has(other, p) and not (other == slot and area.has(p)))
    }
  }

  index = @indexes[slot]
  if index != no_entry { @entries[index].damage.remove(area) }
}

internal inline fn Backlog.mark(edit self, slot: Slot, area: Region, is_damaged: Bool) {
  if is_damaged { @add(slot, area) } else { @remove(slot, area) }
}

internal inline fn Backlog.keep_within(edit self, slot: Slot, area: Region) {
  claim every other: Int {
    every p: Point {
      @has(other, p) == ((old self).has(other, p) and (other != slot or area.has(p)))
    }
  }

  index = @indexes[slot]
  if index != no_entry {
    @entries[index].damage = @entries[index].damage.intersection(area)
  }
}

internal inline fn Backlog.shift(edit self, slot: Slot, dx: Int, dy: Int) {
  claim every other: Int {
    every p: Point {
      @has(other, p) == (old self).has(other, if other == slot { p.shifted(-dx, -dy) } else { p })
    }
  }

  index = @indexes[slot]
  if index != no_entry { @entries[index].damage.shift(dx, dy) }
}

// Takes a panel's damage out of an area.
internal inline fn Backlog.cut_from(self, slot: Slot, edit area: Region) {
  claim every p: Point { area.has(p) == ((old area).has(p) and not @has(slot, p)) }

  index = @indexes[slot]
  if index != no_entry { area.remove(@entries[index].damage) }
}

// Appends the rectangles of a panel's damage to a list.
internal inline fn Backlog.gather(self, slot: Slot, edit pieces: List<Rect>) {
  claim every p: Point {
    region.holds(pieces, p) == (region.holds(old pieces, p) or @has(slot, p))
  }

  index = @indexes[slot]
  if index != no_entry { pieces.extend(@entries[index].damage.rects) }
}

// Drops a panel's damage. The last entry takes its turn.
internal fn Backlog.forget(edit self, slot: Slot) {
  claim every other: Int {
    every p: Point {
      @has(other, p) == ((old self).has(other, p) and other != slot)
    }
  }

  index = @indexes[slot]
  if index == no_entry { return }
  @size -= 1
  @entries.swap(index, @size)
  @entries[@size].damage.clear()
  @indexes[@entries[index].slot] = index
  @indexes[slot] = no_entry
}

// If a panel's turn is later than this one, it takes this one, and those that it passes move back.
internal fn Backlog.move_up(edit self, slot: Slot, turn: Size) {
  claim every other: Int {
    every p: Point { @has(other, p) == (old self).has(other, p) }
  }

  while @indexes[slot] > turn {
    decreases @indexes[slot]

    @overtake(@indexes[slot])
  }
}

// Has the panel that has a turn trade it for the one before.
inline fn Backlog.overtake(edit self, turn: i32) {
  proved require 0 < turn < @size
  claim @turn_of((old @entries)[turn].slot) == turn - 1
  claim every other: Int {
    every p: Point { @has(other, p) == (old self).has(other, p) }
  }

  @entries.swap(turn - 1, turn)
  @indexes[@entries[turn].slot] = turn
  @indexes[@entries[turn - 1].slot] = turn - 1
}

// Returns the panel that has a turn, unless its damage has since been covered or redrawn.
internal inline fn Backlog.waiting(self, turn: Int) -> Slot? {
  proved require 0 <= turn < @size
  claim if result is some(slot) {
    @turn_of(slot) == turn and any p: Point { @has(slot, p) }
  }

  claim every slot: Int {
    every p: Point {
      if @turn_of(slot) == turn and @has(slot, p) { result == slot }
    }
  }

  if @entries[turn].damage.is_empty() { none } else { @entries[turn].slot }
}

// Lends `redraw` a panel's damage, measured from x, y, and then drops it, unless that fails.
internal inline fn Backlog.work_off<E>(
  edit self,
  slot: Slot,
  x: Int,
  y: Int,
  redraw: fn(Region) fails E,
) fails E {
  claim @size == old @size and every other: Int { @turn_of(other) == (old self).turn_of(other) }
  claim every other: Int {
    every p: Point {
      @has(other, p) == ((old self).has(other, p) and (fails or other != slot))
    }
  }

  edit damage = @entries[@indexes[slot]].damage
  damage.shift(-x, -y)
  redraw(damage) catch problem {
    damage.shift(x, y)
    fail problem
  }

  damage.clear()
}

// Takes away every panel's turn, once they've all had it.
internal fn Backlog.end_turns(edit self) {
  proved require every slot: Int {
    every p: Point { not @has(slot, p) }
  }

  claim @size == 0

  for entry in @entries[..@size] { @indexes[entry.slot] = no_entry }

  @size = 0
  if @entries.size > max_spare_entries { @entries.truncate(max_spare_entries) }
}

// The damage that's waiting for a repaint, in the order that the panels were first damaged.

import ./region { Region }
import ./stack { Slot }

// An entry's damage is empty if it has since been covered.
data Entry { slot: Slot, damage: Region }

// The entries after the first `size` are spare, and are kept for their regions' memory.
internal type Backlog {
  pub readonly size: Size = 0,
  entries: List<Entry> = [],
  // For each slot, the index of its entry.
  indexes: List<i32> = [],
}

const no_entry = -1
const max_spare_entries = 64

internal fn Backlog.new() -> Backlog { Backlog {} }

// Makes room for the next slot.
internal fn Backlog.add_slot(edit self) { @indexes.push(no_entry) }

internal inline fn Backlog.get(self, slot: Slot) -> edit Region? {
  index = @indexes[slot]
  if index == no_entry { none } else { @entries[index].damage }
}

// Gives a panel a turn if it has none, and returns the index of its entry.
inline fn Backlog.enter(edit self, slot: Slot) -> Int {
  if @indexes[slot] != no_entry { return @indexes[slot] }
  index = @size
  if index == @entries.size { @entries.push(Entry { slot, damage: Region() }) }
  @entries[index].slot = slot
  @indexes[slot] = i32(index)
  @size += 1
  index
}

internal fn Backlog.add(edit self, slot: Slot, area: Region) {
  index = @enter(slot)
  @entries[index].damage.add(area)
}

// Drops a panel's damage. The last entry takes its turn.
internal fn Backlog.forget(edit self, slot: Slot) {
  index = @indexes[slot]
  if index == no_entry { return }
  @size -= 1
  @entries.swap(index, @size)
  @entries[@size].damage.clear()
  @indexes[@entries[index].slot] = index
  @indexes[slot] = no_entry
}

// Calls `redraw` for each panel that has damage. If it fails, that panel keeps its damage, as do
// those that haven't had their turn.
internal inline fn Backlog.work_off<E>(edit self, redraw: fn(Slot, edit Region) fails E) fails E {
  for edit entry in @entries[..@size] {
    if entry.damage.is_empty() { continue }
    redraw(entry.slot, edit entry.damage)
    entry.damage.clear()
  }

  for entry in @entries[..@size] { @indexes[entry.slot] = no_entry }
  @size = 0
  if @entries.size > max_spare_entries { @entries.truncate(max_spare_entries) }
}

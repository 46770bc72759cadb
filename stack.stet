// The panels in stacking order, and which pixels each one shows and has to redraw. Nothing here
// touches a pixel, and everything is in the screen's positions unless it says otherwise. A family
// is a panel, which is its head, and all that's nested in it.
//
// This file has the stack's data and the calls that only read it. Each other job has a part.

part stack/slots, stack/stacking, stack/moving, stack/settling, stack/visible, stack/damage
part stack/turns, proofs/storage

import ./backlog { Backlog }
import ./changes { Changes }
import ./framebuffer { Color, Length }
import ./layers { Family, Layer, Layers, Search, Work }
import ./rect { Point, Rect }
import ./region { Region }
import ./scene { Scene, Seat, nobody }
import ./upkeep { Upkeep }

// Where all that's known of an open panel is kept, in each of several lists. It's used again once
// that panel is closed. The desktop's is 0.
internal type Slot = i32

// Refers to a panel of the screen that opened it. Once that panel is closed, it refers to nothing.
pub type Panel { internal readonly slot: Slot, generation: u32 }

Panel is Equal

data Node {
  // Counts the panels that the slot has had.
  generation: u32,
  is_open: Bool,
  is_hidden: Bool,
  parent: Slot,
  background: Color,
  level: Int,
  lineage: ProofOnly<List<Slot>>,
  // The whole panel, including what's cut off or covered.
  bounds: Rect,
  view: View,
}

internal type Stack {
  layers: Layers = Layers(),
  // For each slot, its node and its position in the layers. The positions are kept apart, since
  // many change at once.
  nodes: List<Node> = [],
  positions: List<i32> = [],
  free_slots: List<Slot> = [],
  // The part of each panel that's visible now, and doesn't yet show the right picture.
  backlog: Backlog = Backlog(),
  changes: Changes = Changes(),
  // These hold nothing of use, and only save allocating.
  spares: (Region, Region) = (Region(), Region()),
  // The ends of the levels that have ever been used, where a panel's place needs no search.
  lowest_level: Int = 0,
  highest_level: Int = 0,
}
  claim every node in @nodes { @lowest_level <= node.level <= @highest_level }

internal spec fn Stack.scene(self) -> Scene { scene_of(@layers, @nodes, @positions) }

internal spec fn Stack.is_valid(self) -> Bool {
  @is_arranged() and @is_cached() and is_all_visible(@backlog, @scene())
}

// Whether a pixel belongs to a panel, and has no need to be redrawn.
internal spec fn Stack.is_good(self, slot: Slot, p: Point) -> Bool {
  slot != nobody and @scene().owner(p) == slot and not @backlog.has(slot, p)
}

// Just those pixels are good that were good before, and still belong to the same panel.
internal spec fn Stack.keeps_good(self, before: Stack) -> Bool {
  every slot: Slot {
    every p: Point {
      @is_good(slot, p) == (@scene().owner(p) == slot and before.is_good(slot, p))
    }
  }
}

internal spec fn Stack.is_damaged(self, slot: Int, p: Point) -> Bool { @backlog.has(slot, p) }

internal spec fn Stack.slot_count(self) -> Int { @nodes.size }

// Whether a panel has been opened and then closed.
internal spec fn Stack.had(self, panel: Panel) -> Bool {
  @nodes.get(panel.slot) is some(node) and panel.generation <= node.generation and not @has(panel)
}

internal fn Stack.new(screen: Rect, background: Color) -> Stack {
  proved require screen.left == 0 and screen.top == 0
  claim result.is_valid() and result.scene().at(0).bounds == screen
  claim every slot: Slot { result.scene().is_open(slot) == (slot == 0) }
  claim every p: Point { not result.is_good(0, p) }
  claim result.slot_count() == 1 and result.scene().at(0).level == 0

  var stack = Stack {}
  stack.add_layer(0, 0, screen, screen.intersection(screen), background, 0)
  stack.backlog.add(0, Region.of(screen))
  stack
}

internal fn Stack.has(self, panel: Panel) -> Bool {
  @nodes.get(panel.slot) is some(node) and node.is_open and node.generation == panel.generation
}

// This and the methods below take only slots that are in use.
internal fn Stack.panel(self, slot: Slot) -> Panel {
  Panel { slot, generation: @nodes[slot].generation }
}

internal fn Stack.parent(self, slot: Slot) -> Slot? {
  if slot == 0 { none } else { @nodes[slot].parent }
}

internal fn Stack.bounds(self, slot: Slot) -> Rect { @nodes[slot].bounds }

internal fn Stack.level(self, slot: Slot) -> Int { @nodes[slot].level }

internal fn Stack.is_hidden(self, slot: Slot) -> Bool { @nodes[slot].is_hidden }

// Returns a panel's children, from back to front.
internal fn Stack.children(self, parent: Slot) -> List<Panel> {
  proved require @is_arranged() and @scene().is_open(parent)
  claim @are_children(result, parent, @layers.count())

  family = @family(parent)
  var children = List<Panel>(), next = family.start + 1
  while next < family.end {
    invariant @scene().is_gap(next, parent) and @are_children(children, parent, next)
    decreases family.end - next

    child = @layers.slot(next)
    children.push(@panel(child))
    next = @family(child).end
    proof scene.end_is_gap(@scene(), next, child, parent)
  }

  children
}

// Whether these are the children whose positions are less than `end`, from back to front.
internal spec fn Stack.are_children(self, panels: [Panel], parent: Slot, end: Int) -> Bool {
  (every panel: Panel {
    panels.has(panel)
      == (@has(panel)
        and @scene().is_child(panel.slot, parent)
        and @scene().at(panel.slot).position < end)
  })
    and every j in 0..panels.size {
      every i in 0..j { @scene().is_behind(panels[i].slot, panels[j].slot) }
    }
}

// Returns the topmost panel at a position, or none if that's off the screen.
internal fn Stack.panel_at(self, x: Int, y: Int) -> Panel? {
  proved require @is_valid()
  claim if result is some(panel) {
    @has(panel) and panel.slot == @scene().owner(Point { x, y })
  } else {
    @scene().owner(Point { x, y }) == nobody
  }

  // Every clip's edges fit in 32 bits.
  (low, high) = (Int(i32.min_value()), Int(i32.max_value()))
  if not (low <= x < high and low <= y < high) { return none }
  @panel(@layers.slot(try @layers.last_overlapping(@layers.size(), Rect(x, y, 1, 1))))
}

// Returns the panel's frame, in its parent's positions.
internal fn Stack.frame(self, slot: Slot) -> Rect {
  proved require @is_arranged() and @scene().is_open(slot)
  claim @scene().has_frame(slot, result)

  corner = @bounds(@parent(slot) else return @bounds(slot))
  @bounds(slot).shifted(-corner.left, -corner.top)
}

fn Stack.family(self, slot: Slot) -> Family {
  proved require @is_arranged() and @scene().is_open(slot)
  claim @is_family(result, slot)

  proof layers_nest(@layers, @scene())
  prove every other: Slot {
    if @scene().is_open(other) {
      @layers.is_in_family(@scene().at(other).position, @positions[slot])
        == @scene().is_within(other, slot)
    }
  } by {
    depths_show_families(@layers, @scene(), other, slot)
  }

  @layers.family(@positions[slot])
}

fn Stack.renumber(edit self, start: Int, end: Int) {
  claim @positions.size == old @positions.size
  claim has_numbered(start, end, @layers, @positions, old @positions)

  for at, slot in @layers.slots(start, end) { @positions[slot] = i32(start + at) }
}

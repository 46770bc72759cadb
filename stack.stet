// The panels in stacking order, and which pixels each one shows and has to redraw. Nothing here
// touches a pixel, and everything is in the screen's positions unless it says otherwise.
//
// A change to a panel only works out which pixels its family (the panel and all that's nested in
// it) has won and lost, and passes those on as damage. The visible regions that it has put in doubt
// are brought up to date when they're next needed, since most change again before that.

import idmap { Id, IdMap }
import ./changes { Changes }
import ./framebuffer { Color, Length }
import ./layers { Family, Layers }
import ./rect { Rect }
import ./region { Region }

// Refers to a panel of the screen that opened it. Once that panel is closed, it refers to nothing.
pub type Panel { id: Id<Node> }

Panel is Equal

// What becomes of a panel's picture when its size changes.
//
// With `redraw_all`, it all has to be drawn again. With `keep_corner`, it stays fixed to the top
// left corner, and only what's new is drawn, along with a border this wide inside each edge (right
// or bottom) that moved.
pub type Resizing = redraw_all | keep_corner(Length)

internal data Node {
  // The panel's index in the layers.
  position: Int,
  parent: Panel?,
  // The whole panel, including what's cut off or covered.
  bounds: Rect,
  background: Color,
  // Where this panel was the topmost one after `changes_seen` changes, so its children are left
  // out.
  visible: Region = Region(),
  changes_seen: Int,
  // The part of the panel that's visible now, and doesn't yet show the right picture.
  damage: Region = Region(),
}

internal type Stack {
  // The desktop is first.
  layers: Layers,
  nodes: IdMap<Node>,
  // Has every panel with damage, and maybe some whose damage has since been covered.
  damaged: Set<Panel>,
  changes: Changes = Changes(),
}

internal fn Stack.new(screen: Rect, background: Color) -> Stack {
  var nodes = IdMap<Node>.new()
  all = Region.of(screen)
  id = nodes.add(Node {
    position: 0,
    parent: none,
    bounds: screen,
    background,
    visible: all,
    changes_seen: 0,
    damage: all,
  })

  desktop = Panel { id }
  var order = Layers()
  order.insert(0, desktop, 0, screen.intersection(screen))
  Stack { layers: order, nodes, damaged: Set.of([desktop]) }
}

internal fn Stack.desktop(self) -> Panel { @layers.panels[0] }

internal fn Stack.has(self, panel: Panel) -> Bool { @nodes.has(panel.id) }

// This and the methods below take only panels that are open.
internal fn Stack.node(self, panel: Panel) -> edit Node { @nodes.at(panel.id) }

// Returns the topmost panel at a position, or none if that's off the screen.
internal fn Stack.panel_at(self, x: Int, y: Int) -> Panel? {
  tested claim (result is none)
    == every position in 0..@layers.size() { not @layers.clip(position).contains(x, y) }
  tested claim every position, panel in @layers.panels {
    if @layers.clip(position).contains(x, y)
        and every front in position + 1..@layers.size() { not @layers.clip(front).contains(x, y) } {
      result == panel
    }
  }

  if not (0 <= x < i32.max_value() and 0 <= y < i32.max_value()) { return none }
  @layers.panels[try @layers.last_overlapping(@layers.size(), Rect(x, y, 1, 1))]
}

// Opens a panel in front of its parent's other children. The frame is in the parent's positions.
internal fn Stack.open(edit self, parent: Panel, frame: Rect, background: Color) -> Panel {
  (outer, corner) = (@node(parent).position, @node(parent).bounds)
  position = @family(parent).end
  bounds = frame.shifted(corner.left, corner.top)
  panel = Panel {
    id: @nodes.add(Node { position, parent, bounds, background, changes_seen: @changes.count }),
  }

  clip = bounds.intersection(@layers.clip(outer))
  @layers.insert(position, panel, @layers.depth(outer) + 1, clip)
  @renumber(position, @layers.size())

  @changes.add(clip)
  shown = @layers.uncovered(clip, position + 1)
  @cover_damage(position, shown)
  @expose(panel, shown)
  panel
}

// Closes a panel with its family, and returns them all.
internal fn Stack.close(edit self, panel: Panel) -> List<Panel> {
  family = @family(panel)
  shown = @shown_by(family)
  @changes.add(@layers.clip(family.start))
  closed = copy @layers.panels[family.start..family.end]
  for each in closed {
    _ = @nodes.remove(each.id)
    _ = @damaged.swap_remove(each)
  }

  @layers.remove(family)
  @renumber(family.start, @layers.size())
  @give_away(family.start, shown)
  closed
}

// Returns the panel's frame, in its parent's positions.
internal fn Stack.frame(self, panel: Panel) -> Rect {
  node = @node(panel)
  corner = @node(node.parent else return node.bounds).bounds
  node.bounds.shifted(-corner.left, -corner.top)
}

// Moves a panel with its family, and resizes it. Returns the pixels that are still good once
// they've been copied from where they were, which the caller has to do.
internal fn Stack.set_frame(edit self, panel: Panel, frame: Rect, resizing: Resizing) -> Region {
  before = @frame(panel)
  (dx, dy) = (frame.left - before.left, frame.top - before.top)
  if before.width() != frame.width() or before.height() != frame.height() {
    for area in spoiled_by_resizing(before, frame, resizing) { @invalidate(panel, area) }
  }

  family = @family(panel)
  shown_before = @shown_by(family)
  @changes.add(@layers.clip(family.start))
  edit bounds = @node(panel).bounds
  bounds = Rect(bounds.left, bounds.top, frame.width(), frame.height())

  // A parent comes before its children, so its clip is ready when they need it.
  for position in family.start..family.end {
    edit node = @nodes.at(@layers.panels[position].id)
    node.bounds = node.bounds.shifted(dx, dy)
    node.damage.shift(dx, dy)
    (moved, parent) = (node.bounds, node.parent else panic("the desktop is never moved"))
    @layers.set_clip(position, moved.intersection(@layers.clip(@node(parent).position)))
  }

  @settle(family, family.start, shown_before, dx, dy)
}

// Puts a panel's family in front of `behind`'s. That's a sibling, or for the very front, the
// parent.
internal fn Stack.place_after(edit self, panel: Panel, behind: Panel) {
  @restack(panel, @family(behind).end)
}

// Puts a panel's family behind all of its siblings.
internal fn Stack.place_first(edit self, panel: Panel, parent: Panel) {
  @restack(panel, @node(parent).position + 1)
}

// Moves a panel's family to just before the layer that's now at `gap`.
fn Stack.restack(edit self, panel: Panel, gap: Int) {
  family = @family(panel)
  if family.start <= gap <= family.end { return }
  shown_before = @shown_by(family)
  if gap < family.start {
    @layers.exchange(gap, family.start, family.end)
  } else {
    @layers.exchange(family.start, family.end, gap)
  }

  @renumber(min(gap, family.start), max(gap, family.end))
  _ = @settle(@family(panel), max(gap, family.end), shown_before, 0, 0)
}

// Returns the two parts of a picture, in its own positions, that a resize can't keep.
fn spoiled_by_resizing(before: Rect, after: Rect, resizing: Resizing) -> [Rect; 2] {
  var spoiled = [rect.nowhere; 2]
  border = match resizing {
    :redraw_all => max(before.width(), before.height())
    :keep_corner(width) => width
  }

  if before.width() != after.width() {
    spoiled[0] = Rect { ..rect.everywhere, left: min(before.width(), after.width()) - border }
  }

  if before.height() != after.height() {
    spoiled[1] = Rect { ..rect.everywhere, top: min(before.height(), after.height()) - border }
  }

  spoiled
}

// The area is in the panel's own positions.
internal fn Stack.invalidate(edit self, panel: Panel, area: Rect) {
  changed = @visible_in(panel, area)
  if not changed.is_empty() { @expose(panel, changed) }
}

// Moves the picture inside an area of a panel, which is in the panel's own positions. Returns the
// pixels that the caller has to copy, as `set_frame` does.
internal fn Stack.scroll(edit self, panel: Panel, area: Rect, dx: Int, dy: Int) -> Region {
  view = @visible_in(panel, area)
  edit node = @nodes.at(panel.id)
  var good = view.without(node.damage)
  good.shift(dx, dy)
  node.damage.remove(view)
  node.damage.add(view.without(good))
  if not node.damage.is_empty() { @damaged.add(panel) }
  view.intersection(good)
}

// Calls `redraw` for each panel that has damage. If it fails, that panel keeps its damage, as do
// those that haven't had their turn.
internal fn Stack.repair<E>(edit self, redraw: fn(Panel, Node) fails E) fails E {
  for panel in @damaged {
    edit node = @nodes.at(panel.id)
    if node.damage.is_empty() { continue }
    redraw(panel, node)
    node.damage = Region()
  }

  @damaged.clear()
}

// Turns an area in the panel's own positions into the screen's. It's cut to the panel first, so it
// can't overflow however large it is.
fn Node.on_screen(self, area: Rect) -> Rect {
  area.intersection(Rect(0, 0, @bounds.width(), @bounds.height()))
    .shifted(@bounds.left, @bounds.top)
}

// Returns one of the panel's regions in the panel's own positions.
internal fn Node.in_own_positions(self, take region: Region) -> Region {
  var own = take region
  own.shift(-@bounds.left, -@bounds.top)
  own
}

fn Stack.family(self, panel: Panel) -> Family { @layers.family(@node(panel).position) }

fn Stack.renumber(edit self, start: Int, end: Int) {
  for position in start..end { @nodes.at(@layers.panels[position].id).position = position }
}

// Returns the pixels that belong to a family.
fn Stack.shown_by(self, family: Family) -> Region {
  @layers.uncovered(@layers.clip(family.start), family.end)
}

// Returns the pixels where a panel is the topmost one.
internal fn Stack.visible(self, panel: Panel) -> Region {
  node = @node(panel)
  doubtful = @changes.since(node.changes_seen, @layers.clip(node.position))
  var visible = copy node.visible
  refresh(edit visible, @layers, node.position, doubtful)
  visible
}

// Returns the visible part of an area, which is in the panel's own positions.
fn Stack.visible_in(edit self, panel: Panel, own_area: Rect) -> Region {
  edit node = @nodes.at(panel.id)
  clip = @layers.clip(node.position)
  area = node.on_screen(own_area).intersection(clip)
  if area.is_empty() { return Region() }
  doubtful = @changes.since(node.changes_seen, clip)

  // Children can cut a region into a great many pieces, so it isn't worked out for the sake of a
  // few.
  if not area.covers(doubtful) and @layers.has_children(node.position) {
    if not area.overlaps(doubtful) { return node.visible.within(area) }
    return @layers.uncovered(area, node.position + 1)
  }

  refresh(edit node.visible, @layers, node.position, doubtful)
  node.changes_seen = @changes.count
  node.visible.within(area)
}

// Works out the doubtful part of a layer's visible region again. If the layer's clip has changed,
// all of the new one is doubtful.
fn refresh(edit visible: Region, order: Layers, position: Int, doubtful: Rect) {
  if doubtful == order.clip(position) {
    visible = order.uncovered(doubtful, position + 1)
  } else if not doubtful.is_empty() {
    visible.remove_rect(doubtful)
    visible.add(order.uncovered(doubtful, position + 1))
  }
}

// Works out the damage after a family's layers have changed, and its pictures and their damage have
// moved by dx and dy. What it has lost goes to the layers before `heirs_end`. Returns where its
// good pixels now belong.
//
// A pixel of the family's picture that shows both before and after belongs to the same member, so
// members that are still showing what they did needn't be looked at.
fn Stack.settle(
  edit self,
  family: Family,
  heirs_end: Int,
  take shown_before: Region,
  dx: Int,
  dy: Int,
) -> Region {
  @changes.add(@layers.clip(family.start))
  shown = @shown_by(family)
  had_damage = not @damaged.is_empty()
  if had_damage { @cover_damage(family.start, shown.without(shown_before)) }
  @give_away(heirs_end, shown_before.without(shown))

  var moved = take shown_before
  moved.shift(dx, dy)
  var kept = shown.intersection(moved)
  if had_damage {
    for position in family.start..family.end {
      edit node = @nodes.at(@layers.panels[position].id)
      if node.damage.is_empty() { continue }
      node.damage = node.damage.intersection(shown)
      kept.remove(node.damage)
    }
  }

  @give_away(family.end, shown.without(moved))
  kept
}

// Divides an area among the layers before `end`, so that each pixel goes to the frontmost that
// holds it.
inline fn divide(order: Layers, end: Int, take area: Region, receive: fn(Panel, Region)) {
  var rest = take area, next = end
  bounds = rest.bounds()
  while not rest.is_empty() {
    next = order.last_overlapping(next, bounds) else panic("the desktop holds every pixel")
    clip = order.clip(next)
    if not rest.overlaps(clip) { continue }
    receive(order.panels[next], rest.within(clip))
    rest.remove_rect(clip)
  }
}

// Takes an area that the family at `position` has just covered out of the damage behind it.
fn Stack.cover_damage(edit self, position: Int, take area: Region) {
  divide(@layers, position, area, (panel, share) => @nodes.at(panel.id).damage.remove(share))
}

// Damages an area in the layers before `end` that are now on top there.
fn Stack.give_away(edit self, end: Int, take area: Region) {
  divide(@layers, end, area, (panel, share) => {
    @nodes.at(panel.id).damage.add(share)
    @damaged.add(panel)
  })
}

fn Stack.expose(edit self, panel: Panel, area: Region) {
  @node(panel).damage.add(area)
  @damaged.add(panel)
}

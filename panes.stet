// A window system in which overlapping panels share one framebuffer.
//
// No panel has a picture stored behind it. The screen keeps track of which pixels each panel shows,
// and `repaint` asks the owners to draw those that were uncovered or have changed.

pub module

import ./canvas
import ./framebuffer { Framebuffer }
import ./pointer
import ./rect
import ./region
import ./scene { Scene, nobody }
import ./stack { Slot, Stack }

pub type Point = rect.Point

pub type Action = pointer.Action
pub type Button = pointer.Button
pub type Canvas = canvas.Canvas
pub type Color = framebuffer.Color
pub type Coordinate = framebuffer.Coordinate
pub type Delivery = pointer.Delivery
pub type Extent = canvas.Extent
pub type Length = framebuffer.Length
pub type Panel = stack.Panel
pub type PointerEvent = pointer.PointerEvent
pub type Rect = rect.Rect
pub type Region = region.Region
pub type Resizing = stack.Resizing
pub type Scale = canvas.Scale
pub type Traffic = framebuffer.Traffic

// Returns the area that `Canvas.text` would draw in, which is what to invalidate when a text
// changes.
pub fn text_area(x: Int, y: Int, text: Str, scale: Scale = 1) -> Rect {
  canvas.text_area(x, y, text, scale)
}

// Why a call was refused. A call that's refused changes nothing.
pub type Problem =
  | closed
  | is_desktop
  | bad_frame
  | not_sibling
  | grab_held
  | grab_not_held
  | other_level

Problem is Shown {
  fn text(self) -> Text {
    match self {
      :closed => "the panel has been closed"
      :is_desktop =>
        "the desktop can't be moved, resized, stacked, hidden, shown, closed or given a level"
      :bad_frame =>
        "a panel's position and size must fit in 32 bits, and its size can't be negative"
      :not_sibling => "a panel can only be stacked on another that has the same parent"
      :grab_held => "another panel holds the grab"
      :grab_not_held => "the panel doesn't hold the grab"
      :other_level => "a panel can only be stacked on another that has the same level"
    }
  }
}

// A framebuffer and the panels on it. Each panel holds a Content, which is whatever its owner needs
// in order to draw it.
pub type Screen<Content: Owned> {
  // The panel that fills the screen behind all the others.
  pub readonly desktop: Panel,
  // The panel that holds the grab, if any.
  pub readonly grabber: Panel? = none,
  stack: Stack,
  // For each slot, the content of the panel that's in it.
  contents: List<Content?>,
  framebuffer: Framebuffer,
}
  // The panels are stacked and clipped as scene.stet says, and all damage is in sight.
  claim @stack.is_valid()
  claim @scene().at(0).bounds == @framebuffer.bounds()
  claim every slot: Slot {
    if @scene().is_open(slot) { @scene().has_fitting_frame(slot) }
  }
  claim @contents.size == @stack.slot_count()
  claim @desktop.slot == 0 and @stack.has(@desktop) and @scene().at(0).level == 0
  // A grab never outlives its panel.
  claim if @grabber is some(holder) { @stack.has(holder) }
  // Only `open` and `close` change which panels are open, and a closed one stays closed.
  claim every pub method except [open, close, content] {
    every panel: Panel { @is_open(panel) == (old self).is_open(panel) }
  }
  claim every pub method except [content] {
    every panel: Panel {
      if (old self).has_closed(panel) { @has_closed(panel) }
    }
  }
  // These are the only calls that change or move a picture, or draw.
  claim every pub method except [move, resize, set_frame, invalidate, scroll, repaint, content] {
    every slot: Slot {
      every p: Point { @keeps_pixel(slot, p, p, old self) }
    }
  }
  // These are the only calls that open, close, move, stack, hide or show anything.
  claim every pub method except [
    open,
    close,
    move,
    resize,
    set_frame,
    raise,
    lower,
    place_above,
    swap,
    set_level,
    hide,
    show,
    content,
  ] { @scene() == (old self).scene() }
  // A panel keeps the content that it was opened with, unless its owner edits it.
  claim every pub method except [content] {
    every panel: Panel {
      if (old self).is_open(panel) and @is_open(panel) {
        identical(@contents[panel.slot], (old @contents)[panel.slot])
      }
    }
  }
  // Nothing else starts a grab, ends it or hands it to another panel. `content` is listed only
  // because it lends a place, and that place is the owner's own content.
  claim every pub method except [grab, release_grab, close, content] { @grabber == old @grabber }

internal spec fn Screen.scene(self) -> Scene { @stack.scene() }

internal spec fn Screen.panel_in(self, slot: Slot) -> Panel { @stack.panel(slot) }

spec fn Screen.has_content(self, slot: Slot, content: Content) -> Bool {
  0 <= slot < @contents.size and @contents[slot] is some(held) and identical(held, content)
}

// Whether a panel has been opened and then closed.
internal spec fn Screen.has_closed(self, panel: Panel) -> Bool { @stack.had(panel) }

// Returns the color at a position of a panel's picture, which is measured from the panel's corner.
// It's none unless the screen shows that pixel, and isn't waiting for the owner to draw it.
spec fn Screen.picture(self, slot: Slot, p: Point) -> Color? {
  spot = @scene().screen_position(slot, p)
  if @stack.is_good(slot, spot) { @framebuffer.color(spot) } else { none }
}

// Whether a pixel of a panel's picture is in sight, and its owner has yet to draw it.
spec fn Screen.lacks(self, slot: Slot, p: Point) -> Bool {
  @scene().is_open(slot)
    and @scene().owner(@scene().screen_position(slot, p)) == slot
    and @picture(slot, p) is none
}

spec fn Screen.is_request(self, slot: Slot, surface: Canvas) -> Bool {
  surface.lies_at(@scene().at(slot).bounds)
    and every p: Point { surface.damage.has(p) == @lacks(slot, p) }
}

// A pixel of a picture is the one that was at `source`, if it's still in sight. So it only has to
// be drawn if that wasn't on the screen, or if there's no source.
spec fn Screen.keeps_pixel(
  self,
  slot: Slot,
  p: Point,
  source: Point?,
  before: Screen<Content>,
) -> Bool {
  is_visible = @scene().owner(@scene().screen_position(slot, p)) == slot
  @picture(slot, p)
    == if is_visible and source is some(from) { before.picture(slot, from) } else { none }
}

// The content and the background are the desktop's.
pub fn Screen.new(
  width: Length,
  height: Length,
  take content: Content,
  background: Color = 0,
) -> Screen<Content> {
  claim result.bounds() == Rect(0, 0, width, height) and result.grabber is none
  claim every slot: Slot { result.scene().is_open(slot) == (slot == 0) }
  claim every p: Point { result.picture(0, p) is none }
  claim result.has_content(0, content)

  panels = Stack(Rect(0, 0, width, height), background)
  var contents = List<Content?>()
  contents.push(content)
  Screen {
    desktop: panels.panel(0),
    stack: panels,
    contents,
    framebuffer: Framebuffer(width, height),
  }
}

// Opens a panel inside `parent`, at the front of its level. Among one parent's children, a higher
// level is always in front of a lower. The frame is measured from the parent's corner, and whatever
// sticks out of the parent is cut off.
pub fn Screen.open(
  edit self,
  parent: Panel,
  frame: Rect,
  take content: Content,
  background: Color = 0,
  level: Int = 0,
) -> Panel fails Problem {
  claim terminates
  claim succeeds == ((old self).is_open(parent) and is_frame(frame))
  claim if fails { identical(self, old self) }
  claim if succeeds {
    @scene().has_opened(result.slot, parent.slot, frame, level, (old self).scene())
      and @has_content(result.slot, content)
  }

  claim if succeeds {
    not (old self).is_open(result) and not (old self).has_closed(result) and every other: Panel {
      @is_open(other) == (other == result or (old self).is_open(other))
    }
  }

  @check_open(parent)
  check_frame(frame)
  slot = @stack.open(parent.slot, frame, background, level)
  if slot < @contents.size { @contents[slot] = content } else { @contents.push(content) }
  @stack.panel(slot)
}

// Closes a panel and all that's nested in it, and drops their contents. If one of them holds the
// grab, that ends.
pub fn Screen.close(edit self, panel: Panel) fails Problem {
  claim terminates
  claim succeeds == (old self).is_movable(panel)
  claim if fails { identical(self, old self) }
  claim if succeeds { @scene().has_closed(panel.slot, (old self).scene()) }
  claim if succeeds {
    every other: Panel {
      if (old self).is_open(other) and (old self).scene().is_within(other.slot, panel.slot) {
        @has_closed(other)
      } else {
        @is_open(other) == (old self).is_open(other)
      }
    }
  }

  claim if succeeds
      and old @grabber is some(holder)
      and (old self).scene().is_within(holder.slot, panel.slot) {
    @grabber is none
  } else {
    @grabber == old @grabber
  }

  @check_movable(panel)
  for closed in @stack.close(panel.slot) { @contents[closed] = none }
  if @grabber is some(holder) and not @stack.has(holder) { @grabber = none }
}

// Moves a panel, with all that's nested in it, to a position in its parent. Its pixels are copied
// at once, so its owner only has to draw those that weren't showing before. It's refused as
// `set_frame` would be.
pub fn Screen.move(edit self, panel: Panel, x: Int, y: Int) fails Problem {
  claim terminates
  claim if fails { identical(self, old self) }
  claim succeeds == ((old self).is_movable(panel) and is_coordinate(x) and is_coordinate(y))
  claim if fails problem { problem == (old self).frame_problem(panel) }
  claim if succeeds {
    any frame: Rect {
      frame.left == x
        and frame.top == y
        and is_same_size(frame, (old self).scene().at(panel.slot).bounds)
        and @has_set_frame(panel, frame, :redraw_all, old self)
    }
  }

  @check_movable(panel)
  frame = @frame(panel)
  @set_frame(panel, checked_rect(x, y, frame.width(), frame.height()))
}

// Resizes a panel, and leaves its top left corner and its children where they are. It's refused as
// `set_frame` would be.
pub fn Screen.resize(
  edit self,
  panel: Panel,
  width: Int,
  height: Int,
  resizing: Resizing = :redraw_all,
) fails Problem {
  claim terminates
  claim if fails { identical(self, old self) }
  claim succeeds == ((old self).is_movable(panel) and is_length(width) and is_length(height))
  claim if fails problem { problem == (old self).frame_problem(panel) }
  claim if succeeds {
    any frame: Rect {
      frame.right - frame.left == width
        and frame.bottom - frame.top == height
        and @scene().at(panel.slot).bounds.corner()
          == (old self).scene().at(panel.slot).bounds.corner()
        and @has_set_frame(panel, frame, resizing, old self)
    }
  }

  @check_movable(panel)
  frame = @frame(panel)
  @set_frame(panel, checked_rect(frame.left, frame.top, width, height), resizing)
}

// Moves and resizes a panel in one step.
pub fn Screen.set_frame(edit self, panel: Panel, frame: Rect, resizing: Resizing = :redraw_all)
    fails Problem {
  claim terminates
  claim succeeds == ((old self).is_movable(panel) and is_frame(frame))
  claim if fails problem { problem == (old self).frame_problem(panel) }
  claim if fails { identical(self, old self) }
  claim if succeeds { @has_set_frame(panel, frame, resizing, old self) }

  @check_movable(panel)
  check_frame(frame)
  before = @stack.frame(panel.slot)
  kept = @stack.set_frame(panel.slot, frame, resizing)
  @framebuffer.slide(kept, frame.left - before.left, frame.top - before.top)

  spec (now, was) = (@scene(), (old self).scene())
  spec (dx, dy) = (frame.left - before.left, frame.top - before.top)
  prove now.at(panel.slot).bounds.corner() == was.at(panel.slot).bounds.corner().shifted(dx, dy)

  // The slide has brought each good pixel from where its panel had it.
  prove every slot: Slot {
    every p: Point {
      if @stack.is_good(slot, p) {
        @framebuffer.color(p) == (old @framebuffer).color(now.source(slot, p, panel.slot, dx, dy))
      }
    }
  }

  prove every slot: Slot {
    every p: Point {
      now.source(slot, now.screen_position(slot, p), panel.slot, dx, dy)
        == was.screen_position(slot, p)
    }
  }
}

// Puts a panel at the front of its level.
pub fn Screen.raise(edit self, panel: Panel) fails Problem {
  claim terminates
  claim succeeds == (old self).is_movable(panel)
  claim if fails { identical(self, old self) }
  claim if succeeds {
    @scene().has_put_last(panel.slot, (old self).level_of(panel), (old self).scene())
  }

  @check_movable(panel)
  @stack.place_last(panel.slot, @stack.level(panel.slot))
}

// Puts a panel at the back of its level.
pub fn Screen.lower(edit self, panel: Panel) fails Problem {
  claim terminates
  claim succeeds == (old self).is_movable(panel)
  claim if fails { identical(self, old self) }
  claim if succeeds { @scene().has_put_first(panel.slot, (old self).scene()) }

  @check_movable(panel)
  @stack.place_first(panel.slot)
}

// Puts a panel directly in front of another that has the same parent and the same level.
pub fn Screen.place_above(edit self, panel: Panel, sibling: Panel) fails Problem {
  claim terminates
  claim succeeds == (@are_siblings(panel, sibling) and @level_of(panel) == @level_of(sibling))
  claim if fails problem { (problem == :other_level) == @are_siblings(panel, sibling) }
  claim if fails { identical(self, old self) }
  claim if succeeds {
    @scene().has_put_after(panel.slot, sibling.slot, (old self).scene())
  }

  @check_stackable(panel, sibling)
  @stack.place_after(panel.slot, sibling.slot)
}

// Has two panels trade places in the stack, each with all that's nested in it. Neither moves on the
// screen. It's refused as `place_above` would be.
pub fn Screen.swap(edit self, panel: Panel, sibling: Panel) fails Problem {
  claim terminates
  claim succeeds == (@are_siblings(panel, sibling) and @level_of(panel) == @level_of(sibling))
  claim if fails problem { problem == (old self).stacking_problem(panel, sibling) }
  claim if fails { identical(self, old self) }
  claim if succeeds {
    @scene().has_swapped(panel.slot, sibling.slot, (old self).scene())
  }

  @check_stackable(panel, sibling)
  @stack.swap(panel.slot, sibling.slot)
}

// Puts a panel at the front of another level. If it already has that level, nothing changes.
pub fn Screen.set_level(edit self, panel: Panel, level: Int) fails Problem {
  claim terminates
  claim succeeds == (old self).is_movable(panel)
  claim if fails problem { problem == (old self).panel_problem(panel) }
  claim if fails or level == (old self).level_of(panel) {
    identical(self, old self)
  } else {
    @scene().has_put_last(panel.slot, level, (old self).scene())
  }

  @check_movable(panel)
  if level != @stack.level(panel.slot) { @stack.place_last(panel.slot, level) }
}

// Takes a panel out of sight, with all that's nested in it. It stays open and keeps its place, and
// every call still works on it. A grab doesn't end.
pub fn Screen.hide(edit self, panel: Panel) fails Problem {
  claim terminates
  claim succeeds == (old self).is_movable(panel)
  claim if fails problem { problem == (old self).panel_problem(panel) }
  claim if fails or (old self).scene().at(panel.slot).is_hidden {
    identical(self, old self)
  } else {
    @scene().has_set_hidden(panel.slot, true, (old self).scene())
  }

  @check_movable(panel)
  if not @stack.is_hidden(panel.slot) { @stack.set_hidden(panel.slot, true) }
}

// Brings a hidden panel back, at its place in the stack. Any panel that was hidden separately,
// inside it or around it, stays hidden.
pub fn Screen.show(edit self, panel: Panel) fails Problem {
  claim terminates
  claim succeeds == (old self).is_movable(panel)
  claim if fails problem { problem == (old self).panel_problem(panel) }
  claim if fails or not (old self).scene().at(panel.slot).is_hidden {
    identical(self, old self)
  } else {
    @scene().has_set_hidden(panel.slot, false, (old self).scene())
  }

  @check_movable(panel)
  if @stack.is_hidden(panel.slot) { @stack.set_hidden(panel.slot, false) }
}

// Returns where a panel is, measured from its parent's corner.
pub fn Screen.frame(self, panel: Panel) -> Rect fails Problem {
  claim succeeds == @is_open(panel)
  claim if succeeds { @scene().has_frame(panel.slot, result) }

  @check_open(panel)
  @stack.frame(panel.slot)
}

pub fn Screen.level(self, panel: Panel) -> Int fails Problem {
  claim succeeds == @is_open(panel)
  claim if fails problem { problem == :closed }
  claim if succeeds { result == @level_of(panel) }

  @check_open(panel)
  @stack.level(panel.slot)
}

// Says whether a panel was hidden itself, whatever the panels that it's nested in are.
pub fn Screen.is_hidden(self, panel: Panel) -> Bool fails Problem {
  claim succeeds == @is_open(panel)
  claim if fails problem { problem == :closed }
  claim if succeeds { result == @scene().at(panel.slot).is_hidden }

  @check_open(panel)
  @stack.is_hidden(panel.slot)
}

// Returns the panels that were opened directly inside this one, from back to front, hidden or not.
pub fn Screen.children(self, panel: Panel) -> List<Panel> fails Problem {
  claim terminates
  claim succeeds == @is_open(panel)
  claim if fails problem { problem == :closed }
  claim if succeeds {
    every child: Panel {
      result.has(child) == (@is_open(child) and @scene().is_child(child.slot, panel.slot))
    }
  }

  claim if succeeds {
    every j in 0..result.size {
      every i in 0..j { @scene().is_behind(result[i].slot, result[j].slot) }
    }
  }

  @check_open(panel)
  @stack.children(panel.slot)
}

pub fn Screen.is_open(self, panel: Panel) -> Bool { @stack.has(panel) }

// Returns the content itself, to read or edit. After an edit that changes how the panel looks, call
// `invalidate`.
pub fn Screen.content(self, panel: Panel) -> edit Content fails Problem {
  @check_open(panel)
  @contents[panel.slot] else panic("an open panel has content")
}

// Returns the pixels that a panel shows, measured from the screen's corner.
pub fn Screen.visible(self, panel: Panel) -> Region fails Problem {
  claim terminates
  claim succeeds == @is_open(panel)
  claim if succeeds {
    every p: Point { result.has(p) == (@scene().owner(p) == panel.slot) }
  }

  @check_open(panel)
  @stack.visible(panel.slot)
}

// Says that part of a panel's picture has changed, or all of it if no area is given. The area is
// measured from the panel's corner.
pub fn Screen.invalidate(edit self, panel: Panel, area: Rect = rect.everywhere) fails Problem {
  claim terminates
  claim succeeds == @is_open(panel)
  claim if fails { identical(self, old self) }
  claim if succeeds {
    every slot: Slot {
      every p: Point {
        @keeps_pixel(slot, p, if slot == panel.slot and area.has(p) { none } else { p }, old self)
      }
    }
  }

  @check_open(panel)
  @stack.invalidate(panel.slot, area)
}

// Says that the picture inside an area of a panel has moved by dx and dy, as a log or a chart does.
// The pixels are copied at once, so the owner only has to draw those that scroll into view. The
// panel's children stay where they are.
pub fn Screen.scroll(edit self, panel: Panel, area: Rect, dx: Coordinate, dy: Coordinate)
    fails Problem {
  claim terminates
  claim succeeds == @is_open(panel)
  claim if fails { identical(self, old self) }
  claim if succeeds {
    every slot: Slot {
      every p: Point {
        from = p.shifted(-dx, -dy)
        source = if slot != panel.slot or not area.has(p) {
          p
        } else if area.has(from) {
          from
        } else {
          none
        }

        @keeps_pixel(slot, p, source, old self)
      }
    }
  }

  @check_open(panel)
  @framebuffer.slide(@stack.scroll(panel.slot, area, dx, dy), dx, dy)
}

// Brings the framebuffer up to date. For each panel that has damage, it fills the damage with the
// panel's background and calls `draw` once. If `draw` fails, that panel keeps all of its damage for
// the next repaint, and the rest are still drawn. The repaint then fails with the first failure.
pub fn Screen.repaint<Content: Owned, E>(edit self, draw: fn(Content, edit Canvas) fails E)
    fails E {
  // No pixel changes unless its panel lacks it.
  claim every slot: Slot {
    every p: Point {
      (old self).lacks(slot, p) or @keeps_pixel(slot, p, p, old self)
    }
  }

  // Whoever fails, each panel that lacks a pixel is redrawn, and none is redrawn twice.
  claim every slot: Slot {
    every p: Point {
      not (old self).lacks(slot, p) or Screen.redraw(slot: slot) called
    }
  }

  claim before Screen.redraw(slot: slot) { Screen.redraw(slot: slot) never called }

  // A panel is left with all of its damage if its owner failed, and otherwise with none.
  claim every slot: Slot {
    every p: Point {
      @lacks(slot, p) == ((old self).lacks(slot, p) and Screen.redraw(slot: slot) failed _)
    }
  }

  claim fails == Screen.redraw failed _

  proof scene.desktop_is_under_all(@scene())
  var first_failure: E? = none
  for turn in 0..@stack.turns() {
    invariant @stack.keeps_turns(old @stack) and @grabber == old @grabber
    invariant (first_failure is not none) == Screen.redraw failed _
    invariant first_failure is not none
      or every slot: Slot { Screen.redraw(slot: slot) never failed }
    invariant first_failure is not none or every slot: Int {
      every p: Point {
        not @stack.is_damaged(slot, p) or @stack.turn_of(slot) >= turn
      }
    }

    invariant every p: Point {
      @framebuffer.color(p) == (old @framebuffer).color(p)
        or (old @stack).is_damaged((old self).scene().owner(p), p)
    }

    invariant every slot: Slot {
      (old @stack).turn_of(slot) < turn or Screen.redraw(slot: slot) never called
    }

    invariant every slot: Slot {
      every p: Point {
        if (old @stack).is_damaged(slot, p) and (old @stack).turn_of(slot) < turn {
          Screen.redraw(slot: slot) called
            and @stack.is_damaged(slot, p) == Screen.redraw(slot: slot) failed _
        } else {
          @stack.is_damaged(slot, p) == (old @stack).is_damaged(slot, p)
        }
      }
    }

    slot = @stack.waiting(turn) else continue
    @redraw(slot, draw) catch problem {
      if first_failure is none { first_failure = problem }
    }
  }

  // A pixel that was good still is, and has its color. Saying so makes the proof much quicker.
  prove @scene() == (old self).scene() and every slot: Slot {
    every p: Point {
      if (old @stack).is_good(slot, p) {
        @stack.is_good(slot, p) and @framebuffer.color(p) == (old @framebuffer).color(p)
      }
    }
  }

  // Every panel keeps its turn until a repaint succeeds.
  if take first_failure is some(problem) { fail problem }
  @stack.end_turns()
}

inline fn Screen.redraw<Content: Owned, E>(
  edit self,
  slot: Slot,
  draw: fn(Content, edit Canvas) fails E,
) fails E {
  proved require @scene().is_open(slot)

  // The owner is called once, with its own content, and can draw just the pixels that it lacks.
  claim before call_owner<Content>(given, surface, _) {
    (old self).has_content(slot, given) and (old self).is_request(slot, surface)
  }

  claim call_owner.calls.size == 1 and succeeds == call_owner returned _
  claim @stack.has_repaired_one(slot, succeeds, old @stack)
  claim every p: Point {
    @framebuffer.color(p) == (old @framebuffer).color(p) or (old @stack).is_damaged(slot, p)
  }

  proof scene.desktop_is_under_all(@scene())
  content = @contents[slot] else panic("an open panel has content")
  @stack.repair(slot, (bounds, background, damage) => {
    canvas.lend(edit @framebuffer, bounds, damage, (edit surface) => {
      surface.fill(surface.bounds, background)
      call_owner(content, edit surface, draw)
    })
  })
}

// A claim can name this function's calls, and not a closure's.
inline fn call_owner<Content: Owned, E>(
  content: Content,
  edit surface: Canvas,
  draw: fn(Content, edit Canvas) fails E,
) fails E {
  draw(content, edit surface)
}

// Returns the topmost panel at a position, or none if that's off the screen.
pub fn Screen.panel_at(self, x: Int, y: Int) -> Panel? {
  claim terminates
  claim @is_topmost(result, Point { x, y })

  @stack.panel_at(x, y)
}

// Says which panel gets an event: the one that holds the grab, or else the topmost under the
// pointer. Without a grab, nobody gets an event that's off the screen.
pub fn Screen.route(self, event: PointerEvent) -> Delivery? {
  claim terminates
  claim if @grabber is some(holder) { result?.panel == holder }
  claim if @grabber is none { @is_topmost(result?.panel, Point { x: event.x, y: event.y }) }
  claim if result is some(delivery) { delivery.action == event.action }
  claim if result is some(delivery) {
    Point { x: delivery.x, y: delivery.y }
      == @scene().own_position(delivery.panel.slot, Point { x: event.x, y: event.y })
  }

  panel = try (@grabber else @panel_at(event.x, event.y))
  bounds = @stack.bounds(panel.slot)
  Delivery { panel, x: event.x - bounds.left, y: event.y - bounds.top, action: event.action }
}

// Sends every pointer event to this panel, until it releases the grab or is closed.
pub fn Screen.grab(edit self, panel: Panel) fails Problem {
  claim succeeds == (@is_open(panel) and (old @grabber is none or old @grabber == panel))
  claim @grabber == if succeeds { panel } else { old @grabber }

  @check_open(panel)
  if @grabber is some(holder) and holder != panel { fail :grab_held }
  @grabber = panel
}

// Ends a grab. Only the panel that holds it can.
pub fn Screen.release_grab(edit self, panel: Panel) fails Problem {
  claim succeeds == (old @grabber == panel)
  claim @grabber == if succeeds { none } else { old @grabber }

  if @grabber != panel { fail :grab_not_held }
  @grabber = none
}

pub fn Screen.bounds(self) -> Rect {
  claim every p: Point { result.has(p) == (@scene().owner(p) != nobody) }

  proof scene.desktop_is_under_all(@scene())
  @framebuffer.bounds()
}

// Returns the framebuffer, row by row from the top. Until a repaint, damaged pixels are out of
// date.
pub fn Screen.pixels(self) -> [Color] {
  claim result.size == @framebuffer.width * @framebuffer.height
  claim every p: Point {
    if @framebuffer.bounds().has(p) {
      result.get(p.y * @framebuffer.width + p.x) == @framebuffer.color(p)
    }
  }

  @framebuffer.pixels()
}

// Returns none for a position that's off the screen.
pub fn Screen.pixel(self, x: Int, y: Int) -> Color? {
  claim result == @framebuffer.color(Point { x, y })

  @framebuffer.pixel(x, y)
}

// Counts the pixels that have been drawn and copied since the screen was made.
pub fn Screen.traffic(self) -> Traffic { @framebuffer.traffic }

// None stands for a pixel that has no panel over it.
spec fn Screen.is_topmost(self, panel: Panel?, p: Point) -> Bool {
  if panel is some(found) {
    @is_open(found) and found.slot == @scene().owner(p)
  } else {
    @scene().owner(p) == nobody
  }
}

spec fn Screen.is_movable(self, panel: Panel) -> Bool { @is_open(panel) and panel != @desktop }

spec fn Screen.are_siblings(self, a: Panel, b: Panel) -> Bool {
  @is_movable(a)
    and @is_movable(b)
    and a != b
    and @scene().at(a.slot).parent == @scene().at(b.slot).parent
}

spec fn Screen.level_of(self, panel: Panel) -> Int { @scene().at(panel.slot).level }

// Why a panel that isn't movable is refused.
spec fn Screen.panel_problem(self, panel: Panel) -> Problem {
  if @is_open(panel) { :is_desktop } else { :closed }
}

// Why two panels can't be stacked by one another, if they can't.
spec fn Screen.stacking_problem(self, a: Panel, b: Panel) -> Problem {
  if not @is_movable(a) { return @panel_problem(a) }
  if not @is_movable(b) { return @panel_problem(b) }
  if @are_siblings(a, b) { :other_level } else { :not_sibling }
}

// What a call that sets a panel's frame fails with, if it's refused.
spec fn Screen.frame_problem(self, panel: Panel) -> Problem {
  if not @is_open(panel) { :closed } else if panel == @desktop { :is_desktop } else { :bad_frame }
}

spec fn Screen.has_set_frame(
  self,
  panel: Panel,
  frame: Rect,
  resizing: Resizing,
  before: Screen<Content>,
) -> Bool {
  (now, was) = (@scene().at(panel.slot).bounds, before.scene().at(panel.slot).bounds)
  @scene().has_frame(panel.slot, frame)
    and @scene().has_moved(panel.slot, now.left - was.left, now.top - was.top, before.scene())
    and every slot: Slot {
      every p: Point {
        is_spoiled = slot == panel.slot and resizing.spoils(p, was, frame)
        @keeps_pixel(slot, p, if is_spoiled { none } else { p }, before)
      }
    }
}

spec fn is_same_size(a: Rect, b: Rect) -> Bool {
  a.right - a.left == b.right - b.left and a.bottom - a.top == b.bottom - b.top
}

spec fn is_frame(frame: Rect) -> Bool { scene.fits(frame, 0, 0) }

spec fn is_coordinate(number: Int) -> Bool { -(1 << 31) <= number < 1 << 31 }

spec fn is_length(number: Int) -> Bool { 0 <= number < 1 << 31 }

fn Screen.check_open(self, panel: Panel) fails Problem {
  if not @is_open(panel) { fail :closed }
}

// Refuses a closed panel, or the desktop.
fn Screen.check_movable(self, panel: Panel) fails Problem {
  @check_open(panel)
  if panel == @desktop { fail :is_desktop }
}

fn Screen.check_stackable(self, panel: Panel, sibling: Panel) fails Problem {
  @check_movable(panel)
  @check_movable(sibling)
  if @stack.parent(panel.slot) != @stack.parent(sibling.slot) or panel == sibling {
    fail :not_sibling
  }

  if @stack.level(panel.slot) != @stack.level(sibling.slot) { fail :other_level }
}

// Does what `Rect.new` does, but refuses a frame whose far edge would overflow.
fn checked_rect(x: Int, y: Int, width: Int, height: Int) -> Rect fails Problem {
  claim never panics

  right = x.checked_add(width) else fail :bad_frame
  bottom = y.checked_add(height) else fail :bad_frame
  Rect { left: x, top: y, right, bottom }
}

fn check_frame(frame: Rect) fails Problem {
  claim never panics

  if not (is_span(frame.left, frame.right) and is_span(frame.top, frame.bottom)) { fail :bad_frame }
}

fn is_span(start: Int, end: Int) -> Bool {
  Coordinate.of(start) is not none
    and end.checked_sub(start) is some(size)
    and Length.of(size) is not none
}

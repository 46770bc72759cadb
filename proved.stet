// This file is only here for its proofs, and the package's users can't import it.

import ./panes {
  Canvas, Color, Coordinate, Extent, Panel, Point, PointerEvent, Rect, Scale, Screen,
}
import ./scene
import ./stack { Slot }

// Most of these laws use only the public calls, so they'd still catch a slip in the terms that the
// other claims share.

pub fn visible_areas_never_overlap(
  screen: Screen<Int>,
  a: Panel,
  b: Panel,
  x: Int,
  y: Int,
) -> Bool {
  claim if succeeds { result }

  a == b or not (screen.visible(a).contains(x, y) and screen.visible(b).contains(x, y))
}

// So a click never goes to a panel that can't be seen there, and no pixel is left without a panel.
pub fn a_pixel_is_visible_in_the_panel_at_it(screen: Screen<Int>, x: Int, y: Int) -> Bool {
  claim succeeds and result

  panel = screen.panel_at(x, y) else return not screen.bounds().contains(x, y)
  screen.bounds().contains(x, y) and screen.visible(panel).contains(x, y)
}

// Only a sibling that's shown at a higher level keeps the pointer from a new panel.
pub fn a_new_panel_is_on_top(
  edit screen: Screen<Int>,
  frame: Rect,
  level: Int,
  event: PointerEvent,
) -> Bool {
  claim if succeeds { result }

  spec before = screen.scene()
  panel = screen.open(screen.desktop, frame, 0, level: level)
  if screen.grabber is not none
      or not frame.intersection(screen.bounds()).contains(event.x, event.y)
      or has_window_above(screen, level, event.x, event.y) {
    return true
  }

  proof scene.new_window_owns(
    screen.scene(),
    panel.slot,
    frame,
    level,
    Point { x: event.x, y: event.y },
    before,
  )
  screen.route(event) is some(delivery)
    and delivery.panel == panel
    and delivery.x == event.x - frame.left
    and delivery.y == event.y - frame.top
}

fn has_window_above(screen: Screen<Int>, level: Int, x: Int, y: Int) -> Bool {
  spec now = screen.scene()
  spec p = Point { x, y }

  claim if succeeds and not result {
    every child: Slot {
      if now.is_child(child, 0) and now.at(child).level > level { not now.at(child).clip.has(p) }
    }
  }

  windows = screen.children(screen.desktop)
  for at, window in windows {
    invariant every earlier in 0..at {
      now.at(windows[earlier].slot).level <= level or not now.at(windows[earlier].slot).clip.has(p)
    }

    prove now.is_child(window.slot, 0)
    prove now.is_cut_by_parent(window.slot) and now.at(0).bounds.corner() == Point { x: 0, y: 0 }
    if screen.level(window) > level
        and not screen.is_hidden(window)
        and screen.frame(window).contains(x, y) {
      return true
    }
  }

  prove every child: Slot {
    if now.is_child(child, 0) { windows.has(screen.panel_in(child)) }
  }

  false
}

// A panel is never behind a sibling of a lower level, or anything nested in that sibling. Nor is
// anything that's nested in the panel.
pub proof fn a_lower_level_buries_nothing(screen: Screen<Int>, high: Panel, low: Panel) {
  spec now = screen.scene()

  require screen.is_open(high), screen.is_open(low), high != screen.desktop
  require now.is_child(low.slot, now.at(high.slot).parent)
  require now.at(low.slot).level < now.at(high.slot).level

  claim every front: Slot {
    every back: Slot {
      if now.is_within(front, high.slot) and now.is_within(back, low.slot) {
        now.is_behind(back, front)
      }
    }
  }

  prove now.is_behind(low.slot, high.slot) and not now.is_within(high.slot, low.slot)
}

// In any panel's list of children, a and b trade places if they're there, and the rest keep theirs.
pub fn a_swap_moves_no_other_child(
  edit screen: Screen<Int>,
  a: Panel,
  b: Panel,
  parent: Panel,
) -> Bool {
  claim if succeeds { result }

  spec was = screen.scene()
  before = screen.children(parent)
  screen.swap(a, b)
  after = screen.children(parent)
  expected = before.map(child => if child == a { b } else if child == b { a } else { child })

  spec now = screen.scene()
  proof scene.swapping_permutes_children(now, a.slot, b.slot, parent.slot, was)
  prove every i in 0..before.size {
    was.is_child(before[i].slot, parent.slot)
      and screen.is_open(before[i])
      and expected[i].slot == scene.partner(before[i].slot, a.slot, b.slot)
  }

  prove every j in 0..expected.size {
    every i in 0..j { now.is_behind(expected[i].slot, expected[j].slot) }
  }

  prove every child in expected { after.has(child) }
  prove every child in after { expected.has(child) } by {
    prove before.has(if child == a { b } else if child == b { a } else { child })
  }

  proof same_members_sorted(after, expected, (x, y) => now.is_behind(x.slot, y.slot))
  after == expected
}

// The second swap is never refused, and may name the two in either order.
pub fn a_second_swap_undoes_the_first(
  edit screen: Screen<Int>,
  a: Panel,
  b: Panel,
  is_reversed: Bool,
  parent: Panel,
) -> Bool {
  claim if succeeds { result }

  spec was = screen.scene()
  before = screen.children(parent)
  screen.swap(a, b)
  spec swapped = screen.scene()
  (first, second) = if is_reversed { (b, a) } else { (a, b) }
  screen.swap(first, second) catch _ { return false }
  after = screen.children(parent)

  spec now = screen.scene()
  proof scene.swapping_twice_keeps_order(now, swapped, first.slot, second.slot, was)
  proof same_members_sorted(after, before, (x, y) => now.is_behind(x.slot, y.slot))
  after == before
}

// However deeply a panel is nested in a hidden one, it has no pixel, and no event but by a grab.
pub fn a_hidden_panel_is_out_of_reach(
  screen: Screen<Int>,
  outer: Panel,
  panel: Panel,
  event: PointerEvent,
) -> Bool {
  claim if succeeds and screen.scene().is_within(panel.slot, outer.slot) { result }

  if not screen.is_hidden(outer) { return true }
  proof scene.family_is_inside(screen.scene(), outer.slot)
  not screen.visible(panel).contains(event.x, event.y)
    and (screen.grabber == panel or screen.route(event)?.panel != panel)
}

pub fn a_closed_panel_stays_closed(edit screen: Screen<Int>, panel: Panel, frames: [Rect]) -> Bool {
  claim if succeeds { result }

  screen.close(panel)
  for frame in frames {
    invariant screen.has_closed(panel)

    _ = screen.open(screen.desktop, frame, 0)
  }

  not screen.is_open(panel) and screen.grabber != panel
}

// `content` lends a place, and so can't have claims of its own.
pub fn each_panel_has_its_own_content(edit screen: Screen<Int>, frame: Rect, other: Panel) -> Bool {
  claim if succeeds { result }

  screen.content(other) = 1
  panel = screen.open(screen.desktop, frame, 2)
  was_given = screen.content(panel) == 2
  screen.content(panel) = 3
  was_given and screen.content(panel) == 3 and screen.content(other) == 1
}

// A function that takes a closure is only proved for the closures that it's given. So this stands
// for every owner: it makes any calls on its canvas, with any arguments, and may fail at any point.
pub type Stroke =
  | fill(Rect, Color)
  | shade(Rect, List<Color?>)
  | outline(Rect, Color, Extent)
  | line((Coordinate, Coordinate), (Coordinate, Coordinate), Color, Extent)
  | disc(Coordinate, Coordinate, Extent, Color)
  | image(Rect, List<Color>)
  | text(Int, Int, Text, Color, Scale)
  | give_up

pub data GaveUp {}

fn draw_strokes(strokes: [Stroke], edit canvas: Canvas) {
  claim canvas.is_lent_as(old canvas)

  for stroke in strokes {
    match stroke {
      :fill(area, color) => canvas.fill(area, color)
      :shade(area, colors) =>
        canvas.shade(area, (x, y) => colors[(y - area.top) * area.width() + x - area.left])
      :outline(area, color, thickness) => canvas.outline(area, color, thickness)
      :line(start, end, color, thickness) => canvas.line(start, end, color, thickness)
      :disc(x, y, radius, color) => canvas.disc(x, y, radius, color)
      :image(area, pixels) => canvas.image(area, pixels)
      :text(x, y, text, color, scale) => canvas.text(x, y, text, color, scale)
      :give_up => fail GaveUp {}
    }
  }
}

pub fn repaint_by_any_owners(edit screen: Screen<List<Stroke>>) {
  claim terminates

  screen.repaint((strokes, edit canvas) => draw_strokes(strokes, edit canvas))
}

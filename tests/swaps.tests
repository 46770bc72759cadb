// Swapping. Each case begins with a pump, a gauge and a trend that overlap, from back to front.

import panes { Canvas, Panel, Rect, Screen }
import ./helpers { press, stacking, strips }

type Owner = desktop | pump | gauge | trend | knob

data Pile { screen: Screen<Owner>, pump: Panel, gauge: Panel, trend: Panel }

fn Pile.new() -> Pile {
  var screen = Screen(60, 20, Owner.desktop)
  pump = screen.open(screen.desktop, Rect(0, 0, 20, 20), :pump)
  gauge = screen.open(screen.desktop, Rect(10, 0, 20, 20), :gauge)
  trend = screen.open(screen.desktop, Rect(15, 0, 20, 20), :trend)
  screen.repaint(draw)
  Pile { screen, pump, gauge, trend }
}

// Each pixel of each picture has a color of its own.
fn draw(owner: Owner, edit canvas: Canvas) {
  canvas.shade(canvas.bounds, (x, y) => u32(Int(owner) * 10_000 + y * 100 + x))
}

test "two panels trade places around a third, and a second swap puts them back" {
  var pile = Pile()
  pixels = copy pile.screen.pixels()
  pile.screen.swap(pile.pump, pile.trend)
  expect stacking(pile.screen) == [:trend, :gauge, :pump]
  expect pile.screen.frame(pile.pump) == Rect(0, 0, 20, 20)
  expect pile.screen.frame(pile.gauge) == Rect(10, 0, 20, 20)
  expect pile.screen.frame(pile.trend) == Rect(15, 0, 20, 20)
  expect pile.screen.traffic().copied == 0
  expect strips(edit pile.screen, draw)
    == [(:gauge, Rect(10, 0, 10, 20)), (:pump, Rect(10, 0, 10, 20))]
  expect press(pile.screen, 25, 5) == (:gauge, 15, 5)

  pile.screen.swap(pile.pump, pile.trend)
  expect stacking(pile.screen) == [:pump, :gauge, :trend]
  expect strips(edit pile.screen, draw)
    == [(:gauge, Rect(0, 0, 5, 20)), (:trend, Rect(0, 0, 15, 20))]
  expect pile.screen.pixels() == pixels
}

test "neighbors trade places" {
  var pile = Pile()
  pile.screen.swap(pile.gauge, pile.pump)
  expect stacking(pile.screen) == [:gauge, :pump, :trend]
  expect strips(edit pile.screen, draw) == [(:pump, Rect(10, 0, 5, 20))]
  expect pile.screen.visible(pile.gauge).is_empty()
}

test "a swapped panel brings along what's nested in it" {
  var pile = Pile()
  _ = pile.screen.open(pile.pump, Rect(8, 5, 10, 10), :knob)
  _ = strips(edit pile.screen, draw)
  pile.screen.swap(pile.trend, pile.pump)
  asked = strips(edit pile.screen, draw)
  expect asked.filter(((owner, _)) => owner != :pump)
    == [(:gauge, Rect(10, 0, 10, 20)), (:knob, Rect(2, 0, 8, 10))]
  expect asked.sum(((owner, strip)) => if owner == :pump { strip.area() } else { 0 }) == 120
  expect press(pile.screen, 16, 10) == (:knob, 8, 5)
}

test "a hidden panel trades places, and stays hidden" {
  var pile = Pile()
  pile.screen.hide(pile.pump)
  _ = strips(edit pile.screen, draw)
  pile.screen.swap(pile.pump, pile.trend)
  expect stacking(pile.screen) == [:trend, :gauge, :pump] and pile.screen.is_hidden(pile.pump)
  expect strips(edit pile.screen, draw) == [(:gauge, Rect(5, 0, 15, 20))]
  pile.screen.show(pile.pump)
  expect strips(edit pile.screen, draw) == [(:pump, Rect(0, 0, 20, 20))]
}

test "a grab goes on through a swap" {
  var pile = Pile()
  pile.screen.grab(pile.trend)
  pile.screen.swap(pile.pump, pile.trend)
  expect press(pile.screen, 16, 10) == (:trend, 1, 10)
  pile.screen.release_grab(pile.trend)
  expect press(pile.screen, 16, 10) == (:pump, 16, 10)
}

test "only two open siblings can be swapped" {
  var pile = Pile()
  knob = pile.screen.open(pile.pump, Rect(0, 0, 5, 5), :knob)
  pile.screen.close(pile.gauge)
  _ = strips(edit pile.screen, draw)
  expect pile.screen.swap(knob, pile.trend) fails :not_sibling
  expect pile.screen.swap(pile.pump, pile.pump) fails :not_sibling
  expect pile.screen.swap(pile.pump, pile.screen.desktop) fails :is_desktop
  expect pile.screen.swap(pile.screen.desktop, pile.gauge) fails :is_desktop
  expect pile.screen.swap(pile.pump, pile.gauge) fails :closed
  expect pile.screen.swap(pile.gauge, pile.screen.desktop) fails :closed
  expect stacking(pile.screen) == [:pump, :trend] and strips(edit pile.screen, draw).is_empty()
}

test "a swap can't put a panel behind one of a lower level, even while it's hidden" {
  var pile = Pile()
  knob = pile.screen.open(pile.pump, Rect(0, 0, 5, 5), :knob)
  pile.screen.set_level(pile.trend, 1)
  if each(false, true) { pile.screen.hide(pile.trend) }
  _ = strips(edit pile.screen, draw)
  expect pile.screen.swap(pile.pump, pile.trend) fails :other_level
  expect pile.screen.swap(pile.trend, pile.gauge) fails :other_level
  expect pile.screen.swap(knob, pile.trend) fails :not_sibling
  expect stacking(pile.screen) == [:pump, :gauge, :trend]
    and strips(edit pile.screen, draw).is_empty()
  expect pile.screen.level(pile.pump) == 0 and pile.screen.level(pile.trend) == 1
}

test "a swap keeps the damage that stays in sight, and drops what it covers" {
  var pile = Pile()
  pile.screen.invalidate(pile.gauge)
  pile.screen.invalidate(pile.trend)
  pile.screen.swap(pile.pump, pile.trend)
  expect strips(edit pile.screen, draw)
    == [(:gauge, Rect(10, 0, 10, 20)), (:pump, Rect(10, 0, 10, 20)), (:trend, Rect(15, 0, 5, 20))]
}

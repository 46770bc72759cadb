// Levels and hiding. Each case begins with a pump, and an alarm that's one level above it.

import panes { Panel, Rect, Screen }
import ./helpers { Jammed, press, stacking, strips }

type Owner = desktop | pump | alarm | gauge | knob

data Deck { screen: Screen<Owner>, pump: Panel, alarm: Panel }

fn Deck.new() -> Deck {
  var screen = Screen(60, 20, Owner.desktop)
  pump = screen.open(screen.desktop, Rect(0, 0, 20, 20), :pump)
  alarm = screen.open(screen.desktop, Rect(10, 5, 20, 10), :alarm, level: 1)
  screen.repaint((_, edit _) => {})
  Deck { screen, pump, alarm }
}

// Repaints, and returns how many pixels each owner was asked for, sorted as `strips` are.
fn Deck.areas(edit self) -> List<(Owner, Int)> {
  var areas = List<(Owner, Int)>()
  @screen.repaint((owner, edit canvas) => areas.push((owner, canvas.damage.area())))
  areas.sorted_by(((owner, _)) => "{owner}")
}

fn Deck.open_gauge(edit self) -> Panel {
  @screen.open(@screen.desktop, Rect(20, 0, 20, 20), :gauge)
}

test "a new panel doesn't cover one of a higher level" {
  var deck = Deck()
  _ = deck.open_gauge()
  expect stacking(deck.screen) == [:pump, :gauge, :alarm]
  expect deck.areas() == [(:gauge, 300)]
  expect press(deck.screen, 25, 10) == (:alarm, 15, 5)
}

test "a panel is raised, lowered and moved within its own level" {
  var deck = Deck()
  _ = deck.open_gauge()
  _ = deck.areas()
  deck.screen.raise(deck.pump)
  deck.screen.lower(deck.alarm)
  expect stacking(deck.screen) == [:gauge, :pump, :alarm]
  expect deck.areas().is_empty()

  deck.screen.move(deck.pump, 15, 0)
  expect deck.screen.traffic().copied == 200
  var twin = copy deck
  expect twin.areas() == [(:desktop, 250), (:pump, 50)]
  expect strips(edit deck.screen).last() == (:pump, Rect(15, 5, 5, 10))
}

test "a new level puts a panel at the front of it, and the same level changes nothing" {
  var deck = Deck()
  gauge = deck.open_gauge()
  _ = deck.areas()
  deck.screen.set_level(gauge, 1)
  expect stacking(deck.screen) == [:pump, :alarm, :gauge]
  expect strips(edit deck.screen) == [(:gauge, Rect(0, 5, 10, 10))]
  deck.screen.set_level(deck.alarm, 1)
  expect stacking(deck.screen) == [:pump, :alarm, :gauge]

  deck.screen.set_level(gauge, Int.min_value())
  expect stacking(deck.screen) == [:gauge, :pump, :alarm]
  expect strips(edit deck.screen) == [(:alarm, Rect(10, 0, 10, 10))]
  deck.screen.raise(gauge)
  expect stacking(deck.screen) == [:gauge, :pump, :alarm]
}

test "a child's level doesn't lift it over what covers its parent" {
  var deck = Deck()
  knob = deck.screen.open(deck.pump, Rect(5, 5, 10, 10), :knob, level: Int.max_value())
  expect strips(edit deck.screen) == [(:knob, Rect(0, 0, 5, 10))]
  expect press(deck.screen, 12, 10) == (:alarm, 2, 5)

  expect deck.screen.place_above(deck.pump, deck.alarm) fails :other_level
  expect deck.screen.place_above(deck.alarm, deck.pump) fails :other_level
  expect deck.screen.place_above(knob, deck.alarm) fails :not_sibling
  expect deck.screen.place_above(deck.alarm, deck.screen.desktop) fails :is_desktop
  for level in [0, 1] {
    expect deck.screen.set_level(deck.screen.desktop, level) fails :is_desktop
  }

  expect deck.screen.hide(deck.screen.desktop) fails :is_desktop
  expect deck.screen.show(deck.screen.desktop) fails :is_desktop
  expect stacking(deck.screen) == [:pump, :alarm]
  expect deck.areas().is_empty()

  deck.screen.close(deck.pump)
  expect deck.screen.place_above(deck.alarm, deck.pump) fails :closed
  expect deck.screen.set_level(knob, 0) fails :closed
  expect deck.screen.hide(knob) fails :closed
  expect deck.screen.show(knob) fails :closed
  expect deck.screen.level(knob) fails :closed
}

test "a panel's level is 0 unless one is given, whatever its parent's is" {
  var deck = Deck()
  knob = deck.screen.open(deck.alarm, Rect(0, 0, 5, 5), :knob)
  expect deck.screen.level(knob) == 0 and deck.screen.level(deck.screen.desktop) == 0
}

test "a hidden panel uncovers what's behind it, takes calls without drawing, and comes back whole" {
  var deck = Deck()
  deck.screen.hide(deck.alarm)
  expect strips(edit deck.screen) == [(:desktop, Rect(20, 5, 10, 10)), (:pump, Rect(10, 5, 10, 10))]
  expect press(deck.screen, 12, 10) == (:pump, 12, 10)

  deck.screen.move(deck.alarm, 40, 5)
  deck.screen.invalidate(deck.alarm)
  deck.screen.scroll(deck.alarm, Rect(0, 0, 20, 10), 1, 0)
  expect deck.screen.traffic().copied == 0 and deck.areas().is_empty()
  expect stacking(deck.screen) == [:pump, :alarm]

  deck.screen.show(deck.alarm)
  expect strips(edit deck.screen) == [(:alarm, Rect(0, 0, 20, 10))]
}

test "each panel remembers whether it was hidden itself" {
  var deck = Deck()
  knob = deck.screen.open(deck.pump, Rect(0, 0, 5, 5), :knob)
  _ = deck.areas()
  deck.screen.hide(knob)
  deck.screen.hide(deck.pump)
  expect deck.areas() == [(:desktop, 300)]
  deck.screen.show(deck.pump)
  expect deck.areas() == [(:pump, 300)] and deck.screen.is_hidden(knob)

  deck.screen.hide(deck.pump)
  _ = deck.areas()
  deck.screen.show(knob)
  expect not deck.screen.is_hidden(knob) and deck.screen.visible(knob).is_empty()
  expect deck.areas().is_empty()
  deck.screen.show(deck.pump)
  expect deck.areas() == [(:knob, 25), (:pump, 275)]
}

test "a panel that's hidden and shown at once keeps its place, and is redrawn" {
  var deck = Deck()
  deck.screen.set_level(deck.alarm, 0)
  expect stacking(deck.screen) == [:pump, :alarm]
  deck.screen.hide(deck.pump)
  deck.screen.show(deck.pump)
  expect stacking(deck.screen) == [:pump, :alarm]
  expect deck.areas() == [(:pump, 300)]
  deck.screen.show(deck.pump)
  expect deck.areas().is_empty()
}

test "hiding a panel drops its failed drawing, and leaves its grab" {
  var deck = Deck()
  deck.screen.grab(deck.alarm)
  deck.screen.invalidate(deck.alarm)
  expect deck.screen.repaint((owner, edit _) => if owner == :alarm {
    fail Jammed { owner }
  }) fails Jammed { owner: :alarm }

  deck.screen.hide(deck.alarm)
  expect deck.areas() == [(:desktop, 100), (:pump, 100)]
  expect press(deck.screen, 0, 0) == (:alarm, -10, -5)
  deck.screen.release_grab(deck.alarm)
  expect press(deck.screen, 0, 0) == (:pump, 0, 0)
}

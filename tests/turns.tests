// The order in which owners are called. Each case begins with gauges G and H, and no damage.

import panes { Panel, Rect, Screen }
import ./helpers { Jammed, requests }

type Owner = desktop | g | h | k | a | other

data Gauges { screen: Screen<Owner>, g: Panel, h: Panel }

fn Gauges.new() -> Gauges {
  var screen = Screen(60, 20, Owner.desktop)
  g = screen.open(screen.desktop, Rect(0, 0, 10, 10), :g)
  h = screen.open(screen.desktop, Rect(20, 0, 10, 10), :h)
  screen.repaint((_, edit _) => {})
  Gauges { screen, g, h }
}

fn Gauges.open(edit self, owner: Owner, x: Int, level: Int = 0) -> Panel {
  @screen.open(@screen.desktop, Rect(x, 0, 10, 10), owner, level: level)
}

// Repaints, and returns the owners that were called.
fn Gauges.repaint(edit self) -> List<Owner> {
  var called = List<Owner>()
  @screen.repaint((owner, edit _) => called.push(owner))
  called
}

const whole = Rect(0, 0, 10, 10)

// Adds a third gauge, K.
fn three_gauges() -> (Gauges, Panel) {
  var gauges = Gauges()
  k = gauges.open(:k, 40)
  _ = gauges.repaint()
  (gauges, k)
}

test "a panel that's opened off the screen waits for those that were damaged before it" {
  var gauges = Gauges()
  a = gauges.open(:a, 100)
  gauges.screen.invalidate(gauges.g)
  gauges.screen.move(a, 40, 0)
  var broken = copy gauges.screen
  expect gauges.repaint() == [:g, :a]
  expect broken.repaint((owner, edit _) => fail Jammed { owner }) fails Jammed { owner: :g }
}

test "so does one that's opened in a hidden parent" {
  var gauges = Gauges()
  gauges.screen.hide(gauges.h)
  _ = gauges.repaint()
  _ = gauges.screen.open(gauges.h, Rect(0, 0, 10, 10), :a)
  gauges.screen.invalidate(gauges.g)
  gauges.screen.show(gauges.h)
  expect gauges.repaint() == [:g, :a]
}

test "so does one that's opened under a higher level" {
  var gauges = Gauges()
  alarm = gauges.open(:other, 40, level: 1)
  _ = gauges.repaint()
  _ = gauges.open(:a, 40)
  gauges.screen.invalidate(gauges.g)
  gauges.screen.close(alarm)
  expect gauges.repaint() == [:g, :a]
}

test "closing a panel that was never seen reorders nobody" {
  var gauges = Gauges()
  a = gauges.open(:a, 100)
  gauges.screen.invalidate(gauges.g)
  gauges.screen.invalidate(gauges.h)
  gauges.screen.close(a)
  expect gauges.repaint() == [:g, :h]
}

test "a resize that leaves a panel nothing to draw gives it no turn" {
  var gauges = Gauges()
  gauges.screen.resize(gauges.h, 5, 10, :keep_corner(0))
  gauges.screen.invalidate(gauges.g)
  gauges.screen.invalidate(gauges.h)
  expect gauges.repaint() == [:desktop, :g, :h]
}

test "a resize that spoils a panel gives it a turn before those that it uncovers" {
  var gauges = Gauges()
  gauges.screen.resize(gauges.h, 5, 10)
  expect gauges.repaint() == [:h, :desktop]
}

test "the last takes the turn of a panel that's closed" {
  (start, k) = three_gauges()
  var gauges = start
  for panel in [gauges.g, gauges.h, k] { gauges.screen.invalidate(panel) }
  gauges.screen.close(gauges.g)
  expect requests(edit gauges.screen) == [(:k, whole), (:h, whole), (:desktop, whole)]
}

test "a damaged panel keeps its turn while it's off the screen" {
  var gauges = three_gauges().0
  for panel in [gauges.g, gauges.h] { gauges.screen.invalidate(panel) }
  gauges.screen.move(gauges.g, 100, 0)
  gauges.screen.move(gauges.g, 0, 0)
  expect gauges.screen.traffic().copied == 0
  expect requests(edit gauges.screen) == [(:g, whole), (:h, whole)]
}

test "a panel that grows and keeps its whole picture waits for those that it uncovers" {
  var gauges = three_gauges().0
  gauges.screen.set_frame(gauges.g, Rect(5, 5, 14, 10), :keep_corner(0))
  expect gauges.screen.traffic().copied == 100
  expect requests(edit gauges.screen)
    == [(:desktop, Rect(0, 0, 10, 5)), (:desktop, Rect(0, 5, 5, 5)), (:g, Rect(10, 0, 4, 10))]
}

test "a panel that shrinks one way and grows the other goes before those that it uncovers" {
  var gauges = Gauges()
  gauges.screen.invalidate(gauges.g)
  gauges.screen.resize(gauges.h, 5, 15, :keep_corner(0))
  expect requests(edit gauges.screen)
    == [(:g, whole), (:h, Rect(0, 10, 5, 5)), (:desktop, Rect(25, 0, 5, 10))]
}

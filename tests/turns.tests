// The order in which owners are called. Each case begins with gauges G and H, and no damage.

import panes { Panel, Rect, Screen }
import ./helpers { Jammed }

type Owner = desktop | g | h | a | other

data Gauges { screen: Screen<Owner>, g: Panel, h: Panel }

fn Gauges.new() -> Gauges {
  var screen = Screen(60, 20, Owner.desktop)
  g = screen.open(screen.desktop, Rect(0, 0, 10, 10), :g)
  h = screen.open(screen.desktop, Rect(20, 0, 10, 10), :h)
  screen.repaint((_, edit _) => {})
  Gauges { screen, g, h }
}

fn Gauges.open(edit self, owner: Owner, x: Int, level: Int = 0) -> Panel {
  @screen.open(@screen.desktop, Rect(x, 0, 10, 10), owner, level: level)
}

// Repaints, and returns the owners that were called.
fn Gauges.repaint(edit self) -> List<Owner> {
  var called = List<Owner>()
  @screen.repaint((owner, edit _) => called.push(owner))
  called
}

test "a panel that's opened off the screen waits for those that were damaged before it" {
  var gauges = Gauges()
  a = gauges.open(:a, 100)
  gauges.screen.invalidate(gauges.g)
  gauges.screen.move(a, 40, 0)
  var broken = copy gauges.screen
  expect gauges.repaint() == [:g, :a]
  expect broken.repaint((owner, edit _) => fail Jammed { owner }) fails Jammed { owner: :g }
}

test "so does one that's opened in a hidden parent" {
  var gauges = Gauges()
  gauges.screen.hide(gauges.h)
  _ = gauges.repaint()
  _ = gauges.screen.open(gauges.h, Rect(0, 0, 10, 10), :a)
  gauges.screen.invalidate(gauges.g)
  gauges.screen.show(gauges.h)
  expect gauges.repaint() == [:g, :a]
}

test "so does one that's opened under a higher level" {
  var gauges = Gauges()
  alarm = gauges.open(:other, 40, level: 1)
  _ = gauges.repaint()
  _ = gauges.open(:a, 40)
  gauges.screen.invalidate(gauges.g)
  gauges.screen.close(alarm)
  expect gauges.repaint() == [:g, :a]
}

test "closing a panel that was never seen reorders nobody" {
  var gauges = Gauges()
  a = gauges.open(:a, 100)
  gauges.screen.invalidate(gauges.g)
  gauges.screen.invalidate(gauges.h)
  gauges.screen.close(a)
  expect gauges.repaint() == [:g, :h]
}

test "a resize that leaves a panel nothing to draw gives it no turn" {
  var gauges = Gauges()
  gauges.screen.resize(gauges.h, 5, 10, :keep_corner(0))
  gauges.screen.invalidate(gauges.g)
  gauges.screen.invalidate(gauges.h)
  expect gauges.repaint() == [:desktop, :g, :h]
}

test "a resize that spoils a panel gives it a turn before those that it uncovers" {
  var gauges = Gauges()
  gauges.screen.resize(gauges.h, 5, 10)
  expect gauges.repaint() == [:h, :desktop]
}

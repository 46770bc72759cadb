// The order in which owners are called. Each case begins with gauges G and H, and no damage.

import panes { Panel, Rect, Screen }
import ./helpers { Jammed }

type Owner = desktop | g | h | a | other

data Desk { screen: Screen<Owner>, g: Panel, h: Panel }

fn Desk.new() -> Desk {
  var screen = Screen(60, 20, Owner.desktop)
  g = screen.open(screen.desktop, Rect(0, 0, 10, 10), :g)
  h = screen.open(screen.desktop, Rect(20, 0, 10, 10), :h)
  screen.repaint((_, edit _) => {})
  Desk { screen, g, h }
}

fn Desk.open(edit self, owner: Owner, x: Int, level: Int = 0) -> Panel {
  @screen.open(@screen.desktop, Rect(x, 0, 10, 10), owner, level: level)
}

// Repaints, and returns the owners that were called.
fn Desk.order(edit self) -> List<Owner> {
  var called = List<Owner>()
  @screen.repaint((owner, edit _) => called.push(owner))
  called
}

test "a panel that's opened off the screen waits for those that were damaged before it" {
  var desk = Desk()
  a = desk.open(:a, 100)
  desk.screen.invalidate(desk.g)
  desk.screen.move(a, 40, 0)
  var broken = copy desk.screen
  expect desk.order() == [:g, :a]
  expect broken.repaint((owner, edit _) => fail Jammed { owner }) fails Jammed { owner: :g }
}

test "so does one that's opened in a hidden parent" {
  var desk = Desk()
  desk.screen.hide(desk.h)
  _ = desk.order()
  _ = desk.screen.open(desk.h, Rect(0, 0, 10, 10), :a)
  desk.screen.invalidate(desk.g)
  desk.screen.show(desk.h)
  expect desk.order() == [:g, :a]
}

test "so does one that's opened under a higher level" {
  var desk = Desk()
  alarm = desk.open(:other, 40, level: 1)
  _ = desk.order()
  _ = desk.open(:a, 40)
  desk.screen.invalidate(desk.g)
  desk.screen.close(alarm)
  expect desk.order() == [:g, :a]
}

test "closing a panel that was never seen reorders nobody" {
  var desk = Desk()
  a = desk.open(:a, 100)
  desk.screen.invalidate(desk.g)
  desk.screen.invalidate(desk.h)
  desk.screen.close(a)
  expect desk.order() == [:g, :h]
}

test "a resize that leaves a panel nothing to draw gives it no turn" {
  var desk = Desk()
  desk.screen.resize(desk.h, 5, 10, :keep_corner(0))
  desk.screen.invalidate(desk.g)
  desk.screen.invalidate(desk.h)
  expect desk.order() == [:desktop, :g, :h]
}

test "a resize that spoils a panel gives it a turn before those that it uncovers" {
  var desk = Desk()
  desk.screen.resize(desk.h, 5, 10)
  expect desk.order() == [:h, :desktop]
}

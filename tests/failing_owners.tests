// What a repaint does when owners fail. The cases begin with panels A, B and C, side by side.

import panes { Canvas, Color, Panel, Rect, Screen }
import ./helpers { Jammed }

type Owner = desktop | a | b | c

// The panels are from back to front, and are all on the desktop.
data Bridge { screen: Screen<Owner>, panels: List<(Owner, Panel)> }

// The owners that a repaint called, in order, each with a strip that it was asked for.
data Outcome { asked: List<(Owner, Rect)>, failure: Owner? = none }

const whole = Rect(0, 0, 10, 10)

// Each pixel of each picture has a color of its own.
fn Owner.color_at(self, x: Int, y: Int) -> Color { u32(1 + Int(self) * 10_000 + y * 100 + x) }

fn Bridge.new() -> Bridge {
  screen = Screen(60, 20, Owner.desktop)
  Bridge { panels: [(:desktop, screen.desktop)], screen }
}

fn Bridge.open(edit self, owner: Owner, x: Int) {
  @panels.push((owner, @screen.open(@screen.desktop, Rect(x, 0, 10, 10), owner)))
}

fn Bridge.panel(self, owner: Owner) -> Panel {
  (@panels.first_where(each => each.0 == owner) else panic("it was opened")).1
}

fn three_panels() -> Bridge {
  var bridge = Bridge()
  _ = bridge.repaint([])
  bridge.open(:a, 0)
  bridge.open(:b, 20)
  bridge.open(:c, 40)
  bridge
}

const scribble = 0xbad_bad

// An owner that's broken fills its canvas, and then fails.
fn Bridge.repaint(edit self, broken: [Owner]) -> Outcome {
  var outcome = Outcome { asked: [] }
  @screen.repaint((owner, edit canvas) => {
    for strip in canvas.damage.rects { outcome.asked.push((owner, strip)) }
    canvas.fill(canvas.bounds, scribble)
    if broken.has(owner) { fail Jammed { owner } }
    canvas.shade(canvas.bounds, (x, y) => owner.color_at(x, y))
  }) catch jammed {
    outcome.failure = jammed.owner
  }

  outcome
}

// Whether the screen matches a full redraw, but for the scribbles of the owners that are broken.
fn Bridge.looks_right(self, broken: [Owner]) -> Bool {
  var pixels = List.filled(60 * 20, u32(0))
  for (owner, panel) in @panels {
    if not @screen.is_open(panel) { continue }
    frame = @screen.frame(panel)
    for y in 0..frame.height() {
      for x in 0..frame.width() {
        color = if broken.has(owner) { scribble } else { owner.color_at(x, y) }
        pixels[(frame.top + y) * 60 + frame.left + x] = color
      }
    }
  }

  @screen.pixels() == pixels
}

test "a broken panel holds up no other, and is asked again until it's mended" {
  var bridge = three_panels()
  expect bridge.repaint([:a])
    == Outcome { asked: [(:a, whole), (:b, whole), (:c, whole)], failure: :a }
  expect bridge.looks_right([:a])

  bridge.screen.move(bridge.panel(:c), 41, 0)
  expect bridge.screen.traffic().copied == 100
  expect bridge.repaint([:a])
    == Outcome { asked: [(:a, whole), (:desktop, Rect(40, 0, 1, 10))], failure: :a }
  expect bridge.looks_right([:a])

  expect bridge.repaint([]) == Outcome { asked: [(:a, whole)] }
  expect bridge.looks_right([])
  expect bridge.repaint([]) == Outcome { asked: [] }
}

test "a repaint fails with the first failure, and the next asks all who failed" {
  var bridge = three_panels()
  expect bridge.repaint([:a, :c])
    == Outcome { asked: [(:a, whole), (:b, whole), (:c, whole)], failure: :a }
  expect bridge.repaint([:a, :c]) == Outcome { asked: [(:a, whole), (:c, whole)], failure: :a }
}

test "a broken desktop holds up no panel" {
  var bridge = Bridge()
  bridge.open(:b, 20)
  around: List<(Owner, Rect)> = [
    (:desktop, Rect(0, 0, 20, 10)),
    (:desktop, Rect(30, 0, 30, 10)),
    (:desktop, Rect(0, 10, 60, 10)),
  ]
  expect around.sum(each => each.1.area()) == 1100
  expect bridge.repaint([:desktop]) == Outcome { asked: around + [(:b, whole)], failure: :desktop }
  expect bridge.looks_right([:desktop])
  expect bridge.repaint([:desktop]) == Outcome { asked: around, failure: :desktop }
}

test "a broken panel's damage moves with it, and goes when it's closed" {
  var bridge = three_panels()
  _ = bridge.repaint([:a])
  bridge.screen.move(bridge.panel(:a), 5, 5)
  expect bridge.screen.traffic().copied == 0
  expect bridge.repaint([:a]) == Outcome {
    asked: [(:a, whole), (:desktop, Rect(0, 0, 10, 5)), (:desktop, Rect(0, 5, 5, 5))],
    failure: :a,
  }

  bridge.screen.close(bridge.panel(:a))
  expect bridge.repaint([:a]) == Outcome { asked: [(:desktop, Rect(5, 5, 10, 10))] }
  expect bridge.looks_right([])
}

test "owners keep the order in which they were first damaged, until a repaint succeeds" {
  var bridge = three_panels()
  _ = bridge.repaint([:c])
  for owner in [Owner.b, Owner.a] { bridge.screen.invalidate(bridge.panel(owner)) }
  expect bridge.repaint([]) == Outcome { asked: [(:a, whole), (:b, whole), (:c, whole)] }
  for owner in [Owner.b, Owner.a] { bridge.screen.invalidate(bridge.panel(owner)) }
  expect bridge.repaint([]) == Outcome { asked: [(:b, whole), (:a, whole)] }
}

// Gives `move` and `resize` any numbers, and compares them with `set_frame`.

import panes { Panel, Rect, Resizing, Screen }
import ./helpers { refusal }

// Where a number stops fitting, in a frame or in an Int.
const edges = [Int.min_value(), -(1 << 32), -(1 << 31), 0, 1 << 31, 1 << 32, Int.max_value()]

type Edge = Int where 0 <= it < 7
type Nearby = Int where -8 <= it <= 8
type Number = anywhere(Int) | near(Edge, Nearby)

fn Number.value(self) -> Int {
  match self {
    :anywhere(number) => number
    :near(edge, offset) => edges[edge].saturating_add(offset)
  }
}

type Target = desktop | window | child | closed
type Call = move | resize(Resizing)

fn draw(number: Int, edit canvas: panes.Canvas) {
  canvas.shade(canvas.bounds, (x, y) => u32.wrap(number * 10_000 + y * 100 + x))
}

// A frame whose far edge doesn't fit in an Int can't be written, so another bad one stands for it.
fn frame_at(x: Int, y: Int, width: Int, height: Int) -> Rect {
  right = x.checked_add(width) else return Rect(0, 0, -1, -1)
  bottom = y.checked_add(height) else return Rect(0, 0, -1, -1)
  Rect { left: x, top: y, right, bottom }
}

// All that a caller can see: the frames, the pixels, the traffic and what a repaint asks for.
fn expect_alike(edit screen: Screen<Int>, edit twin: Screen<Int>, panels: [Panel]) {
  for panel in panels { expect screen.frame(panel) == twin.frame(panel) }
  expect screen.pixels() == twin.pixels() and screen.traffic() == twin.traffic()
  screen.repaint(draw)
  twin.repaint(draw)
  expect screen.pixels() == twin.pixels() and screen.traffic() == twin.traffic()
}

type Calls = List<(Target, Call, Number, Number)> where it.size <= 20

test "move and resize answer any numbers as set_frame does" (calls: Calls) {
  var screen = Screen(12, 8, 0)
  window = screen.open(screen.desktop, Rect(2, 1, 7, 5), 1)
  child = screen.open(window, Rect(-1, 2, 4, 2), 2)
  closed = screen.open(screen.desktop, Rect(0, 0, 3, 3), 3)
  screen.close(closed)
  for (target, call, first, second) in calls {
    panel = match target {
      :desktop => screen.desktop
      :window => window
      :child => child
      :closed => closed
    }

    (a, b) = (first.value(), second.value())
    frame = if target == :closed { Rect(0, 0, 3, 3) } else { screen.frame(panel) }
    var twin = copy screen
    match call {
      :move => {
        asked = frame_at(a, b, frame.width(), frame.height())
        expect refusal(() => screen.move(panel, a, b))
          == refusal(() => twin.set_frame(panel, asked))
      }
      :resize(resizing) => {
        asked = frame_at(frame.left, frame.top, a, b)
        expect refusal(() => screen.resize(panel, a, b, resizing))
          == refusal(() => twin.set_frame(panel, asked, resizing))
      }
    }

    expect_alike(edit screen, edit twin, [screen.desktop, window, child])
  }
}

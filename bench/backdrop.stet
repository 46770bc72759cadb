// Checks that changing a few pixels of a backdrop is quick behind a crowd, whatever else is going
// on.
//
// The limits are for optimized code, so test/timed.sh builds this with `stet build` and runs it.

import panes { Panel, Rect, Screen }
import ./timing

const tries = 3

const whole = Rect(0, 0, 1920, 1080)
const patch = Rect(900, 1060, 20, 7)

// The cover is in front of all the lamps.
data Setup { markers: Int, is_covered: Bool = false, is_scrolled: Bool = false }

data Board { setup: Setup, screen: Screen<Int>, backdrop: Panel, markers: List<Panel> }

// The markers are along the top and the bottom, in turn.
fn Board.new(setup: Setup) -> Board {
  var screen = Screen(whole.width(), whole.height(), 0)
  backdrop = screen.open(screen.desktop, whole, 1)
  screen.repaint((_, edit _) => {})
  for k in 0..40_000 {
    _ = screen.open(screen.desktop, Rect(k * k % 1789, k * k * k % 977, 4, 3), 2)
  }

  if setup.is_covered { _ = screen.open(screen.desktop, Rect(0, 0, 1920, 1000), 4) }
  markers = List.filled_by(setup.markers, k => {
    (x, y) = if k % 2 == 0 { (k * 10, 0) } else { (1910 - k * 10, 1060) }
    screen.open(screen.desktop, Rect(x, y, 8, 8), 3)
  })

  screen.repaint((_, edit _) => {})
  Board { setup, screen, backdrop, markers }
}

// Returns how many pixels were copied, and how many the owners were asked for.
fn Board.step(edit self, number: Int) -> (Int, Int) {
  copied = @screen.traffic().copied
  for marker in @markers {
    frame = @screen.frame(marker)
    @screen.move(marker, frame.left + if number % 2 == 0 { 1 } else { -1 }, frame.top)
  }

  if @setup.is_scrolled {
    @screen.scroll(@backdrop, patch, 1, 0)
  } else {
    @screen.invalidate(@backdrop, patch)
  }

  var asked = 0
  @screen.repaint((_, edit canvas) => { asked += canvas.damage.area() })
  (@screen.traffic().copied - copied, asked)
}

fn Board.time_of(self, steps: Int, limit: Duration = 1m) -> Duration {
  var board = copy self
  timing.time_of_steps(steps, limit, number => { _ = board.step(number) })
}

fn two_markers_take_seconds() -> Bool {
  var board = Board(Setup { markers: 2 })
  for number in 0..4 {
    if board.step(number) != (128, 156) { return false }
  }

  timing.is_within(tries, () => 3s, limit => board.time_of(10_000, limit))
}

// An empty child changes nothing on the screen, so it mustn't make much difference to the time.
fn is_as_quick_as_with_a_child(setup: Setup) -> Bool {
  board = Board(setup)
  var parent = copy board
  _ = parent.screen.open(parent.backdrop, Rect(0, 0, 0, 0), 5)
  steps = 20_000 / setup.markers
  timing.is_within(tries, () => parent.time_of(steps) * 4, limit => board.time_of(steps, limit))
}

// While nothing moves, the crowd needn't be searched again for each change. That would take about
// 20 times as long as working out the whole visible area once.
fn a_still_crowd_is_searched_once() -> Bool {
  board = Board(Setup { markers: 0 })
  timing.is_within(
    tries,
    () => timing.time_of(() => { _ = board.screen.visible(board.backdrop) }) * 5,
    limit => board.time_of(50_000, limit),
  )
}

fn main() -> u8 {
  var faults = List<Text>()
  if not two_markers_take_seconds() { faults.push("10,000 steps are wrong, or take over 3 s") }
  if not a_still_crowd_is_searched_once() { faults.push("steps are slow though nothing moves") }
  for markers in [1, 2, 20] {
    for (is_covered, is_scrolled) in [(false, false), (true, false), (false, true)] {
      setup = Setup { markers, is_covered, is_scrolled }
      if not is_as_quick_as_with_a_child(setup) {
        faults.push("{setup} is much slower without a child")
      }
    }
  }

  timing.report(faults)
}

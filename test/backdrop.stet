// Checks on the built code that changing a few pixels of a backdrop is quick behind a crowd.

import panes { Panel, Rect, Screen }

// A busy machine can slow any one try.
const tries = 3

const steps = 10_000
const allowed_time = 3s
const whole = Rect(0, 0, 1920, 1080)

data Board { screen: Screen<Int>, backdrop: Panel, markers: List<Panel> }

fn Board.new() -> Board {
  var screen = Screen(whole.width(), whole.height(), 0)
  backdrop = screen.open(screen.desktop, whole, 1)
  for k in 0..40_000 {
    _ = screen.open(screen.desktop, Rect(k * k % 1789, k * k * k % 977, 4, 3), 2)
  }

  markers = [(0, 0), (1900, 1060)].map(((x, y)) => screen.open(screen.desktop, Rect(x, y, 8, 8), 3))
  screen.repaint((_, edit _) => {})
  Board { screen, backdrop, markers }
}

// Returns how many pixels were copied, and how many the owners were asked for.
fn Board.step(edit self, number: Int) -> (Int, Int) {
  copied = @screen.traffic().copied
  for marker in @markers {
    frame = @screen.frame(marker)
    @screen.move(marker, frame.left + if number % 2 == 0 { 1 } else { -1 }, frame.top)
  }

  @screen.invalidate(@backdrop, Rect(900, 1060, 20, 7))
  var asked = 0
  @screen.repaint((_, edit canvas) => { asked += canvas.damage.area() })
  (@screen.traffic().copied - copied, asked)
}

fn Board.is_quick(edit self) -> Bool {
  start = Clock.monotonic()
  for number in 0..steps {
    if @step(number) != (128, 156) { panic("a step touches the wrong number of pixels") }
    if Clock.monotonic() - start > allowed_time { return false }
  }

  true
}

fn main() -> u8 {
  for _ in 0..tries {
    var board = Board()
    if board.is_quick() { return 0 }
  }

  Log.line("{steps} steps take over {allowed_time}")
  1
}

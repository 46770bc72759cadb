// Checks on the built code that one call isn't slow on a crowded screen. It's timed against working
// out the same crowd's visible area and repainting it all, so the machine's speed doesn't matter.

import panes { Canvas, Rect, Screen }

// A call takes up to about 3 times as long as that, and one that's quadratic takes 15 or more.
const allowed_ratio = 8

// A busy machine can slow any one try.
const tries = 5

const whole = Rect(0, 0, 1920, 1080)

fn draw(number: Int, edit canvas: Canvas) { canvas.fill(canvas.bounds, u32(number)) }

fn time_of<E>(work: fn() fails E) -> Duration {
  start = Clock.monotonic()
  work()
  Clock.monotonic() - start
}

fn main() -> u8 {
  var screen = Screen(whole.width(), whole.height(), 0)
  board = screen.open(screen.desktop, whole, 1)
  cover = screen.open(screen.desktop, whole, 2)
  for at in 0..40_000 {
    _ = screen.open(board, Rect(at % 320 * 6, at / 320 * 4, 4, 3), 3)
  }

  screen.repaint(draw)
  for _ in 0..tries {
    var tried = copy screen
    closing = time_of(() => tried.close(cover))
    redrawing = time_of(() => {
      _ = tried.visible(board)
      tried.repaint(draw)
    })

    if closing <= redrawing * allowed_ratio { return 0 }
    Log.line("closing took {closing}, and a redraw took {redrawing}")
  }

  1
}

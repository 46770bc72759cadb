// Checks on the built code that drawing isn't much slower behind a hundred windows than with none.

import panes { Canvas, Rect, Screen }

const allowed_ratio = 4

// A busy machine can slow any one try.
const tries = 5

const repaints = 200
const white = 0xffffff

// Only the desktop holds true.
fn with_windows(count: Int) -> Screen<Bool> {
  var screen = Screen(1920, 1080, true)
  for k in 0..count {
    _ = screen.open(screen.desktop, Rect(733 * k % 1789, 37 * k * k % 977, 130, 100), false, 1)
  }

  screen.repaint((_, edit _) => {})
  screen
}

fn draw_bearings(edit canvas: Canvas) {
  for k in 0..100 {
    y = 1080 * k / 100
    canvas.line((0, y), (1919, 1079 - y), white)
  }
}

fn time_of_repaints(edit screen: Screen<Bool>) -> Duration {
  start = Clock.monotonic()
  for _ in 0..repaints {
    screen.invalidate(screen.desktop)
    screen.repaint((is_desktop, edit canvas) => if is_desktop { draw_bearings(edit canvas) })
  }

  Clock.monotonic() - start
}

fn is_quick(edit covered: Screen<Bool>, edit bare: Screen<Bool>) -> Bool {
  for _ in 0..tries {
    if time_of_repaints(edit covered) <= time_of_repaints(edit bare) * allowed_ratio { return true }
  }

  false
}

// The windows show their background, and the rest is just as it is with none.
fn looks_right(covered: Screen<Bool>, bare: Screen<Bool>) -> Bool {
  covered.pixels() == List.filled_by(1920 * 1080, at => {
    if covered.panel_at(at % 1920, at / 1920) == covered.desktop { bare.pixels()[at] } else { 1 }
  })
}

fn main() -> u8 {
  var covered = with_windows(100), bare = with_windows(0)
  if not is_quick(edit covered, edit bare) {
    Log.line("bearings take over {allowed_ratio} times as long behind windows")
    return 1
  }

  if not looks_right(covered, bare) {
    Log.line("bearings look different behind windows")
    return 1
  }

  0
}

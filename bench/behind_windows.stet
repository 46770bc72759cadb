// Checks that no drawing is much slower behind a hundred windows than with none, and that it looks
// the same between them.
//
// The limit is for optimized code, so test/timed.sh builds this with `stet build` and runs it.

import panes { Canvas, Length, Rect, Screen }
import ./timing

const allowed_ratio = 4
const tries = 5

const white = 0xffffff

// The desktop's owner draws a hundred of one of these.
type Chart =
  | bearings(Length)
  | steep_bearings(Length)
  // Each goes this far across and down, and has this thickness.
  | lines(Int, Int, Length)
  | outlines(Length)
  | discs(Length)
  | texts(Length)

fn Chart.draw(self, edit canvas: Canvas) {
  for k in 0..100 {
    (x, y) = (1920 * k / 100, 1080 * k / 100)
    match self {
      :bearings(thickness) => canvas.line((0, y), (1919, 1079 - y), white, thickness)
      :steep_bearings(thickness) => canvas.line((x, 0), (1919 - x, 1079), white, thickness)
      :lines(dx, dy, thickness) =>
        canvas.line((x - dx / 2, y - dy / 2), (x + dx / 2, y + dy / 2), white, thickness)
      :outlines(thickness) => canvas.outline(Rect(x / 2, y / 2, 960, 540), white, thickness)
      :discs(radius) => canvas.disc(x, y, radius, white)
      :texts(scale) => canvas.text(0, y, "ice ahead ".repeat(32), white, scale)
    }
  }
}

fn all_charts() -> List<Chart> {
  var charts: List<Chart> = [:discs(20), :discs(200), :discs(300), :texts(1), :texts(3)]
  ways = [(4000, 0), (4000, -9), (-1500, 300), (900, 900), (-300, -1500), (9, -4000), (60, 40)]
  for thickness in [1, 3, 12, 40] {
    charts.extend([:bearings(thickness), :steep_bearings(thickness), :outlines(thickness)])
    for (dx, dy) in ways { charts.push(:lines(dx, dy, thickness)) }
  }

  charts
}

// Only the desktop holds true.
fn with_windows(count: Int) -> Screen<Bool> {
  var screen = Screen(1920, 1080, true)
  for k in 0..count {
    _ = screen.open(screen.desktop, Rect(733 * k % 1789, 37 * k * k % 977, 130, 100), false, 1)
  }

  screen.repaint((_, edit _) => {})
  screen
}

fn Chart.time_on(self, edit screen: Screen<Bool>, repaints: Int) -> Duration {
  timing.time_of(() => {
    for _ in 0..repaints {
      screen.invalidate(screen.desktop)
      screen.repaint((is_desktop, edit canvas) => if is_desktop { @draw(edit canvas) })
    }
  })
}

// The windows show their background, and the rest is just as it is with none.
fn looks_right(covered: Screen<Bool>, bare: Screen<Bool>) -> Bool {
  covered.pixels() == List.filled_by(1920 * 1080, at => {
    if covered.panel_at(at % 1920, at / 1920) == covered.desktop { bare.pixels()[at] } else { 1 }
  })
}

fn Chart.fault(self, repaints: Int) -> Text? {
  var covered = with_windows(100), bare = with_windows(0)
  is_quick = timing.is_within(
    tries,
    () => @time_on(edit bare, repaints) * allowed_ratio,
    _ => @time_on(edit covered, repaints),
  )

  if not is_quick { return "takes over {allowed_ratio} times as long" }
  if looks_right(covered, bare) { none } else { "looks different" }
}

fn main() -> u8 {
  var faults = List<Text>()
  for chart in all_charts() {
    fault = chart.fault(if chart == :bearings(1) { 200 } else { 4 }) else continue
    faults.push("{chart} {fault} behind windows")
  }

  timing.report(faults)
}

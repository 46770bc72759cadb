// A shape whose radius, thickness or scale is too small draws nothing, and stops nothing.

import panes { Canvas, Rect, Screen }

const white = 0xffffff

fn white_pixels(screen: Screen<Bool>) -> List<(Int, Int)> {
  var found = List<(Int, Int)>()
  for at, color in screen.pixels() {
    if color == white { found.push((at % 60, at / 60)) }
  }

  found
}

fn draw_gauge(is_gauge: Bool, edit canvas: Canvas) {
  (width, height) = (canvas.bounds.width(), canvas.bounds.height())
  if is_gauge {
    canvas.disc(width / 2, height / 2, min(width, height) / 2 - 3, white)
  }
}

test "a gauge can be made too small for its disc, and large again" {
  var screen = Screen(60, 20, false)
  gauge = screen.open(screen.desktop, Rect(0, 0, 20, 20), true, background: 7)
  screen.repaint(draw_gauge)
  first = copy screen.pixels()

  screen.resize(gauge, 6, 6)
  screen.repaint(draw_gauge)
  expect white_pixels(screen) == [(3, 3)]

  screen.resize(gauge, 5, 5)
  screen.repaint(draw_gauge)
  expect screen.pixels()
    == List.filled_by(60 * 20, at => u32(if at % 60 < 5 and at / 60 < 5 { 7 } else { 0 }))

  screen.resize(gauge, 20, 20)
  screen.repaint(draw_gauge)
  expect screen.pixels() == first
}

test "an owner's drawing goes on after shapes that are too small" {
  (size, scale) = each((-1, -1), (Int.min_value(), Int.min_value()), (-1, 0))
  var screen = Screen(60, 20, false)
  screen.repaint((_, edit canvas) => {
    canvas.disc(10, 10, size, white)
    canvas.line((0, 0), (59, 19), white, size)
    canvas.outline(canvas.bounds, white, size)
    canvas.text(0, 0, "A", white, scale)
    canvas.fill(Rect(30, 5, 1, 1), white)
  })

  expect white_pixels(screen) == [(30, 5)]
  expect panes.text_area(0, 0, "A", scale).is_empty()
}

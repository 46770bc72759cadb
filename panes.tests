import ./tests/helpers { Jammed, press, strips }

// Each panel is a digit, and shows it in every pixel. The desktop is 0.
fn draw_digit(digit: Int, edit surface: Canvas) { surface.fill(surface.bounds, u32(digit)) }

fn picture(edit screen: Screen<Int>) -> List<Text> {
  screen.repaint(draw_digit)
  screen.pixels().chunks(screen.bounds().width()).map(row => row.map(color => "{color}").join(""))
}

test "a new panel is in front, and a child is cut off at its parent's edge" {
  var screen = Screen(6, 4, 0)
  first = screen.open(screen.desktop, Rect(-1, 0, 4, 3), 1)
  _ = screen.open(screen.desktop, Rect(2, 2, 9, 9), 2)
  _ = screen.open(first, Rect(2, 1, 9, 9), 3)
  expect picture(edit screen) == ["111000", "133000", "132222", "002222"]
}

test "closing a panel closes its children, and only what it uncovers is redrawn" {
  var screen = Screen(6, 4, 0)
  _ = screen.open(screen.desktop, Rect(1, 0, 3, 4), 1)
  front = screen.open(screen.desktop, Rect(3, 1, 2, 2), 2)
  child = screen.open(front, Rect(0, 0, 1, 1), 3)
  _ = picture(edit screen)
  screen.close(front)
  expect strips(edit screen, draw_digit) == [(0, Rect(4, 1, 1, 2)), (1, Rect(2, 1, 1, 2))]
  expect strips(edit screen, draw_digit).is_empty()
  expect not screen.is_open(child) and screen.contents.count(content => content is not none) == 2
}

test "a change that's hidden costs nothing" {
  var screen = Screen(6, 4, 0)
  back = screen.open(screen.desktop, Rect(0, 0, 4, 4), 1)
  _ = screen.open(screen.desktop, Rect(2, 0, 4, 4), 2)
  _ = picture(edit screen)
  traffic = screen.traffic()
  screen.invalidate(back, Rect(2, 1, 2, 2))
  expect strips(edit screen, draw_digit).is_empty() and screen.traffic() == traffic
  screen.content(back) = 7
  screen.invalidate(back)
  expect strips(edit screen, draw_digit) == [(7, Rect(0, 0, 2, 4))]
}

test "what an owner leaves undrawn has its background, and not what was there before" {
  var screen = Screen(2, 1, 5)
  _ = picture(edit screen)
  _ = screen.open(screen.desktop, Rect(1, 0, 1, 1), 1, background: 8)
  screen.repaint((_, edit _) => {})
  expect screen.pixel(0, 0) == 5 and screen.pixel(1, 0) == 8
}

test "a visible area is right however many changes have gone by since it was last used" {
  var screen = Screen(9, 3, 0)
  back = screen.open(screen.desktop, Rect(0, 0, 6, 1), 1)
  cover = screen.open(screen.desktop, Rect(0, 0, 2, 1), 2)
  other = screen.open(screen.desktop, Rect(0, 2, 1, 1), 3)
  screen.invalidate(back)
  screen.move(cover, 4, 0)
  for turn in 0..each(0, 14, 15, 16, 17, 40) { screen.move(other, 1 + turn % 2, 2) }
  _ = picture(edit screen)
  expect screen.visible(back) == Region.of(Rect(0, 0, 4, 1))
  screen.invalidate(back)
  expect strips(edit screen, draw_digit) == [(1, Rect(0, 0, 4, 1))]
}

test "a repaint that fails is finished by the next" {
  var screen = Screen(3, 1, 0)
  for digit in 1..=2 { _ = screen.open(screen.desktop, Rect(digit, 0, 1, 1), digit) }
  expect screen.repaint((digit, edit surface) => {
    if digit == 1 { fail Jammed { owner: digit } }
    draw_digit(digit, edit surface)
  }) fails Jammed { owner: 1 }

  expect picture(edit screen) == ["012"]
}

test "a repaint that fails leaves the damage where it was on the screen" {
  var screen = Screen(5, 2, 0)
  panel = screen.open(screen.desktop, Rect(1, 1, 2, 1), 1)
  expect screen.repaint((digit, edit _) => if digit == 1 {
    fail Jammed { owner: digit }
  }) fails Jammed { owner: 1 }

  screen.move(panel, 2, 1)
  expect strips(edit screen, draw_digit) == [(0, Rect(1, 1, 1, 1)), (1, Rect(0, 0, 2, 1))]
}

test "a closed panel isn't mistaken for a later one" {
  var screen = Screen(3, 1, 0)
  gone = screen.open(screen.desktop, Rect(0, 0, 1, 1), 1)
  screen.close(gone)
  _ = screen.open(screen.desktop, Rect(1, 0, 1, 1), 2)
  expect screen.close(gone) fails :closed
  expect screen.invalidate(gone) fails :closed
  expect screen.content(gone) fails :closed
  expect screen.visible(gone) fails :closed
  expect screen.open(gone, Rect(0, 0, 1, 1), 3) fails :closed
  expect screen.scroll(gone, Rect(0, 0, 1, 1), 0, 1) fails :closed
  expect screen.move(gone, 1, 1) fails :closed
  expect screen.resize(screen.desktop, 1, 1) fails :is_desktop
  expect screen.close(screen.desktop) fails :is_desktop
  expect picture(edit screen) == ["020"]
}

test "a frame is refused unless it fits in 32 bits" {
  var screen = Screen(3, 1, 0)
  limit = 1 << 31
  bad = each(Rect(0, 0, -1, 1), Rect(0, 0, 1, limit), Rect(limit, 0, 1, 1), rect.everywhere)
  expect screen.open(screen.desktop, bad, 1) fails :bad_frame
  _ = screen.open(screen.desktop, Rect(-limit, limit - 1, limit - 1, limit - 1), 2)
  _ = screen.open(screen.desktop, Rect(3 - limit, 0, limit - 1, limit - 1), 3)
  expect picture(edit screen) == ["330"]
}

// Returns a screen that has three panels side by side and no damage, and those panels.
fn three_panels() -> (Screen<Int>, List<Panel>) {
  var screen = Screen(60, 20, 0)
  _ = picture(edit screen)
  panels = List.filled_by(3, at => screen.open(screen.desktop, Rect(at * 20, 0, 10, 10), at + 1))
  _ = picture(edit screen)
  (screen, panels)
}

test "a move or a resize that's out of range is refused, and changes nothing" {
  (before, panels) = three_panels()
  panel = panels[1]
  var screen = copy before
  (limit, largest, smallest) = (1 << 31, Int.max_value(), Int.min_value())
  if each(true, false) {
    (width, height) = each((-1, 10), (10, limit), (largest, smallest))
    expect screen.resize(panel, width, height) fails :bad_frame
  } else {
    (x, y) = each((limit, 0), (0, -limit - 1), (largest, smallest))
    expect screen.move(panel, x, y) fails :bad_frame
  }

  expect screen.frame(panel) == Rect(20, 0, 10, 10)
  expect screen.pixels() == before.pixels() and screen.traffic() == before.traffic()
  expect strips(edit screen, draw_digit).is_empty()
  screen.move(panel, limit - 1, -limit)
  screen.resize(panel, 0, limit - 1)
  expect screen.frame(panel) == Rect(limit - 1, -limit, 0, limit - 1)
}

test "a closed panel or the desktop is refused as such, even with a bad frame" {
  (before, panels) = three_panels()
  closed = panels[1]
  var screen = before
  screen.close(closed)
  (width, x) = each((-1, 1 << 31), (Int.max_value(), Int.max_value()))
  expect screen.resize(closed, width, 10) fails :closed
  expect screen.move(closed, x, 0) fails :closed
  expect screen.resize(screen.desktop, width, 10) fails :is_desktop
  expect screen.move(screen.desktop, x, 0) fails :is_desktop
}

test "a move copies the panel and its children, and only the strip behind them is redrawn" {
  var screen = Screen(6, 3, 0)
  panel = screen.open(screen.desktop, Rect(0, 0, 3, 2), 1)
  child = screen.open(panel, Rect(1, 1, 1, 1), 2)
  _ = picture(edit screen)
  screen.move(panel, 1, 0)
  expect strips(edit screen, draw_digit) == [(0, Rect(0, 0, 1, 2))] and screen.traffic().copied == 6
  expect picture(edit screen) == ["011100", "012100", "000000"]
  expect screen.frame(panel) == Rect(1, 0, 3, 2) and screen.frame(child) == Rect(1, 1, 1, 1)
}

test "a panel can go to the ends of its range and come back" {
  var screen = Screen(3, 1, 0)
  panel = screen.open(screen.desktop, Rect(0, 0, 2, 1), 1)
  limit = 1 << 31
  for corner in [-limit, limit - 1] {
    screen.set_frame(panel, Rect(corner, corner, limit - 1, limit - 1), :keep_corner(limit - 1))
    expect picture(edit screen) == ["000"]
  }

  expect screen.set_frame(panel, rect.everywhere) fails :bad_frame
  screen.move(panel, 1, 0)
  expect picture(edit screen) == ["011"]
}

test "a resize redraws all of a panel, or just the edge that moved" {
  var screen = Screen(9, 9, 0)
  panel = screen.open(screen.desktop, Rect(1, 1, 4, 4), 1)
  _ = picture(edit screen)
  screen.resize(panel, 5, 4)
  expect strips(edit screen, draw_digit) == [(1, Rect(0, 0, 5, 4))]
  screen.resize(panel, 7, 4, :keep_corner(1))
  expect strips(edit screen, draw_digit) == [(1, Rect(4, 0, 3, 4))]
  screen.resize(panel, 7, 4)
  expect strips(edit screen, draw_digit).is_empty()
}

test "stacking redraws only what it uncovers, and children go with their parent" {
  var screen = Screen(5, 1, 0)
  first = screen.open(screen.desktop, Rect(0, 0, 3, 1), 1)
  second = screen.open(screen.desktop, Rect(1, 0, 3, 1), 2)
  third = screen.open(screen.desktop, Rect(2, 0, 3, 1), 3)
  child = screen.open(first, Rect(2, 0, 1, 1), 4)
  expect picture(edit screen) == ["12333"]
  screen.raise(first)
  expect strips(edit screen, draw_digit) == [(1, Rect(1, 0, 1, 1)), (4, Rect(0, 0, 1, 1))]
  screen.lower(third)
  expect picture(edit screen) == ["11423"]
  screen.place_above(first, third)
  expect picture(edit screen) == ["12223"]
  expect screen.place_above(child, second) fails :not_sibling
  expect screen.place_above(second, second) fails :not_sibling
  expect screen.raise(screen.desktop) fails :is_desktop
  expect screen.lower(screen.desktop) fails :is_desktop
  expect strips(edit screen, draw_digit).is_empty() and screen.traffic().copied == 0
}

test "scrolling redraws what comes in at the edge, and what comes out from under another panel" {
  var screen = Screen(4, 6, 0)
  log = screen.open(screen.desktop, Rect(0, 0, 4, 6), 1)
  _ = screen.open(screen.desktop, Rect(2, 2, 2, 2), 2)
  _ = picture(edit screen)
  screen.scroll(log, Rect(0, 1, 4, 5), 0, -1)
  expect strips(edit screen, draw_digit) == [(1, Rect(2, 1, 2, 1)), (1, Rect(0, 5, 4, 1))]
  screen.scroll(log, rect.everywhere, -(1 << 31), (1 << 31) - 1)
  expect strips(edit screen, draw_digit).sum(((_, strip)) => strip.area()) == 20
}

test "scrolling leaves a child where it is, and redraws what comes out from under it" {
  (before, panels) = three_panels()
  var screen = before
  knob = screen.open(panels[1], Rect(4, 2, 2, 2), 4)
  _ = picture(edit screen)
  screen.scroll(panels[1], Rect(0, 0, 10, 10), -2, 0)
  expect screen.traffic().copied == 72 and screen.frame(knob) == Rect(4, 2, 2, 2)
  asked = Region.of_all([Rect(8, 0, 2, 10), Rect(2, 2, 2, 2)])
  expect asked.area() == 24 and strips(edit screen) == asked.rects.map(strip => (2, strip))
}

test "a click goes to the topmost panel, in that panel's own positions" {
  var screen = Screen(9, 9, 0)
  back = screen.open(screen.desktop, Rect(1, 1, 4, 4), 1)
  _ = screen.open(screen.desktop, Rect(4, 4, 9, 9), 2)
  _ = screen.open(back, Rect(2, 1, 9, 1), 3)
  expect press(screen, 2, 4) == (1, 1, 3) and press(screen, 4, 4) == (2, 0, 0)
  expect press(screen, 4, 2) == (3, 1, 0) and press(screen, 5, 2) == (0, 5, 2)
  expect press(screen, 9, 5) is none
}

test "a grab gets every event, and only its holder can end it" {
  var screen = Screen(9, 9, 0)
  valve = screen.open(screen.desktop, Rect(1, 1, 2, 2), 1)
  screen.grab(valve)
  alarm = screen.open(screen.desktop, Rect(0, 0, 9, 9), 2)
  expect screen.grab(alarm) fails :grab_held
  expect screen.release_grab(alarm) fails :grab_not_held
  expect press(screen, 5, 5) == (1, 4, 4)
  expect press(screen, -(1 << 31), 20) == (1, -(1 << 31) - 1, 19)
  screen.release_grab(valve)
  expect press(screen, 5, 5) == (2, 5, 5)
}

test "the wheel is routed like any event, and one release ends a grab that was asked for twice" {
  (before, panels) = three_panels()
  var screen = before
  turn = PointerEvent { x: 25, y: 5, action: :wheel(-3) }
  to_middle = Delivery { panel: panels[1], x: 5, y: 5, action: :wheel(-3) }
  expect screen.route(turn) == to_middle
  for _ in 0..2 { screen.grab(screen.desktop) }
  expect screen.route(turn) == Delivery { ..to_middle, panel: screen.desktop, x: 25 }
  screen.release_grab(screen.desktop)
  expect screen.route(turn) == to_middle
  expect screen.release_grab(screen.desktop) fails :grab_not_held
  screen.close(panels[0])
  expect screen.release_grab(panels[0]) fails :grab_not_held
}

test "a grab ends when its panel is closed along with its parent" {
  var screen = Screen(9, 9, 0)
  parent = screen.open(screen.desktop, Rect(1, 1, 5, 5), 1)
  slider = screen.open(parent, Rect(1, 1, 2, 2), 2)
  screen.grab(slider)
  screen.close(parent)
  expect press(screen, 2, 2) == (0, 2, 2)
  expect screen.grab(slider) fails :closed
}

test "no panel is at a position that's past 32 bits" {
  screen = Screen(9, 9, 0)
  far = each(Int.min_value(), -(1 << 32), (1 << 31) - 1, 1 << 32, Int.max_value())
  expect screen.panel_at(far, 0) is none and screen.panel_at(0, far) is none
}

test "a screen with no pixels takes every call, and asks for no drawing" {
  (width, height) = each((0, 0), (0, 5), (5, 0))
  var screen = Screen(width, height, 0)
  panel = screen.open(screen.desktop, Rect(-1, -1, 3, 3), 1)
  screen.set_frame(panel, Rect(0, 0, 4, 4))
  screen.scroll(panel, rect.everywhere, 1, 1)
  screen.invalidate(screen.desktop)
  expect strips(edit screen, draw_digit).is_empty() and screen.pixels().is_empty()
  expect screen.visible(panel).is_empty() and press(screen, 0, 0) is none
  screen.close(panel)
}

// Compares each drawing operation with a plain version that decides one pixel at a time. They're
// drawn on a panel that's off the screen's grid of blocks, and that has holes in it.

import panes { Canvas, Color, Coordinate, Length, Panel, PointerEvent, Rect, Screen }
import random

type Shape =
  | outline(Rect, Int)
  | line((Coordinate, Coordinate), (Coordinate, Coordinate), Int)
  | disc(Coordinate, Coordinate, Int)
  | image(Rect)
  | text(Int, Int, Text, Int)

const ink = 1

fn Shape.draw(self, edit canvas: Canvas) {
  match self {
    :outline(area, thickness) => canvas.outline(area, ink, thickness)
    :line(start, end, thickness) => canvas.line(start, end, ink, thickness)
    :disc(x, y, radius) => canvas.disc(x, y, radius, ink)
    :image(area) => canvas.image(area, List.filled_by(area.area(), at => u32(at + 1)))
    :text(x, y, text, scale) => canvas.text(x, y, text, ink, scale)
  }
}

fn Shape.is_too_small(self) -> Bool {
  match self {
    :outline(_, size) | :line(_, _, size) | :disc(_, _, size) => size < 0
    :text(_, _, _, scale) => scale < 1
    :image(_) => false
  }
}

// Returns 0 for a pixel that the shape leaves alone.
fn Shape.color_at(self, x: Int, y: Int) -> Color {
  if @is_too_small() { return 0 }
  is_inked = match self {
    :outline(area, thickness) => area.contains(x, y) and not area.inset(thickness).contains(x, y)
    :line((x0, y0), (x1, y1), thickness) => if (x1 - x0).abs() >= (y1 - y0).abs() {
      is_on_line(x - x0, y - y0, x1 - x0, y1 - y0, thickness)
    } else {
      is_on_line(y - y0, x - x0, y1 - y0, x1 - x0, thickness)
    }
    :disc(center_x, center_y, radius) => {
      (dx, dy, diameter) = (i128(x - center_x), i128(y - center_y), i128(2 * radius + 1))
      4 * (dx * dx + dy * dy) < diameter * diameter
    }
    :text(left, top, text, scale) =>
      has_dot(text, (x - left).floor_div(scale), (y - top).floor_div(scale))
    :image(area) => {
      if not area.contains(x, y) { return 0 }
      return u32((y - area.top) * area.width() + x - area.left + 1)
    }
  }

  if is_inked { ink } else { 0 }
}

fn is_on_line(along: Int, across: Int, run: Int, rise: Int, thickness: Int) -> Bool {
  if along < min(run, 0) or along > max(run, 0) { return false }
  middle = if run == 0 { 0 } else { along.mul_div(rise, run, :half_even) else panic("it fits") }
  0 <= across - middle + thickness / 2 < thickness
}

const font: Str = embed "../font.txt"

const font_rows: Map<Char, Text> =
  Map.of(font.lines(), line => (line.char_list()[0], copy line[line.size - 41..]))

fn has_dot(text: Str, column: Int, row: Int) -> Bool {
  if column < 0 or column % 6 == 5 or row < 0 or row >= 7 { return false }
  character = text.char_list().get(column / 6) else return false
  if character == ' ' { return false }
  rows = font_rows.get(character.upper_ascii())
    else return row == 0 or row == 6 or column % 6 == 0 or column % 6 == 4

  rows[row * 6 + column % 6] == '#'
}

fn check(edit rng: random.Rng, shape: Shape) {
  (width, height) = (rng.between(30, 50), 22)
  var screen = Screen(width, height, false)
  place = Rect(rng.between(-5, 5), rng.between(-3, 3), 50, 22)
  panel = screen.open(screen.desktop, place, true)
  for _ in 0..rng.below(8) {
    _ = screen.open(screen.desktop, Rect(rng.below(width), rng.below(height), 3, 3), false)
  }

  screen.repaint((has_shape, edit canvas) => if has_shape { shape.draw(edit canvas) })
  expected = List.filled_by(width * height, at => {
    (x, y) = (at % width, at / width)
    if screen.panel_at(x, y) == panel { shape.color_at(x - place.left, y - place.top) } else { 0 }
  })

  expect screen.pixels() == expected

  // Each pixel gets its background, and those of the shape are then drawn once more.
  expect screen.traffic().drawn == width * height + expected.count(color => color != 0)
}

fn near(edit rng: random.Rng) -> (Coordinate, Coordinate) {
  (rng.between(-10, 55), rng.between(-10, 30))
}

// Any scale up to the largest is as likely as any other.
fn any_length(edit rng: random.Rng) -> Length { rng.below(1 << rng.between(1, 30)) }

test "outlines and images match the plain ones" (seed: u32) {
  var rng = random.new(seed)
  (x, y) = near(edit rng)
  area = Rect(x, y, rng.between(-1, 50), rng.between(-1, 25))
  shape: Shape = if rng.chance(0.5) { :outline(area, rng.below(5)) } else { :image(area) }
  check(edit rng, shape)
}

test "lines match the plain ones, however long and thick" (seed: u32) {
  var rng = random.new(seed)
  (start, end) = (near(edit rng), near(edit rng))
  thickness = if rng.chance(0.8) { rng.below(4) } else { rng.below(40) }
  check(edit rng, :line(start, end, thickness))

  (dx, dy) = (any_length(edit rng) * rng.between(-1, 1), any_length(edit rng))
  check(edit rng, :line((start.0 + dx, start.1 + dy), (end.0 - dx, end.1 - dy), thickness))
}

test "discs match the plain ones, however large" (seed: u32) {
  var rng = random.new(seed)
  (x, y) = near(edit rng)
  check(edit rng, :disc(x, y, rng.below(30)))

  // This one's edge passes near the panel.
  radius = if rng.chance(0.5) { rng.between(250, 260) } else { any_length(edit rng) }
  (dx, dy) = rng.choice([(5, 0), (-5, 0), (0, 5), (0, -5), (3, 4), (-4, -3)]) else panic("has some")
  check(edit rng, :disc(x + radius * dx / 5, y + radius * dy / 5, radius))
}

test "text matches the plain one, at any scale" (seed: u32) {
  var rng = random.new(seed), text = ""
  characters = "AMWgz08#%. ~°é❄𝄞".char_list()
  for _ in 0..rng.below(16) { text.push_char(characters[rng.below(characters.size)]) }
  check(edit rng, :text(rng.between(-40, 40), rng.between(-8, 22), text, 1))

  scale = 1 + if rng.chance(0.7) { rng.below(5) } else { any_length(edit rng) }
  (x, y) = near(edit rng)
  check(edit rng, :text(x - rng.below(20) * scale, y - rng.below(7) * scale, text, scale))
}

test "text that's as far off as can be draws nothing" {
  far = each(Int.min_value(), Int.max_value() - 11)
  var screen = Screen(9, 9, 0)
  screen.repaint((_, edit canvas) => {
    canvas.text(far, 0, "°❄", ink)
    canvas.text(0, far, "°❄", ink)
  })

  expect screen.traffic().drawn == 81
}

test "an outline that's as far off as can be draws nothing" {
  far = each(Int.min_value(), Int.max_value() - 2)
  var screen = Screen(9, 9, 0)
  screen.repaint((_, edit canvas) => {
    canvas.outline(Rect(far, 0, 2, 9), ink, 3)
    canvas.outline(Rect(0, far, 9, 2), ink, 3)
  })

  expect screen.traffic().drawn == 81
}

const limit = 1 << 31

// Most numbers are near the screen, and the rest are at or between the ends of their range.
fn wild_coordinate(edit rng: random.Rng) -> Coordinate {
  match rng.below(12) {
    0 => -limit + rng.below(40)
    1 => limit - 1 - rng.below(40)
    2 => rng.between(-limit, limit - 1)
    else => rng.between(-10, 30)
  }
}

fn wild_length(edit rng: random.Rng) -> Length {
  match rng.below(8) {
    0 => limit - 1 - rng.below(40)
    1 => any_length(edit rng)
    else => rng.below(30)
  }
}

fn wild_point(edit rng: random.Rng) -> (Coordinate, Coordinate) {
  (wild_coordinate(edit rng), wild_coordinate(edit rng))
}

fn wild_frame(edit rng: random.Rng) -> Rect {
  (x, y) = wild_point(edit rng)
  Rect(x, y, wild_length(edit rng), wild_length(edit rng))
}

fn wild_edge(edit rng: random.Rng) -> Int {
  match rng.below(8) {
    0 => Int.min_value() + rng.below(40)
    1 => Int.max_value() - rng.below(40)
    else => wild_coordinate(edit rng)
  }
}

// An area's edges can be any Int, in any order.
fn wild_area(edit rng: random.Rng) -> Rect {
  (left, top) = (wild_edge(edit rng), wild_edge(edit rng))
  Rect { left, top, right: wild_edge(edit rng), bottom: wild_edge(edit rng) }
}

// A radius, a thickness or a scale has no lower limit.
fn wild_size(edit rng: random.Rng) -> Int {
  match rng.below(12) {
    0 => Int.min_value() + rng.below(40)
    1 => -any_length(edit rng)
    else => wild_length(edit rng)
  }
}

fn wild_shape(edit rng: random.Rng) -> Shape {
  (x, y) = wild_point(edit rng)
  match rng.below(5) {
    0 => :outline(wild_frame(edit rng), wild_size(edit rng))
    1 => :line((x, y), wild_point(edit rng), wild_size(edit rng))
    2 => :disc(x, y, wild_size(edit rng))
    3 => :image(Rect(x, y, rng.below(20), rng.below(20)))
    else => :text(x, y, "A°\n❄ w8", if rng.chance(0.5) { 1 } else { wild_size(edit rng) })
  }
}

type Negative = Int where it < 0

test "a shape that's too small draws nothing, wherever it is" (size: Negative, seed: u32) {
  var rng = random.new(seed)
  (x, y) = wild_point(edit rng)
  check(edit rng, :outline(wild_area(edit rng), size))
  check(edit rng, :line((x, y), wild_point(edit rng), size))
  check(edit rng, :disc(x, y, size))
  for scale in [size, size + 1] {
    Rect { left, top, .. } = wild_area(edit rng)
    check(edit rng, :text(left, top, "A°", scale))
    expect panes.text_area(left, top, "A°", scale).is_empty()
  }
}

data Owner { shape: Shape, background: Color }

// The proofs don't rule out a panic, and don't say what's behind an owner's drawing.
test "any calls, however far out their numbers, leave each shape on its background" (seed: u32) {
  set_time_limit(120s)
  var rng = random.new(seed)
  (width, height) = (rng.below(36), rng.below(12))
  var screen = Screen(width, height, Owner { shape: wild_shape(edit rng), background: 1000 }, 1000)
  var panels = List<Panel>()
  for step in 1..=40 {
    panel = rng.choice(panels) else screen.desktop
    (x, y) = wild_point(edit rng)
    match if panels.is_empty() { 0 } else { rng.below(11) } {
      0..=3 => {
        owner = Owner { shape: wild_shape(edit rng), background: u32(1000 + step) }
        parent = if rng.chance(0.5) { screen.desktop } else { panel }
        panels.push(screen.open(parent, wild_frame(edit rng), owner, owner.background))
      }
      4 => {
        screen.close(panel)
        panels.retain(each => screen.is_open(each))
      }
      5 => screen.move(panel, x, y)
      6 => screen.set_frame(panel, wild_frame(edit rng), :keep_corner(wild_length(edit rng)))
      7 => screen.raise(panel)
      8 => screen.lower(panel)
      9 => {
        area = wild_area(edit rng)
        screen.scroll(panel, area, x, y)
        screen.invalidate(panel, area)
      }
      else => screen.invalidate(panel, wild_area(edit rng))
    }

    if step % 10 == 0 { check_owners(edit screen) }
  }
}

fn check_owners(edit screen: Screen<Owner>) {
  screen.repaint((owner, edit canvas) => owner.shape.draw(edit canvas))
  for y in 0..screen.bounds().height() {
    for x in 0..screen.bounds().width() {
      spot = screen.route(PointerEvent { x, y, action: :move }) else panic("it's on the screen")
      owner = screen.content(spot.panel)
      color = owner.shape.color_at(spot.x, spot.y)
      expect screen.pixel(x, y) == if color == 0 { owner.background } else { color }
    }
  }
}

import random

fn numbered(width: Length = 12, height: Length = 9) -> Framebuffer {
  var frame = Framebuffer(width, height)
  frame.shade(frame.bounds(), (x, y) => u32(100 * y + x))
  frame
}

test "filling and shading write and count just their own pixels" {
  var frame = Framebuffer(4, 3)
  frame.fill(Rect(1, 1, 3, 2), 7)
  frame.shade(Rect(0, 0, 2, 2), (x, y) => if x == y { 9 } else { none })
  expect frame.pixels() == [9, 0, 0, 0, 0, 9, 7, 7, 0, 7, 7, 7]
  expect frame.traffic == Traffic { drawn: 8 }
  expect frame.pixel(3, 2) == 7 and frame.pixel(4, 0) is none and frame.pixel(0, -1) is none
}

test "a slide in any direction reads each pixel before overwriting it" (seed: u32) {
  var rng = random.new(seed), shape = Region()
  for _ in 0..8 {
    shape.add_rect(Rect(rng.below(12), rng.below(9), 1 + rng.below(4), 1 + rng.below(6)))
  }

  for dx in [-3, -1, 0, 2] {
    for dy in [-1, 0, 2] {
      var frame = numbered()
      target = shape.within(frame.bounds().intersection(frame.bounds().shifted(dx, dy)))
      frame.slide(target, dx, dy)
      for at, color in frame.pixels() {
        (x, y) = (at % 12, at / 12)
        expect color == if target.contains(x, y) { 100 * (y - dy) + x - dx } else { 100 * y + x }
      }

      expect frame.traffic.copied == if dx == 0 and dy == 0 { 0 } else { target.area() }
    }
  }
}

// Some of these are several blocks wide, and most end partway through a block.
fn any_width(edit rng: random.Rng) -> Length {
  if rng.chance(0.3) { 16 * rng.between(1, 5) } else { rng.between(1, 90) }
}

fn rect_in(edit rng: random.Rng, bounds: Rect) -> Rect {
  (left, top) = (rng.below(bounds.right), rng.below(bounds.bottom))
  Rect(left, top, rng.between(1, bounds.right - left), rng.between(1, bounds.bottom - top))
}

test "a fill of any width changes just its own pixels" (seed: u32) {
  var rng = random.new(seed), frame = numbered(any_width(edit rng), 3)
  area = rect_in(edit rng, frame.bounds())
  frame.fill(area, 999)
  for at, color in frame.pixels() {
    (x, y) = (at % frame.width, at / frame.width)
    expect color == if area.contains(x, y) { 999 } else { 100 * y + x }
  }

  expect frame.traffic.drawn == frame.pixels().size + area.area()
}

test "a slide of any width and distance reads each pixel before overwriting it" (seed: u32) {
  var rng = random.new(seed), shape = Region()
  before = numbered(any_width(edit rng), 5)
  for _ in 0..3 { shape.add_rect(rect_in(edit rng, before.bounds())) }
  for _ in 0..2 {
    shape.remove_rect(Rect(rng.below(before.width), rng.below(3), 2, 4))
  }

  for dx in [-rng.between(1, 20), 0, rng.between(1, 20)] {
    for dy in [-1, 0, 1] {
      var frame = copy before
      target = shape.within(frame.bounds().shifted(dx, dy))
      frame.slide(target, dx, dy)
      for at, color in frame.pixels() {
        (x, y) = (at % frame.width, at / frame.width)
        expect color == if target.contains(x, y) { 100 * (y - dy) + x - dx } else { 100 * y + x }
      }
    }
  }
}

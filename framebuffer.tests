import random

fn numbered() -> Framebuffer {
  var frame = Framebuffer(12, 9)
  frame.shade(frame.bounds(), (x, y) => u32(100 * y + x))
  frame
}

test "filling and shading write and count just their own pixels" {
  var frame = Framebuffer(4, 3)
  frame.fill(Rect(1, 1, 3, 2), 7)
  frame.shade(Rect(0, 0, 2, 2), (x, y) => if x == y { 9 } else { none })
  expect frame.pixels == [9, 0, 0, 0, 0, 9, 7, 7, 0, 7, 7, 7]
  expect frame.traffic == Traffic { drawn: 8 }
  expect frame.pixel(3, 2) == 7 and frame.pixel(4, 0) is none and frame.pixel(0, -1) is none
}

test "a slide in any direction reads each pixel before overwriting it" (seed: u32) {
  var rng = random.new(seed), shape = Region()
  for _ in 0..8 {
    shape.add_rect(Rect(rng.below(12), rng.below(9), 1 + rng.below(4), 1 + rng.below(6)))
  }

  for dx in [-3, -1, 0, 2] {
    for dy in [-1, 0, 2] {
      var frame = numbered()
      target = shape.within(frame.bounds().intersection(frame.bounds().shifted(dx, dy)))
      frame.slide(target, dx, dy)
      for at, color in frame.pixels {
        (x, y) = (at % 12, at / 12)
        expect color == if target.contains(x, y) { 100 * (y - dy) + x - dx } else { 100 * y + x }
      }

      expect frame.traffic.copied == if dx == 0 and dy == 0 { 0 } else { target.area() }
    }
  }
}

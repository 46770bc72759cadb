fn rows(frame: Framebuffer) -> List<Text> {
  frame.pixels()
    .chunks(frame.width)
    .map(row => row.map(c => if c == 0 { "." } else { "{c}" }).join(""))
}

// Draws on a panel that hangs off the left of the screen, and whose damage has a hole in it.
fn on_damaged_panel(draw: fn(edit Canvas)) -> List<Text> {
  var frame = Framebuffer(6, 5), damage = Region.of(Rect(2, 0, 4, 3))
  damage.remove_rect(Rect(3, 1, 2, 1))
  lend(edit frame, Rect(-2, 1, 7, 3), damage, draw)
  rows(frame)
}

test "filling everything fills only the damage" {
  expect on_damaged_panel((edit canvas) => canvas.fill(rect.everywhere, 1))
    == ["......", "1111..", "1..1..", "1111..", "......"]
}

test "a shader is given the panel's own positions, and only damaged ones" {
  picture = on_damaged_panel((edit canvas) => canvas.shade(rect.everywhere, (x, y) => u32(x + y)))
  expect picture == ["......", "2345..", "3..6..", "4567..", "......"]
}

test "an owner can see what it has to draw" {
  _ = on_damaged_panel((edit canvas) => {
    expect canvas.bounds == Rect(0, 0, 7, 3) and canvas.damage.area() == 10
    expect canvas.needs(Rect(3, 1, 3, 1)) and not canvas.needs(Rect(3, 1, 2, 1))
  })
}

test "no rectangle reaches outside the damage" (area: Rect) {
  picture = on_damaged_panel((edit canvas) => canvas.fill(area, 1))
  for y, row in ["......", "1111..", "1..1..", "1111..", "......"] {
    for x, mark in row.bytes {
      expect (picture[y][x] == '1') == (mark == '1' and area.contains(x + 2, y - 1))
    }
  }
}

data Stopped {}

test "the framebuffer comes back when drawing fails" {
  var frame = Framebuffer(2, 1)
  expect lend(edit frame, Rect(0, 0, 2, 1), Region.of(Rect(0, 0, 2, 1)), (edit canvas) => {
    canvas.fill(Rect(1, 0, 1, 1), 5)
    fail Stopped {}
  }) fails Stopped {}

  expect rows(frame) == [".5"]
}

fn drawn(width: Length, height: Length, draw: fn(edit Canvas)) -> List<Text> {
  var frame = Framebuffer(width, height)
  lend(edit frame, frame.bounds(), Region.of(frame.bounds()), draw)
  rows(frame)
}

test "an outline stays inside its area, however thick it is" {
  expect drawn(5, 4, (edit canvas) => canvas.outline(Rect(0, 0, 4, 4), 1))
    == ["1111.", "1..1.", "1..1.", "1111."]
  expect drawn(4, 2, (edit canvas) => canvas.outline(Rect(1, 0, 2, 1), 1, 9)) == [".11.", "...."]
}

test "a line has both its ends" {
  expect drawn(4, 2, (edit canvas) => canvas.line((3, 1), (0, 0), 1)) == ["11..", "..11"]
  expect drawn(3, 3, (edit canvas) => canvas.line((1, 0), (1, 1), 1, 3)) == ["111", "111", "..."]
  expect drawn(3, 1, (edit canvas) => canvas.line((1, 0), (1, 0), 1)) == [".1."]
}

test "a disc is round" {
  expect drawn(5, 5, (edit canvas) => canvas.disc(2, 2, 2, 1))
    == [".111.", "11111", "11111", "11111", ".111."]
}

test "an image is cut off at the panel's edge" {
  expect drawn(3, 2, (edit canvas) => canvas.image(Rect(-1, 0, 3, 2), [1, 2, 3, 4, 5, 6]))
    == ["23.", "56."]
}

test "the largest shapes are drawn exactly, and at once" {
  (low, high) = (-(1 << 31), (1 << 31) - 1)
  expect drawn(2, 2, (edit canvas) => canvas.line((low, low), (high, high), 1)) == ["1.", ".1"]
  expect drawn(2, 2, (edit canvas) => canvas.disc(-high, 0, high, 1)) == ["1.", "1."]
  expect drawn(1, 1, (edit canvas) => canvas.outline(rect.everywhere, 1, high)) == ["."]
}

type Near = Int where -4 <= it <= 12
type Small = Int where 0 <= it <= 7

type Shape =
  | outline(Near, Near, Small, Small)
  | line(Near, Near, Near, Near)
  | disc(Near, Near, Small)

fn Shape.draw(self, edit canvas: Canvas) {
  match self {
    :outline(x, y, size, thickness) => canvas.outline(Rect(x, y, size, size), 1, thickness)
    :line(x0, y0, x1, y1) => canvas.line((x0, y0), (x1, y1), 2, 2)
    :disc(x, y, radius) => canvas.disc(x, y, radius, 3)
  }
}

test "a shape that's repainted in two pieces looks the same" (shape: Shape, x: Small, y: Small) {
  var frame = Framebuffer(9, 9)
  piece = Region.of(Rect(x, y, 2, 2))
  for damage in [piece, Region.of(frame.bounds()).without(piece)] {
    lend(edit frame, frame.bounds(), damage, (edit canvas) => shape.draw(edit canvas))
  }

  expect rows(frame) == drawn(9, 9, (edit canvas) => shape.draw(edit canvas))
}

// Each piece has to work out for itself which steps of the line reach it, halves included.
test "a long line that's repainted a row or a column at a time looks the same" {
  (start, end) =
    each(((0, 1), (80, 41)), ((40, 0), (-40, 10)), ((1, 7), (61, -23)), ((-30, -30), (7, 7)))
  (thickness, is_steep) = (each(0..5), each(false, true))
  (from, to) = if is_steep { ((start.1, start.0), (end.1, end.0)) } else { (start, end) }
  var frame = Framebuffer(9, 9)
  for at in 0..9 {
    strip = Region.of(if is_steep { Rect(at, 0, 1, 9) } else { Rect(0, at, 9, 1) })
    lend(edit frame, frame.bounds(), strip, (edit canvas) => canvas.line(from, to, 1, thickness))
  }

  expect rows(frame) == drawn(9, 9, (edit canvas) => canvas.line(from, to, 1, thickness))
}

test "text is in capitals, with a box for what the font lacks" {
  expect drawn(23, 7, (edit canvas) => canvas.text(0, 0, "f °❄", 1)) == [
    "11111........11...11111",
    "1...........1..1..1...1",
    "1...........1..1..1...1",
    "1111.........11...1...1",
    "1.................1...1",
    "1.................1...1",
    "1.................11111",
  ]

  expect text_area(0, 0, "f °❄") == Rect(0, 0, 23, 7) and text_area(3, 4, "").is_empty()
}

test "text can be scaled" {
  expect drawn(5, 4, (edit canvas) => canvas.text(-5, -9, "L1", 1, scale: 2))
    == [".....", ".....", ".....", "11111"]
  expect text_area(1, 2, "L1", scale: 2) == Rect(1, 2, 22, 14)
}

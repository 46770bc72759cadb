fn rows(frame: Framebuffer) -> List<Text> {
  frame.pixels.chunks(frame.width)
    .map(row => row.map(c => if c == 0 { "." } else { "{c}" }).join(""))
}

// Draws on a panel that hangs off the left of the screen, and whose damage has a hole in it.
fn on_damaged_panel(draw: fn(edit Canvas)) -> List<Text> {
  var frame = Framebuffer(6, 5), damage = Region.of(Rect(2, 0, 4, 3))
  damage.remove_rect(Rect(3, 1, 2, 1))
  lend(edit frame, Rect(-2, 1, 7, 3), damage, draw)
  rows(frame)
}

test "filling everything fills only the damage" {
  expect on_damaged_panel((edit canvas) => canvas.fill(rect.everywhere, 1))
    == ["......", "1111..", "1..1..", "1111..", "......"]
}

test "a shader is given the panel's own positions, and only damaged ones" {
  picture = on_damaged_panel((edit canvas) => canvas.shade(rect.everywhere, (x, y) => u32(x + y)))
  expect picture == ["......", "2345..", "3..6..", "4567..", "......"]
}

test "an owner can see what it has to draw" {
  _ = on_damaged_panel((edit canvas) => {
    expect canvas.bounds == Rect(0, 0, 7, 3) and canvas.damage.area() == 10
    expect canvas.needs(Rect(3, 1, 3, 1)) and not canvas.needs(Rect(3, 1, 2, 1))
  })
}

test "no rectangle reaches outside the damage" (area: Rect) {
  picture = on_damaged_panel((edit canvas) => canvas.fill(area, 1))
  for y, row in ["......", "1111..", "1..1..", "1111..", "......"] {
    for x, mark in row.bytes {
      expect (picture[y][x] == '1') == (mark == '1' and area.contains(x + 2, y - 1))
    }
  }
}

data Stopped {}

test "the framebuffer comes back when drawing fails" {
  var frame = Framebuffer(2, 1)
  expect lend(edit frame, Rect(0, 0, 2, 1), Region.of(Rect(0, 0, 2, 1)), (edit canvas) => {
    canvas.fill(Rect(1, 0, 1, 1), 5)
    fail Stopped {}
  }) fails Stopped {}

  expect rows(frame) == [".5"]
}

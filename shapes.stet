// Drawing operations. They write pixels only through `fill` and `shade`, which do the clipping, and
// they skip the rows and columns that have no damage, so a huge shape costs no more than a small
// one.

part of canvas

// Draws a border just inside the area's edges.
pub fn Canvas.outline(edit self, area: Rect, color: Color, thickness: Length = 1) {
  if area.is_empty() { return }
  hole = area.inset(thickness)
  if hole.is_empty() { return @fill(area, color) }
  @fill(Rect { ..area, bottom: hole.top }, color)
  @fill(Rect { ..area, top: hole.bottom }, color)
  @fill(Rect { ..hole, left: area.left, right: hole.left }, color)
  @fill(Rect { ..hole, left: hole.right, right: area.right }, color)
}

// Draws a line that includes both ends. The thickness is measured straight across or straight down.
pub fn Canvas.line(
  edit self,
  start: (Coordinate, Coordinate),
  end: (Coordinate, Coordinate),
  color: Color,
  thickness: Length = 1,
) {
  ((x0, y0), (x1, y1)) = (start, end)
  reach = @damage.bounds()
  if (x1 - x0).abs() >= (y1 - y0).abs() {
    for x in max(min(x0, x1), reach.left)..min(max(x0, x1) + 1, reach.right) {
      @fill(Rect(x, interpolate(x, x0, x1, y0, y1) - thickness / 2, 1, thickness), color)
    }
  } else {
    for y in max(min(y0, y1), reach.top)..min(max(y0, y1) + 1, reach.bottom) {
      @fill(Rect(interpolate(y, y0, y1, x0, x1) - thickness / 2, y, thickness, 1), color)
    }
  }
}

// Returns the b that goes with a on the line from (a0, b0) to (a1, b1). It's worked out afresh for
// each pixel, so a line that's repainted in pieces joins up exactly.
fn interpolate(a: Int, a0: Int, a1: Int, b0: Int, b1: Int) -> Int {
  if a0 == a1 { return b0 }
  b0 + ((a - a0).mul_div(b1 - b0, a1 - a0, :half_even) else panic("a is between a0 and a1"))
}

// Fills the pixels whose centers are less than radius + 1/2 from the center of the one at x, y.
pub fn Canvas.disc(edit self, x: Coordinate, y: Coordinate, radius: Length, color: Color) {
  reach = @damage.bounds()
  for row in max(y - radius, reach.top)..min(y + radius + 1, reach.bottom) {
    half = (radius * radius + radius - (row - y) * (row - y)).isqrt()
    @fill(Rect(x - half, row, 2 * half + 1, 1), color)
  }
}

// Draws a picture that's the size of the area, and is stored row by row.
pub fn Canvas.image(edit self, area: Rect, pixels: [Color]) {
  require pixels.size == area.area()

  @shade(area, (x, y) => pixels[(y - area.top) * area.width() + (x - area.left)])
}

// How many pixels wide and high each dot of the font is.
pub type Scale = Length where it >= 1

// Returns the area that `Canvas.text` would draw in.
pub fn text_area(x: Int, y: Int, text: Str, scale: Scale = 1) -> Rect {
  columns = if text.is_empty() {
    0
  } else {
    (text.char_count() - 1) * font.advance + font.glyph_width
  }

  Rect(x, y, columns * scale, font.glyph_height * scale)
}

// Draws one line of text with its top left corner at x, y. What's between the dots shows through.
pub fn Canvas.text(edit self, x: Int, y: Int, text: Str, color: Color, scale: Scale = 1) {
  if not @needs(text_area(x, y, text, scale)) { return }
  var left = x
  for character in text.chars {
    glyph = font.glyph(character)
    @shade(Rect(left, y, font.glyph_width * scale, font.glyph_height * scale), (at_x, at_y) => {
      if glyph.has_dot((at_x - left) / scale, (at_y - y) / scale) { color } else { none }
    })

    left += font.advance * scale
  }
}

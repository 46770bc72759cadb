// Drawing operations. Each works out the rectangle that its shape lies in, and has the framebuffer
// draw just the damaged pieces of that, so a huge shape costs no more than a small one.

part of canvas

// A radius, a thickness or a scale. It has no lower limit, since it's often worked out from the
// size of a panel, which can shrink to nothing. A shape whose extent is too small isn't drawn.
pub type Extent = Int where it < 1 << 31

// Another name for Extent, used for how many pixels wide and high each dot of the font is.
pub type Scale = Extent

// Draws a border just inside the area's edges.
pub fn Canvas.outline(edit self, area: Rect, color: Color, thickness: Extent = 1) {
  if thickness < 0 or not @reach.overlaps(area) { return }
  hole = area.inset(thickness)
  if hole.is_empty() { return @fill(area, color) }
  @fill(Rect { ..area, bottom: hole.top }, color)
  @fill(Rect { ..area, top: hole.bottom }, color)
  @fill(Rect { ..hole, left: area.left, right: hole.left }, color)
  @fill(Rect { ..hole, left: hole.right, right: area.right }, color)
}

// Draws a line that includes both ends. The thickness is measured straight across or straight down.
pub inline fn Canvas.line(
  edit self,
  start: (Coordinate, Coordinate),
  end: (Coordinate, Coordinate),
  color: Color,
  thickness: Extent = 1,
) {
  if thickness < 0 { return }
  line = Line(start, end, thickness)
  area = line.bounds()
  if @reach.overlaps(area) {
    @line_pieces(area, line.shifted(@screen_x, @screen_y), color)
  }
}

fn Canvas.line_pieces(edit self, area: Rect, line: Line, color: Color) {
  if line.is_short() {
    return @each_piece(area, (edit frame, piece) => frame.line(piece, line, color))
  }

  @each_piece(area, (edit frame, piece) => {
    clip = line.narrow(piece)
    if not clip.is_empty() { frame.line(clip, line, color) }
  })
}

// Fills the pixels whose centers are less than radius + 1/2 from the center of the one at x, y.
pub fn Canvas.disc(edit self, x: Coordinate, y: Coordinate, radius: Extent, color: Color) {
  if radius < 0 { return }
  area = Rect(x, y, 1, 1).inset(-radius)
  if not @reach.overlaps(area) { return }
  (center_x, center_y) = (x + @screen_x, y + @screen_y)
  @each_piece(area, (edit frame, piece) => frame.disc(piece, center_x, center_y, radius, color))
}

// Draws a picture that's the size of the area, and is stored row by row.
pub fn Canvas.image(edit self, area: Rect, pixels: [Color]) {
  require pixels.size == area.area()

  (dx, dy) = (@screen_x, @screen_y)
  @each_piece(area, (edit frame, piece) => frame.image(piece, area.shifted(dx, dy), pixels))
}

// Returns the area that `Canvas.text` would draw in.
pub fn text_area(x: Int, y: Int, text: Str, scale: Scale = 1) -> Rect {
  if scale < 1 { return Rect(x, y, 0, 0) }
  columns = if text.is_empty() {
    0
  } else {
    (text.char_count() - 1) * font.advance + font.glyph_width
  }

  Rect(x, y, columns * scale, font.glyph_height * scale)
}

// Draws one line of text with its top left corner at x, y. What's between the dots shows through.
pub inline fn Canvas.text(edit self, x: Int, y: Int, text: Str, color: Color, scale: Scale = 1) {
  if scale < 1 or x >= @reach.right or y >= @reach.bottom { return }

  // A text has no more characters than bytes, and those needn't be counted.
  area = Rect(x, y, text.size * font.advance * scale, font.glyph_height * scale)
  if @reach.overlaps(area) { @text_pieces(area, text, color, scale) }
}

fn Canvas.text_pieces(edit self, area: Rect, text: Str, color: Color, scale: Length) {
  (x, y) = (area.left + @screen_x, area.top + @screen_y)
  @each_piece(area, (edit frame, piece) => if scale == 1 {
    frame.small_text(piece, x, y, text, color)
  } else {
    frame.scaled_text(piece, x, y, text, color, scale)
  })
}

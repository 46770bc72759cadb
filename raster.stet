// Turns shapes into pixels. Each function draws the part of its shape that's inside `clip`, which
// has to be on the screen and inside the shape's bounds.

part of framebuffer

// A line is followed along the axis that it runs furthest in, and its thickness is across that.
pub type Line {
  is_steep: Bool,
  // Where it starts, and how far it goes from there.
  along: Int,
  across: Int,
  run: Int,
  rise: Int,
  thickness: Length,
}

pub inline fn Line.new(
  start: (Coordinate, Coordinate),
  end: (Coordinate, Coordinate),
  thickness: Length,
) -> Line {
  ((x, y), dx, dy) = (start, end.0 - start.0, end.1 - start.1)
  if dx.abs() >= dy.abs() {
    Line { is_steep: false, along: x, across: y, run: dx, rise: dy, thickness }
  } else {
    Line { is_steep: true, along: y, across: x, run: dy, rise: dx, thickness }
  }
}

pub inline fn Line.shifted(self, dx: Int, dy: Int) -> Line {
  (along, across) = if @is_steep { (dy, dx) } else { (dx, dy) }
  Line { ..self, along: @along + along, across: @across + across }
}

pub inline fn Line.bounds(self) -> Rect {
  top = @across + min(@rise, 0) - @thickness / 2
  @turned(Rect(@along + min(@run, 0), top, @run.abs() + 1, @rise.abs() + @thickness))
}

// Changes x and y into along and across, or back.
inline fn Line.turned(self, area: Rect) -> Rect {
  if not @is_steep { return area }
  Rect { left: area.top, top: area.left, right: area.bottom, bottom: area.right }
}

// Such a line is quicker to follow through a whole clip than to narrow the clip for.
pub inline fn Line.is_short(self) -> Bool { -32 < @run < 32 }

// Leaves out the steps at each end of a clip at which the line passes it by. That's all of them,
// for most of the strips in a slanted line's bounds, and finding that out takes no division.
pub fn Line.narrow(self, clip: Rect) -> Rect {
  claim clip.covers(result)

  area = @turned(clip)
  (run, rise) = @slope()
  edge = @across - @thickness / 2

  // Offsets across are multiplied by 2 * run, so that they're exact. One that's outside low..=high
  // leaves the whole thickness outside the clip, however a half is rounded.
  low = i128(2 * (area.top - edge - @thickness) + 1) * run
  high = i128(2 * (area.bottom - edge) - 1) * run
  first = i128(2 * (area.left - @along)) * rise
  last = i128(2 * (area.right - 1 - @along)) * rise
  if max(first, last) < low or min(first, last) > high { return rect.nowhere }

  (early, late) = if rise > 0 { (low - first, last - high) } else { (first - high, low - last) }
  @turned(Rect {
    ..area,
    left: area.left + steps_in(early, rise),
    right: area.right - steps_in(late, rise),
  })
}

// Returns how many whole steps it takes to make up such an offset.
inline fn steps_in(offset: i128, rise: Int) -> Int {
  claim result >= 0

  if offset > 0 { Int(offset / (2 * rise.abs())) } else { 0 }
}

// Returns the run and the rise, going the way that makes the run positive.
inline fn Line.slope(self) -> (Int, Int) {
  (max(@run.abs(), 1), if @run < 0 { -@rise } else { @rise })
}

// Each step's offset across is rounded to the nearest pixel, and a half to an even offset. That's
// exact wherever the clip begins, so a line that's repainted in pieces joins up.
pub fn Framebuffer.line(edit self, clip: Rect, line: Line, color: Color) {
  require @holds(clip)
  claim @differs_only_in(clip, old self)

  area = line.turned(clip)
  (run, rise) = line.slope()
  (step_along, step_across) = if line.is_steep { (@width, 1) } else { (1, @width) }

  // The offset is whole + part / run.
  distance = area.left - line.along
  var whole = distance.mul_div(rise, run, :floor) else panic("the clip is inside the line's bounds")
  var part = Int(i128(distance) * i128(rise) - i128(whole) * i128(run))
  edge = line.across - line.thickness / 2
  for along in area.left..area.right {
    invariant @differs_only_in(clip, old self)

    start = edge + whole + Int(2 * part + (whole & 1) > run)
    (top, bottom) = (max(start, area.top), min(start + line.thickness, area.bottom))
    if bottom - top > block_size {
      @fill(line.turned(Rect { left: along, top, right: along + 1, bottom }), color)
    } else {
      for across in top..bottom {
        @cells[block_size + along * step_along + across * step_across] = color
      }

      @traffic.drawn += max(bottom - top, 0)
    }

    carry = Int(part + rise >= run) - Int(part + rise < 0)
    (whole, part) = (whole + carry, part + rise - carry * run)
  }
}

type SmallRadius = Int where 0 <= it <= 255

// A distance from the center of a small disc, to a pixel of a block that it touches.
type Reach = Int where -300 <= it <= 300

pub inline fn Framebuffer.disc(
  edit self,
  clip: Rect,
  x: Int,
  y: Int,
  radius: Length,
  color: Color,
) {
  claim @differs_only_in(clip, old self)

  if SmallRadius.of(radius) is some(small) {
    @small_disc(clip, x, y, small, color)
  } else {
    @large_disc(clip, x, y, radius, color)
  }
}

// Tests the distance of every pixel of the clip, which takes no square root and no branch.
simd fn Framebuffer.small_disc(
  edit self,
  clip: Rect,
  x: Int,
  y: Int,
  radius: SmallRadius,
  color: Color,
) {
  require @holds(clip)
  claim @differs_only_in(clip, old self)

  (top, bottom): (Reach, Reach) = (clip.top - y, clip.bottom - y)
  stride = @width
  var drawn = 0
  for left in block_of(clip.left)..clip.right by block_size {
    dx: Reach = left - x
    mask = mask_of(left, clip.left, clip.right)

    // A pixel is in the disc if its row's squared distance is no more than its column's allowance.
    var allowances = [i32(0); 16]
    for k in 0..16 {
      allowance = i32(radius * radius + radius) - (i32(dx) + i32(k)) * (i32(dx) + i32(k))
      allowances[k] = if picks(mask, k) { allowance } else { -1 }
    }

    var at = @address(left, clip.top)
    for dy in top..bottom {
      invariant @differs_only_in(clip, old self)
      invariant at == address_of(Point { x: left, y: y + dy }, stride)

      proof rows_are_apart(stride, y + dy)
      inside = masks.bitmask_x16(k => i32(dy * dy) <= allowances[k])
      prove every k in 0..16 {
        if picks(inside, k) { picks(mask, k) }
      }

      blend(edit @cells[at..at + 16], [color; 16], inside)
      drawn += inside.count_ones()
      at += stride
    }
  }

  @traffic.drawn += drawn
}

fn Framebuffer.large_disc(edit self, clip: Rect, x: Int, y: Int, radius: Length, color: Color) {
  claim @differs_only_in(clip, old self)

  for row in clip.top..clip.bottom {
    half = (radius * radius + radius - (row - y) * (row - y)).isqrt()
    span = Rect(x - half, row, 2 * half + 1, 1)
    if span.overlaps(clip) { @fill(span.common_part(clip), color) }
  }
}

// The picture is the size of `place`, and is stored row by row.
pub fn Framebuffer.image(edit self, clip: Rect, place: Rect, picture: [Color]) {
  require @holds(clip)
  claim @differs_only_in(clip, old self)

  for y in clip.top..clip.bottom {
    (to, from) =
      (@address(clip.left, y), (y - place.top) * place.width() + (clip.left - place.left))
    @cells[to..to + clip.width()].copy_from(picture[from..from + clip.width()])
  }

  @traffic.drawn += clip.area()
}

// Gathers the dots of all the glyphs that touch a block, and then draws each of its rows at once.
pub simd fn Framebuffer.small_text(edit self, clip: Rect, x: Int, y: Int, text: Str, color: Color) {
  require @holds(clip)
  claim @differs_only_in(clip, old self)

  // A glyph can begin to the left of its block, so the dots are kept this many bits up.
  margin = font.glyph_width
  var left = x, next = 0, dots = [u32(0); 8], drawn = 0
  while left + margin <= clip.left and next < text.size {
    next += font.glyph_at(text, next).1
    left += font.advance
  }

  stride = @width
  for block in block_of(clip.left)..clip.right by block_size {
    while left < block + block_size and next < text.size {
      (glyph, size) = font.glyph_at(text, next)
      shift: Shift = left - block + margin
      for k in 0..8 { dots[k] |= u32(glyph.rows[k]) << shift }
      (left, next) = (left + font.advance, next + size)
    }

    mask = u32(mask_of(block, clip.left, clip.right))
    var rows = [u32(0); 8], at = @address(block, clip.top)
    for k in 0..8 { rows[k] = (dots[k] >> margin) & mask }
    for k in 0..8 { dots[k] >>= block_size }
    for line, row in rows[clip.top - y..clip.bottom - y] {
      invariant @differs_only_in(clip, old self)
      invariant at == address_of(Point { x: block, y: clip.top + line }, stride)

      proof rows_are_apart(stride, clip.top + line)
      proof picks_fewer(row, mask)
      blend(edit @cells[at..at + 16], [color; 16], u16(row))
      drawn += row.count_ones()
      at += stride
    }
  }

  @traffic.drawn += drawn
}

type Shift = Int where 0 <= it <= block_size + font.glyph_width

pub simd fn Framebuffer.scaled_text(
  edit self,
  clip: Rect,
  x: Int,
  y: Int,
  text: Str,
  color: Color,
  scale: Length,
) {
  require @holds(clip)
  claim @differs_only_in(clip, old self)

  var left = x, drawn = 0
  for character in text.chars {
    invariant @differs_only_in(clip, old self)

    if left >= clip.right { break }
    (start, end) = (max(left, clip.left), min(left + font.glyph_width * scale, clip.right))
    if start < end {
      glyph = font.glyph(character)
      for block in block_of(start)..end by block_size {
        var rows = [u32(0); 8]
        for column in 0..font.glyph_width {
          invariant every k in 0..8 { is_inside(rows[k], block, clip) }

          dot = left + column * scale
          mask = u32(mask_of(block, max(dot, start), min(dot + scale, end)))
          for k in 0..8 {
            invariant every j in 0..8 { is_inside(rows[j], block, clip) }

            proof picks_either(rows[k], mask)
            rows[k] |= if (glyph.rows[k] & (1 << column)) != 0 { mask } else { 0 }
          }
        }

        for row in 0..font.glyph_height {
          for line in max(y + row * scale, clip.top)..min(y + (row + 1) * scale, clip.bottom) {
            proof rows_are_apart(@width, line)
            at = @address(block, line)
            blend(edit @cells[at..at + 16], [color; 16], u16(rows[row]))
            drawn += rows[row].count_ones()
          }
        }
      }
    }

    left += font.advance * scale
  }

  @traffic.drawn += drawn
}

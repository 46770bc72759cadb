// What an owner draws on. Positions are from its panel's top left corner, and whatever falls
// outside the area that's being repainted is dropped.

part shapes

import ./font
import ./framebuffer { Color, Coordinate, Framebuffer, Length, Line }
import ./rect { Point, Rect }
import ./region { Region }

// A canvas is unique and borrows its damage, so an owner can't keep a copy of one, or trade it for
// another screen's, to draw where it shouldn't.
pub unique type Canvas {
  // The whole panel, with its corner at the origin.
  pub readonly bounds: Rect,
  // The strips that have to be redrawn. No other pixel can be.
  pub readonly damage: read Region,
  // The damage's bounds. Most of what an owner draws misses them, and is dropped after one test.
  reach: Rect,
  // Where the panel's corner is on the screen.
  screen_x: Int,
  screen_y: Int,
  frame: Framebuffer,
  // The framebuffer as it was lent.
  before: ProofOnly<Framebuffer>,
}
  // Whatever an owner calls, and however often, no pixel outside the damage changes.
  claim differs_only_in(@damage, @screen_x, @screen_y, @frame, @before)
  claim every p: Point {
    if @damage.has(p) { @reach.has(p) }
  }
  claim every method { @is_lent_as(old self) }

// The damage is measured from x, y.
internal spec fn differs_only_in(
  damage: Region,
  x: Int,
  y: Int,
  frame: Framebuffer,
  before: Framebuffer,
) -> Bool {
  frame.width == before.width and frame.height == before.height and every p: Point {
    damage.has(p.shifted(-x, -y)) or frame.color(p) == before.color(p)
  }
}

internal spec fn Canvas.is_lent_as(self, other: Canvas) -> Bool {
  @bounds == other.bounds
    and @damage == other.damage
    and @screen_x == other.screen_x
    and @screen_y == other.screen_y
    and identical(@before, other.before)
}

// Whether this is the canvas of a panel that's at `place` on the screen.
internal spec fn Canvas.lies_at(self, place: Rect) -> Bool {
  @screen_x == place.left
    and @screen_y == place.top
    and @bounds.left == 0
    and @bounds.top == 0
    and @bounds.right == place.right - place.left
    and @bounds.bottom == place.bottom - place.top
}

// Lets `draw` paint the damage of the panel that's at `place` on the screen. The damage is in the
// panel's own positions.
internal fn lend<E>(
  edit frame: Framebuffer,
  place: Rect,
  damage: Region,
  draw: fn(edit Canvas) fails E,
) fails E {
  claim differs_only_in(damage, place.left, place.top, frame, old frame)

  var canvas = Canvas {
    before: proof_only(frame),
    bounds: Rect(0, 0, place.width(), place.height()),
    damage,
    reach: damage.bounds(),
    screen_x: place.left,
    screen_y: place.top,
    frame: replace(edit frame, Framebuffer(0, 0)),
  }

  draw(edit canvas) catch problem {
    frame = take canvas.frame
    fail problem
  }

  frame = take canvas.frame
}

// Whether drawing in this area would have any effect. An owner can use it to skip costly work.
pub fn Canvas.needs(self, area: Rect) -> Bool {
  claim result == any p: Point { @damage.has(p) and area.has(p) }

  @reach.overlaps(area) and @damage.overlaps(area)
}

// Calls `paint` with each damaged piece of an area, in the screen's positions. All drawing goes
// through here, and stays inside the piece that it's given.
inline fn Canvas.each_piece(edit self, area: Rect, paint: fn(edit Framebuffer, Rect)) {
  (dx, dy) = (@screen_x, @screen_y)
  for strip in @damage.bands_near(area) {
    if strip.overlaps(area) { paint(edit @frame, strip.common_part(area).shifted(dx, dy)) }
  }
}

pub inline fn Canvas.fill(edit self, area: Rect, color: Color) {
  if @reach.overlaps(area) { @fill_pieces(area, color) }
}

simd fn Canvas.fill_pieces(edit self, area: Rect, color: Color) {
  @each_piece(area, (edit frame, piece) => frame.fill_inline(piece, color))
}

// Asks `color_at` for each damaged pixel of the area, and leaves it as it is if the answer is none.
pub fn Canvas.shade(edit self, area: Rect, color_at: fn(Int, Int) -> Color?) {
  (dx, dy) = (@screen_x, @screen_y)
  @each_piece(area, (edit frame, piece) => frame.shade(piece, (x, y) => color_at(x - dx, y - dy)))
}

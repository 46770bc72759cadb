// The one picture that all panels share.

import ./rect { Rect }
import ./region { Region }

// A color is 0xRRGGBB by custom, but the package only ever stores and copies it.
pub type Color = u32

// Positions and sizes have 32 bits, so that their sums and products fit in an Int.
pub type Coordinate = Int where -(1 << 31) <= it < 1 << 31
pub type Length = Int where 0 <= it < 1 << 31

// Counts the pixels that have been written. One that's written twice counts twice.
pub data Traffic { drawn: Int = 0, copied: Int = 0 }

pub type Framebuffer {
  pub readonly width: Length,
  pub readonly height: Length,
  pub readonly pixels: List<Color>,
  pub readonly traffic: Traffic = Traffic {},
} where pixels.size == width * height

pub fn Framebuffer.new(width: Length, height: Length) -> Framebuffer {
  Framebuffer { width, height, pixels: List.filled(width * height, u32(0)) }
}

pub fn Framebuffer.bounds(self) -> Rect { Rect(0, 0, @width, @height) }

pub fn Framebuffer.pixel(self, x: Int, y: Int) -> Color? {
  if @bounds().contains(x, y) { @pixels[y * @width + x] } else { none }
}

fn Framebuffer.holds(self, area: Rect) -> Bool {
  0 <= area.left <= area.right <= @width and 0 <= area.top <= area.bottom <= @height
}

pub fn Framebuffer.fill(edit self, area: Rect, color: Color) {
  require @holds(area)

  for y in area.top..area.bottom {
    @pixels[y * @width + area.left..y * @width + area.right].fill(color)
  }

  @traffic.drawn += area.area()
}

// Sets each pixel of the area that `color_at` gives a color for.
pub fn Framebuffer.shade(edit self, area: Rect, color_at: fn(Int, Int) -> Color?) {
  require @holds(area)

  var drawn = 0
  for y in area.top..area.bottom {
    edit row = @pixels[y * @width..y * @width + area.right]
    for x in area.left..area.right {
      row[x] = color_at(x, y) else continue
      drawn += 1
    }
  }

  @traffic.drawn += drawn
}

// Gives each pixel of `target` the color that was dx to its left and dy above it. Both places have
// to be on the screen, and they may overlap.
//
// A region's rows are visited in the order of their addresses, against the direction of the move,
// as memmove does with bytes. So no pixel is overwritten before it has been read.
pub fn Framebuffer.slide(edit self, target: Region, dx: Int, dy: Int) {
  if target.is_empty() or (dx == 0 and dy == 0) { return }
  offset = dy * @width + dx
  bands = target.rects.chunks_by(rect => rect.top)
  if offset < 0 {
    for band in bands {
      for y in band[0].top..band[0].bottom {
        for rect in band { @slide_run(y * @width + rect.left, rect.width(), offset) }
      }
    }
  } else {
    for band in reverse bands {
      for y in reverse band[0].top..band[0].bottom {
        for rect in reverse band { @slide_run(y * @width + rect.left, rect.width(), offset) }
      }
    }
  }

  @traffic.copied += target.area()
}

fn Framebuffer.slide_run(edit self, to: Int, count: Int, offset: Int) {
  @pixels.copy_items(to - offset, to, count)
}

// Lemmas that tie a pixel's position to its address, and to its bit of a mask.

part of framebuffer

proof fn rows_are_apart(width: Int, y: Int) {
  claim every p: Point {
    if 0 <= p.x < width {
      (p.y >= y or address_of(p, width) < block_size + y * width)
        and (p.y != y or address_of(p, width) == block_size + y * width + p.x)
        and (p.y <= y or address_of(p, width) >= block_size + y * width + width)
    }
  }
}

// Whether a mask for the block at x only picks the clip's columns.
spec fn is_inside(mask: u32, x: Int, clip: Rect) -> Bool {
  mask <= 0xffff and every k in 0..16 {
    if picks(u16(mask), k) { clip.left <= x + k < clip.right }
  }
}

proof fn picks_fewer(part: u32, mask: u32) {
  require mask <= 0xffff, (part & ~mask) == 0
  claim part <= 0xffff and every k in 0..16 {
    if picks(u16(part), k) { picks(u16(mask), k) }
  }
}

proof fn picks_either(a: u32, b: u32) {
  require a <= 0xffff, b <= 0xffff
  claim (a | b) <= 0xffff and every k in 0..16 {
    picks(u16(a | b), k) == (picks(u16(a), k) or picks(u16(b), k))
  }
}

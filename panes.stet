// A window system in which overlapping panels share one framebuffer.

pub module

import ./rect

pub type Rect = rect.Rect

// A window system in which overlapping panels share one framebuffer.

pub module

import ./rect
import ./region

pub type Rect = rect.Rect
pub type Region = region.Region

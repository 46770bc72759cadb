// A window system in which overlapping panels share one framebuffer.

pub module

import ./canvas
import ./framebuffer
import ./rect
import ./region

pub type Rect = rect.Rect
pub type Region = region.Region
pub type Color = framebuffer.Color
pub type Coordinate = framebuffer.Coordinate
pub type Length = framebuffer.Length
pub type Traffic = framebuffer.Traffic
pub type Canvas = canvas.Canvas

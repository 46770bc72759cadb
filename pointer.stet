// What the pointer does, and what a panel is told of it.

import ./framebuffer { Coordinate }
import ./stack { Panel }

pub type Button = primary | middle | secondary

// A wheel turns by some steps, which are positive toward the user.
pub type Action = move | press(Button) | release(Button) | wheel(Int)

// The position is measured from the screen's corner, and may be off the screen.
pub data PointerEvent { x: Coordinate, y: Coordinate, action: Action }

// The position is measured from the panel's corner. Under a grab, it may be outside the panel.
pub data Delivery { panel: Panel, x: Int, y: Int, action: Action }

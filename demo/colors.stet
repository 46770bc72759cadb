// The console's palette, which is dark so that it's easy on the eyes through a polar night.

pub const deck = 0x0b1620
pub const grid = 0x132636
pub const steel = 0x34506a
pub const edge = 0x7fa3bf
pub const face = 0x16222e
pub const well = 0x080e14
pub const ink = 0xe4eef5
pub const dim = 0x8199ab
pub const ice = 0x4fc3e8
pub const deep_ice = 0x1b4d63
pub const green = 0x46d27a
pub const amber = 0xffb640
pub const red = 0xf2503f

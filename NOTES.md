# Notes

## Open questions
- Should a repaint go on past an owner that fails? Here it stops, so a gauge that fails every time keeps panels that were damaged after it, such as a new alarm, from ever being drawn. It could draw the rest and then fail, but a caller could then no longer cut a repaint short.
- Should a screen refuse another screen's `Panel`? Here it may take it for one of its own, and close or move the wrong panel. To tell them apart, `Screen.new` would need a number from its caller, or a grant of random numbers.
- Should `resize` and `move` refuse a number that's out of range, as `set_frame` and `open` do? Here their parameters have ranged types, so dragging a grip to a negative width panics unless the program checks first. They could take any Int, and fail with `:bad_frame`.
- May a panel take a grab that another holds? The spec says that a grab lasts "until it is released or its panel goes away", so the second grab is refused.
- Does a grab end when its panel is wholly covered, or moved off the screen? Here only closing counts as going away, so it doesn't.
- Does keeping each panel's visible area mean updating it after every change? Here each panel keeps one in bands, but it's only brought up to date when it's used, which is much faster. No call can see one that's out of date.

## Rules that must always hold
1. Once repainting finishes, the screen looks just as if every panel had been redrawn from back to front.
2. Visible areas never overlap. Each pixel belongs to the topmost panel over it.
3. No panel can draw outside its own visible area.
4. A pointer event goes to the topmost panel under the pointer, unless a panel holds the grab.
5. A grab starts only when it's asked for, and receives every pointer event until it is released or its panel is closed.
6. An owner is asked to redraw only what was uncovered or changed. Pixels that merely moved are copied.
7. Closing a panel closes just it and what's nested in it, and a closed panel stays closed.

## Other rules
- A call that's refused changes nothing.
- The desktop can be drawn on, scrolled and grabbed, but not moved, resized, stacked or closed.
- A panel keeps its parent for life, and is stacked only among that parent's children.
- A panel's position and size each fit in a signed 32-bit number. It may be empty, or lie off the screen.
- A press doesn't grab the pointer or raise a panel by itself. That's up to the program.
- Without a grab, an event that's off the screen goes to nobody.
- Scrolling a panel doesn't move its children.
- A `Panel` means something only to the screen that opened it.

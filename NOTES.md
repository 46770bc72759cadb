# Notes

## Rules that must always hold
1. After any repaint, even one that fails, the screen looks just as if every panel had been redrawn from back to front, everywhere but in the damage of the panels whose owners failed in it.
2. Visible areas never overlap. Each pixel belongs to the topmost panel over it.
3. No panel can draw outside its own visible area.
4. A pointer event goes to the topmost panel under the pointer, unless a panel holds the grab.
5. A grab starts only when it's asked for, and receives every pointer event until it is released or its panel is closed.
6. An owner is asked to redraw only what was uncovered or changed. Pixels that merely moved are copied.
7. Closing a panel closes just it and what's nested in it, and a closed panel stays closed.
8. Failed drawing is never forgotten. For as long as those pixels are in sight, each repaint asks for them, until their owner succeeds.
9. No position or size that's given to `move` or `resize` crashes the program, and a call that's refused changes nothing.

## Other rules
- The desktop can be drawn on, scrolled and grabbed, but not moved, resized, stacked or closed.
- A panel keeps its parent for life, and is stacked only among that parent's children.
- A panel's position and size each fit in a signed 32-bit number. It may be empty, or lie off the screen.
- Owners are called in the order that their panels were first damaged since the last repaint that succeeded. If one of those panels is closed, the last takes its turn.
- A press doesn't grab the pointer or raise a panel by itself. That's up to the program.
- Without a grab, an event that's off the screen goes to nobody.
- Scrolling a panel doesn't move its children.
- A `Panel` means something only to the screen that opened it. A console has one screen, so a screen needn't recognize another's.
- A grab is refused while another panel holds one.
- A grab doesn't end when its panel is covered or moved off the screen.
- A visible area may be brought up to date late, so long as no call sees a stale one.

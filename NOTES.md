# Notes

## Rules that must always hold
1. After any repaint, even one that fails, the screen looks just as if every panel had been redrawn from back to front, everywhere but in the damage of the panels whose owners failed in it. Rule 3 says which panels are left out.
2. Visible areas never overlap, and no panel can draw outside its own. Each pixel belongs to the topmost panel over it.
3. A hidden panel, with all that's nested in it, owns no pixel, is left out of a redraw, and gets no pointer event except by a grab.
4. A pointer event goes to the panel that the pixel under the pointer belongs to, unless a panel holds the grab. A grab starts only when it's asked for, and receives every pointer event until it is released or its panel is closed.
5. An owner is asked to redraw only what was uncovered or changed. Pixels that merely moved are copied.
6. Failed drawing is never forgotten. For as long as those pixels are in sight, each repaint asks for them, until their owner succeeds.
7. A panel that has had no damage since the last repaint that succeeded has no turn, and changes nobody else's.
8. Closing a panel closes just it and what's nested in it, and a closed panel stays closed.
9. Whatever calls are made, a panel is never behind a sibling of a lower level, or anything nested in that sibling. That's so that an alarm is never buried.
10. A swap changes no other child's place among its parent's children, and swapping the same two panels twice in a row leaves the stack as it was.
11. A call that's refused changes nothing.
12. No position or size that's given to `move` or `resize` crashes the program. Nor does a radius, a thickness or a scale that's too small, and its shape draws nothing.

## Other rules
- **The desktop** can be drawn on, scrolled and grabbed, and asked for its level, its children and whether it's hidden. It can't be moved, resized, stacked, hidden, shown or closed. Its level is 0, and can't be set, even to 0. Each of those is refused with the words "the desktop can't be moved, resized, stacked, hidden, shown, closed or given a level".
- **Nesting.** A panel keeps its parent for life, and is stacked only among that parent's children. It doesn't take on its parent's level, and doesn't move when its parent is scrolled.
- **Frames.** A panel may be empty, or lie off the screen.
- **Refusals to stack.** `place_above` and `swap` check the first panel for being closed or the desktop, then the second, then that they're two siblings, and last that they have the same level.
- **A swap** copies nothing, and damages just what comes into sight, which may belong to a panel between the two.
- **Hiding.** A panel is shown when it's opened. While it's hidden, it's still among its parent's `children`. Calls on it, or on what's nested in it, draw and copy nothing, and their owners aren't called, even for drawing that had failed. Showing it has them draw all that comes into sight, even if there was no repaint in between.
- **Turns.** Owners are called in the order that their panels were first damaged since the last repaint that succeeded. A panel is damaged when a call leaves it with a pixel that's in sight and needs drawing, so opening one out of sight, or a resize that leaves it nothing to draw, gives it no turn. If a panel that has a turn is closed, the last takes its turn.
- **Grabs.** A press doesn't grab the pointer or raise a panel by itself. Being covered, hidden or off the screen doesn't end a panel's grab, or prevent one.

# Notes

## Rules that must always hold
1. After any repaint, even one that fails, the screen looks just as if every panel that isn't hidden, or nested in a hidden one, had been redrawn from back to front, everywhere but in the damage of the panels whose owners failed in it.
2. Visible areas never overlap. Each pixel belongs to the topmost panel over it, leaving out those that are hidden or nested in a hidden one.
3. No panel can draw outside its own visible area.
4. A pointer event goes to the panel that the pixel under the pointer belongs to, unless a panel holds the grab.
5. A grab starts only when it's asked for, and receives every pointer event until it is released or its panel is closed.
6. An owner is asked to redraw only what was uncovered or changed. Pixels that merely moved are copied.
7. Closing a panel closes just it and what's nested in it, and a closed panel stays closed.
8. Failed drawing is never forgotten. For as long as those pixels are in sight, each repaint asks for them, until their owner succeeds.
9. No position or size that's given to `move` or `resize` crashes the program, and a call that's refused changes nothing.
10. Whatever calls are made, a panel is never behind a sibling of a lower level, or anything nested in that sibling.
11. A hidden panel, with all that's nested in it, owns no pixel, and gets no pointer event except by a grab.
12. A swap changes no other child's place among its parent's children.
13. Swapping the same two panels twice in a row leaves the stack as it was.
14. No radius, thickness or scale is so small that it crashes the program. A shape with one that's too small draws nothing.
15. A panel that has had no damage since the last repaint that succeeded has no turn, and changes nobody else's.

## Other rules
- The desktop can be drawn on, scrolled and grabbed, but not moved, resized, stacked, hidden, shown or closed. Its level is 0, and can't be set, even to 0. Each of those is refused with the words "the desktop can't be moved, resized, stacked, hidden, shown, closed or given a level".
- A panel keeps its parent for life, and is stacked only among that parent's children.
- A level is any Int. It's 0 unless one is given, whatever the parent's is, and it counts only among one parent's children.
- Opening or raising a panel puts it at the front of its level, and lowering it at the back. A new level puts it at the front of that one, and the level that it already has changes nothing.
- Placing a panel above a sibling of another level, or swapping the two, is refused with `:other_level`, if there's no other reason to refuse it. That's so that an alarm is never buried.
- A swap is refused for the same reasons as placing one panel above another. The first panel is checked for being closed or the desktop, then the second, and then that they're two siblings.
- A swap trades only two siblings' places in the stack, each with all that's nested in it, even if it's hidden. It copies nothing, and damages just what comes into sight, which may belong to a panel between the two.
- A panel is shown when it's opened, and remembers whether it was hidden itself, whatever is done to its parent. Hiding or showing it twice changes nothing.
- A hidden panel keeps its content, frame, level and place in the stack. Every call works on it and on what's nested in it, but draws and copies nothing, and their owners aren't called, even for drawing that had failed.
- Showing a panel doesn't raise it. Owners are asked for all that comes into sight, even if there was no repaint while it was hidden.
- Any open panel, even the desktop, can be asked for its level, whether it's hidden itself, and its children from back to front, hidden ones included.
- A panel's position and size each fit in a signed 32-bit number. It may be empty, or lie off the screen.
- Owners are called in the order that their panels were first damaged since the last repaint that succeeded. A panel is damaged when a call leaves it with a pixel that's in sight and needs drawing, so opening one out of sight, or a resize that leaves it nothing to draw, gives it no turn. If one of those panels is closed, the last takes its turn.
- A press doesn't grab the pointer or raise a panel by itself. That's up to the program.
- Without a grab, an event that's off the screen goes to nobody.
- Scrolling a panel doesn't move its children.
- A `Panel` means something only to the screen that opened it. A console has one screen, so a screen needn't recognize another's.
- A grab is refused while another panel holds one.
- Being covered, hidden or off the screen doesn't end a panel's grab, or prevent one.
- A visible area may be brought up to date late, so long as no call sees a stale one.
- In the demo, the alarm windows and alarm boards are one level above the other windows.

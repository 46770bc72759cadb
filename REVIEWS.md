# Reviews

## 2027-01-07, at 8ebf606

Two bugs: one of speed, and one in the order that owners are called. No wrong pixel or misrouted event was found.

### What was tried
All but the demo was tried from a separate project that imports the package, on the built code.
- 6,000 random runs of 300 calls or more, against a new model that tracks every pixel. They mixed nesting, levels at both ends of Int, hiding, swaps, scrolls, resizes, grabs, owners that fail, empty screens and crowds of 900 panels. Pixels, damage, visible areas, children, routing and the count of copied pixels all matched.
- The README's example, the demo (50,000 steps, no steps and bad arguments), the `watch` benchmark, text that the font lacks, and ways for an owner to get around its clipping. All did as README.md says.
- The same work with one argument changed, to compare times, and each gap that README.md or NOTES.md names.

### Bugs

**1. Invalidating a few pixels of a panel that's behind many others can take minutes over a run.**
- Input: on a screen of 1920 by 1080, open these on the desktop, in order: a backdrop that fills it, 40,000 lamps of 4 by 3 at random positions, and two markers of 8 by 8, at (0, 0) and (1900, 1060). Repaint. Then, 10,000 times, move each marker one pixel to the right or back, invalidate the backdrop's 20 by 7 at (900, 1060), and repaint.
- Right: a second or so. Each step draws about 230 pixels, and README.md gives figures for crowds of this size. If the backdrop is first given one child of 0 by 0, the same run takes 0.33 s, with the same picture and count of pixels drawn.
- Seen: 305 s, nearly all of it in `invalidate`, at 30 ms a call. With 2,000 lamps a call takes 1.4 ms, and with 100 it takes 0.05 ms. With 40,000 lamps, it takes 0.3 ms if only one marker moves, and 0.01 ms if the lamps are nested in the backdrop.

**2. A panel that's opened out of sight is called ahead of panels that were damaged before it.** This one is minor.
- Input: on a screen of 60 by 20, open G of 10 by 10 at (0, 0), and repaint. Open A of 10 by 10 at (100, 0), which is off the screen. Invalidate G, move A to (40, 0), and repaint.
- Right: G's owner is called, and then A's. NOTES.md says that owners are called in the order that their panels were first damaged, and A has no damage until it's moved. If both owners fail, the repaint fails with G's failure.
- Seen: A and then G. If both fail, the caller gets A's failure, and G's is dropped. The same happens if A is opened under a sibling of a higher level, or in a hidden parent that's then shown. One more repaint just after A is opened calls nobody, but changes the order to G and then A.

### For the owner to decide
README.md or NOTES.md names each of these. Each was seen, and could hurt a user.
- **Another screen's panel.** Open one panel on each of two screens, and give the first's to the second's `close`. It closes the second's own panel, with no refusal.
- **One bad number stops the console.** `scroll` by 2^31, a `PointerEvent` at x = 2^31, `:keep_corner(-1)`, a `disc` of radius -1 and an `image` of the wrong size each panic. The last two happen in an owner's drawing, so one gauge can end the program, where a gauge that fails can't. A radius that's worked out from a panel's size gets there when the panel is made small.
- **One broken gauge hides another.** With a pump and then an alarm failing in every repaint, each repaint reports only the pump. The alarm's half-drawn picture stays on the screen, and the caller isn't told.
- **A hidden panel keeps the grab.** If it's hidden during a drag, it gets the events over an alarm that's in plain sight, until the program releases the grab.
- **A gauge can't be swapped with an alarm that covers it,** since their levels differ. This is the open question in NOTES.md.
- **Two slow cases.** Invalidating 40,000 scattered dots before a repaint takes 0.3 s, and 160,000 take 6 s. Opening and repainting 960 thin columns that cross 540 thin rows takes 5 s.

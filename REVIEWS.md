# Reviews

## 2027-01-07, at 8ebf606

Two bugs: one of speed, and one in the order that owners are called. No wrong pixel or misrouted event was found.

### What was tried
All but the demo was tried from a separate project that imports the package, on the built code.
- 6,000 random runs of 300 calls or more, against a new model that tracks every pixel. They mixed nesting, levels at both ends of Int, hiding, swaps, scrolls, resizes, grabs, owners that fail, empty screens and crowds of 900 panels. Pixels, damage, visible areas, children, routing and the count of copied pixels all matched.
- The README's example, the demo (50,000 steps, no steps and bad arguments), the `watch` benchmark, text that the font lacks, and ways for an owner to get around its clipping. All did as README.md says.
- The same work with one argument changed, to compare times, and each gap that README.md or NOTES.md names.

### Bugs

**1. Invalidating a few pixels of a panel that's behind many others can take minutes over a run.**
- Input: on a screen of 1920 by 1080, open these on the desktop, in order: a backdrop that fills it, 40,000 lamps of 4 by 3 at random positions, and two markers of 8 by 8, at (0, 0) and (1900, 1060). Repaint. Then, 10,000 times, move each marker one pixel to the right or back, invalidate the backdrop's 20 by 7 at (900, 1060), and repaint.
- Right: a second or so. Each step draws about 230 pixels, and README.md gives figures for crowds of this size. If the backdrop is first given one child of 0 by 0, the same run takes 0.33 s, with the same picture and count of pixels drawn.
- Seen: 305 s, nearly all of it in `invalidate`, at 30 ms a call. With 2,000 lamps a call takes 1.4 ms, and with 100 it takes 0.05 ms. With 40,000 lamps, it takes 0.3 ms if only one marker moves, and 0.01 ms if the lamps are nested in the backdrop.

**2. A panel that's opened out of sight is called ahead of panels that were damaged before it.** This one is minor.
- Input: on a screen of 60 by 20, open G of 10 by 10 at (0, 0), and repaint. Open A of 10 by 10 at (100, 0), which is off the screen. Invalidate G, move A to (40, 0), and repaint.
- Right: G's owner is called, and then A's. NOTES.md says that owners are called in the order that their panels were first damaged, and A has no damage until it's moved. If both owners fail, the repaint fails with G's failure.
- Seen: A and then G. If both fail, the caller gets A's failure, and G's is dropped. The same happens if A is opened under a sibling of a higher level, or in a hidden parent that's then shown. One more repaint just after A is opened calls nobody, but changes the order to G and then A.

### For the owner to decide
README.md or NOTES.md names each of these. Each was seen, and could hurt a user.
- **Another screen's panel.** Open one panel on each of two screens, and give the first's to the second's `close`. It closes the second's own panel, with no refusal.
- **One bad number stops the console.** `scroll` by 2^31, a `PointerEvent` at x = 2^31, `:keep_corner(-1)`, a `disc` of radius -1 and an `image` of the wrong size each panic. The last two happen in an owner's drawing, so one gauge can end the program, where a gauge that fails can't. A radius that's worked out from a panel's size gets there when the panel is made small.
- **One broken gauge hides another.** With a pump and then an alarm failing in every repaint, each repaint reports only the pump. The alarm's half-drawn picture stays on the screen, and the caller isn't told.
- **A hidden panel keeps the grab.** If it's hidden during a drag, it gets the events over an alarm that's in plain sight, until the program releases the grab.
- **A gauge can't be swapped with an alarm that covers it,** since their levels differ. This is the open question in NOTES.md.
- **Two slow cases.** Invalidating 40,000 scattered dots before a repaint takes 0.3 s, and 160,000 take 6 s. Opening and repainting 960 thin columns that cross 540 thin rows takes 5 s.

## 2027-01-07, second review, at 094fb17

Three bugs of speed, of which the first shows at the spec's hundred panels, and one minor wrong answer. No wrong pixel, misrouted event or unlisted panic was found. The code hasn't changed since the review above, so its two bugs are still open.

### What was tried
This one looked at drawing, at what a panel can hold, and at the demo's own code. It used built programs outside the repository.
- 60,000 pictures of four random drawing calls, on screens of any width up to 70, with the damage cut up by other panels. Every pixel, and the count of drawn pixels, matched a new model. They included text of one to four bytes a character, and numbers at the ends of their ranges.
- Regions, `invalidate`, `scroll`, `panel_at` and the canvas, with edges at both ends of Int. Screens of 0 by 2^31 - 1 and of 5,000,000 by 1, both ways round.
- Contents that are optional, empty, have a cleanup or are another `Screen`. A copied screen, owners that wait and run out of time, and `stet release` of a project that imports the package.
- The demo's console, under 240,000 unscripted pointer events, with readings and alarms during drags and resizes. All 95,935 repaints matched a full redraw. Also its saved picture, paths that it can't save to, and the benchmark's other five loads.
- The cost of each shape behind other panels, of calls on covered panels, and of many calls between repaints.

### Bugs
Each screen is 1920 by 1080. The times of whole runs were taken three at once, and those of one step alone.

**1. Slanted lines take about 30 times as long to draw behind a hundred windows.**
- Input: open 100 panels of 130 by 100 at random positions, and repaint. The desktop's owner draws 100 lines, as a chart of bearings might, from (0, y) to (1919, 1079 - y), with y = k * 1080 / 100 for k in 0..100. Then, 4,000 times, invalidate the desktop and repaint.
- Right: seconds. With no panels open, the run takes 11 s, or 1.5 ms a repaint, and draws twice as many pixels. Text, discs and upright lines take at most 1.4 times as long behind the same panels. The spec asks for seconds at this size, and README.md names no such cost.
- Seen: 273 s, or 52 ms a repaint. It's 98 ms if the panels are 60 by 40, and 470 ms with 1,000 lines.

**2. Scrolling part of a board that's out of sight can take minutes over a run, though nothing is drawn or copied.**
- Input: open a board that fills the screen, nest 40,000 lamps of 4 by 3 in it at random positions, open a cover that fills the screen, and repaint. Then, 10,000 times, scroll the board's `Rect(0, 1, 1920, 1080)` by (-1, 0), and repaint.
- Right: well under a second. With `Rect(0, 0, 1920, 1080)`, which is one row more, the whole run takes 0.04 s and gives the same picture.
- Seen: 295 s, or 22 ms a step. Unlike bug 1 of the review above, the lamps are nested, and no panel ever moves. A step takes 0.6 ms with 2,000 lamps, and 0.014 ms with 100. With no cover, it takes 34 ms, against 10 ms for the whole board.

**3. Moving a strip behind a bar chart takes about 35 times as long if the bars' heights differ.**
- Input: open a strip of 1920 by 4 at (0, 1070). In front of it, open 960 bars that are 1 wide, at x = 0, 2, 4 and so on, each from a random y in 0..1000 to the bottom of the screen. Repaint. Then, 10,000 times, move the strip one pixel down or back, and repaint.
- Right: seconds. If every bar starts at y = 500, the run takes 5 s, or 0.3 ms a step, and draws and copies just as many pixels. README.md says that the cost depends on the number of panels and the rectangles that they cut the strip into, and both are the same. It warns of thin panels that cross, and no bar crosses another.
- Seen: 170 s, or 12 ms a step. With 100 bars, a step takes 0.09 ms.

**4. `Region.bands_in` returns a band for an empty range of rows.** This one is minor.
- Input: `Region.of(Rect(0, 0, 10, 10)).bands_in(5, 5)`, or `bands_in(7, 3)`.
- Right: no rectangles. Its comment promises "the bands that have a row in top..bottom", and those ranges have no row.
- Seen: the 10 by 10 rectangle, both times.

### For the owner to decide
README.md says that these calls take longer the more panels there are, but not by this much.
- **Moving a window that's wholly covered.** Open a window of 1600 by 900, then 40,000 scattered lamps on the desktop, and then a cover that fills the screen. Each move of the window takes 31 ms and changes no pixel, and 5,000 took 171 s. With a second cover just behind the lamps, those 5,000 take 1 ms in all.
- **Opening a crowd before the first repaint.** 40,000 scattered lamps take 1.2 s, and 160,000 take 15 s. If the empty screen is repainted first, they take 0.15 s and 3 s.

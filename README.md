# panes

This Stet package is a window system for the engine-room console of a simulated icebreaker. It lets a program show gauges, pump controls and alarms in overlapping panels, which all share one framebuffer. Your program opens, moves, resizes, stacks and closes the panels, and the package works out which pixels have to be drawn again and which panel gets each pointer event.

No panel has a picture stored behind it. The package copies the pixels that merely moved, and asks your code to draw only those that were uncovered or have changed. It doesn't open a display or read a mouse, so your program shows the pixels and passes in the events.

## Getting started

1. Make a `Screen`. It begins with one panel, the *desktop*, which fills it.
2. Open panels on the desktop, or inside one another. Each holds a *content*, which is any value that you need in order to draw it.
3. Call `repaint` with a function that draws a content on a `Canvas`. That function is the panel's *owner*. It's called for each panel that has *damage*, which is the pixels that are in sight and have yet to be drawn.
4. When a content changes, say where with `invalidate`, and repaint again. Read the picture with `pixels`.

In your project's folder, run `stet add PATH/TO/THIS/FOLDER ship/panes`. Save this program as src/main.stet, and run it with `stet run src/main.stet`.

```stet
import ship/panes { Canvas, PointerEvent, Rect, Screen }

// Each panel holds a value of your choosing, which here is a label.
fn draw(label: Text, edit canvas: Canvas) {
  canvas.outline(canvas.bounds, 0xffffff)
  canvas.text(4, 4, label, 0xffffff)
}

fn main() {
  var screen = Screen<Text>.new(320, 200, "engine room")
  pump = screen.open(screen.desktop, Rect(20, 20, 120, 80), "pump off", background: 0x204060)
  alarm = screen.open(screen.desktop, Rect(100, 60, 120, 80), "ice ahead", background: 0x802010)
  screen.repaint(draw)

  // The alarm's pixels are copied, and only the strips that it uncovers are drawn.
  screen.move(alarm, 104, 62)
  screen.repaint(draw)

  click = PointerEvent { x: 30, y: 30, action: :press(:primary) }
  if screen.route(click) is some(delivery) and delivery.panel == pump {
    screen.raise(pump)
    screen.content(pump) = "pump on"
    screen.invalidate(pump, panes.text_area(4, 4, "pump off"))
    screen.repaint(draw)
  }

  Console.print("{screen.content(pump)}, {screen.traffic().copied} pixels copied")
}
```

It prints `pump on, 9600 pixels copied`.

## The calls

All but the last two rows belong to `Screen`.

| To | Call |
|-|-|
| Open and close panels | `open`, `close`, `is_open` |
| Place them | `move`, `resize`, `set_frame`, `frame`, `visible` |
| Stack them | `raise`, `lower`, `place_above`, `swap`, `set_level`, `level`, `children` |
| Put them out of sight | `hide`, `show`, `is_hidden` |
| Change what one shows | `content`, and then `invalidate` or `scroll` |
| Bring the screen up to date, and read it | `repaint`, `pixels`, `pixel`, `traffic` |
| Route the pointer | `route`, `panel_at`, `grab`, `release_grab`, `grabber` |
| Draw on a `Canvas` | `fill`, `outline`, `line`, `disc`, `text`, `image`, `shade` |
| Skip drawing that isn't needed | the canvas's `needs` and `damage` |

### Panels
- Panels nest. A child is cut off at its parent's edge, and is moved, stacked, hidden and closed with it.
- Each panel has a level, which is any Int. It's 0 unless you pass one, as in `open(parent, frame, content, level: 1)`. Among one parent's children, a higher level is always in front of a lower, so opening, raising and lowering go only to the front or back of the panel's own. `set_level` puts a panel at the front of its new level. `place_above` and `swap` refuse a sibling of another level with `:other_level`.
- `swap(a, b)` has two siblings trade places in the stack, each with all that's nested in it. Neither moves on the screen, and the other children keep their places, so a second swap puts the pile back as it was.
- A hidden panel stays open and keeps its place, and every call still works on it. Neither it nor what's nested in it has any pixels, or gets the pointer except by a grab. When it's shown, the owners are asked for all that comes into sight.
- A call that's refused fails with a `Problem`, such as `:closed`, and changes nothing.
- Give a `Panel` only to the screen that opened it. Another screen may take it for one of its own, and act on the wrong panel.

### Drawing
- Panels are opaque. Damage is filled with the panel's background before its owner draws.
- An owner's picture has to depend only on its content and its size. When the content changes, say where with `invalidate` or `scroll`.
- If your `draw` fails for a panel, the repaint still calls the owner of every other damaged panel, once each. It then fails with the first failure, and drops the others. What a failed owner drew stays on the screen, but its panel keeps all of its damage, and is asked again at the next repaint.
- A resize redraws the whole panel, unless you pass `:keep_corner(border)` to keep what's already there.
- The font has capitals, digits and some punctuation. Use `image` or `shade` for anything else.

### The pointer
- `route` says which panel gets an event, and where it is in that panel. That's the topmost panel under the pointer, or none if the pointer is off the screen.
- After `grab`, one panel gets every event, until it calls `release_grab` or is closed. No other panel can grab the pointer until then.

NOTES.md has the finer rules, such as the order in which owners are called.

## Numbers that are out of range

A panel's position is a `Coordinate`, from -2^31 to 2^31 - 1, and its size is a `Length`, from 0 to 2^31 - 1. `open`, `set_frame`, `move` and `resize` refuse any other with `:bad_frame`. `move` and `resize` take any Int, and answer as `set_frame` does, so `:closed` and `:is_desktop` come first.

A radius, a thickness or a scale is an `Extent`, which is any Int below 2^31. A shape with a negative radius or thickness draws nothing. Nor does a text whose scale is below 1, and its `text_area` is empty.

These calls can still panic:

| Call | Panics unless |
|-|-|
| `Screen.new` | its width and height are `Length`s, and its pixels fit in memory |
| `scroll` | its distances are `Coordinate`s |
| Making a `:keep_corner(border)`, for `resize` or `set_frame` | the border is a `Length` |
| Making a `PointerEvent` | its x and y are `Coordinate`s |
| `outline`, `line`, `disc` | the thickness or radius is an `Extent`, and the ends or the center are `Coordinate`s |
| `text`, `text_area` | the scale is an `Extent`, and the text's far edges fit in an Int |
| `image` | it's given just as many pixels as its area has |
| `Rect(x, y, width, height)` | its far edges fit in an Int |
| A `Rect`'s `width`, `height`, `area`, `shifted` and `inset`, and a `Region`'s `area` and `shift` | the answer fits in an Int |

## The demo

demo/ is an engine room of a hundred windows, with dials, pump switches, scrolling trends and alarms, and two alarm boards of 200 lamps each. The alarm windows and boards are one level above the rest. demo/console.stet shows how to build title bars, dragging and resizing from these calls.

    stet build demo/main.stet -o tmp/demo
    tmp/demo 50000 tmp/console.bmp

That plays 50,000 scripted drags, clicks and gauge updates at 1920 by 1080, checks the screen against a full redraw, and saves it as a picture. On average, each of its 200,000 repaints draws 0.2% of the screen and copies 0.5%.

## Speed

To time the package, build the benchmark and run it.

    stet build bench/main.stet -o tmp/bench
    tmp/bench watch

That plays the demo's watch for 100,000 steps. It took 2.7 seconds on one core of a server Xeon, and 9.1 MB, of which the framebuffer is 8.1. Over half of that time is spent copying and filling pixels, which the processor's caches limit. bench/main.stet has five other loads, such as 20,000 panels side by side or nested.

- Pixels are written in aligned blocks of 16, and the panels are searched 16 at a time.
- A line is followed only through the strips of damage that it crosses, so it takes about as long behind a hundred windows as with none.
- A move works out only what the panel has covered and uncovered. A visible area that it has changed is brought up to date later, and `visible` always gives the current one.
- Invalidating or scrolling a few pixels of a panel that's behind a crowd works out just those, but for an update of its whole visible area now and then. Behind 40,000 lamps, that update takes about 0.03 seconds, and comes at most once in some 2,000 such calls.
- A panel's place in its level is found by a binary search, which a program without levels skips. A hidden panel costs what one that's off the screen does.
- A swap costs what two calls of `place_above` do.

### Limits

Opening, closing, moving, stacking, hiding or showing a panel takes longer the more panels there are, and the more rectangles they cut its area into. These are the cases that are known to be slow. The times are for a screen of 1920 by 1080.

- Uncovering 40,000 lamps at once takes about 50 ms.
- Scrolling part of a covered board that holds 40,000 lamps takes about 23 ms.
- Moving a strip behind 960 bars of uneven heights takes about 12 ms.
- Moving a wholly covered window behind 40,000 lamps takes about 35 ms.
- Opening 40,000 lamps takes about 1.2 s before the first repaint, and 0.2 s after it. So repaint a new screen before you fill it.
- Long, thin panels cost the most, since n that cross leave about n²/4 rectangles.
- Until a repaint succeeds, each one looks at every panel that has been damaged since the last that did. With one broken gauge among 40,000 lamps, that's about 0.05 ms a repaint.
- Invalidating takes longer the more rectangles of damage the panel already has. So in place of thousands of scattered dots, invalidate the area around them.

## What is proved

These rules are proved for any size of screen, any number of panels and any series of calls in which none panics.

- **Panels.** Each call opens, closes, moves, stacks, hides or shows just the panels that it should, and leaves the rest as they were. A child is in front of its parent, and is cut off at its edge. A closed panel stays closed, whatever is opened later.
- **Levels.** A panel is never behind a sibling of a lower level, or anything nested in that sibling. It keeps the level that it was opened with until `set_level` changes that. Opening it, raising it or giving it a new level puts it at the front of its level, and lowering it puts it at the back. `children` lists just its children, from back to front.
- **Swapping.** The two panels trade places in their parent's `children`, each with all that's nested in it, and every other child of any panel keeps its place. No frame or level changes, nor whether a panel is hidden. A second swap of the same two, in either order, is never refused, and puts every panel's children back as they were.
- **Hiding.** A hidden panel, with all that's nested in it, owns no pixel, and gets no event except by a grab. Only `hide` and `show` change whether a panel is hidden itself, and they keep every frame, level and place in the stack. Hiding a hidden panel, showing a shown one, or giving one the level that it has changes nothing.
- **Contents.** A panel keeps the content that it was opened with, until that's edited through `content`.
- **Refusals.** A call that opens, closes, moves, resizes, stacks, sets a level, hides, shows, invalidates or scrolls is refused just when it should be, and then changes nothing. The `Problem` that it gives is proved for `move`, `resize`, `set_frame`, `swap`, `set_level`, `hide` and `show`, and for `place_above`'s `:other_level`.
- **Visible areas.** A panel's visible area is exactly the pixels where it's the frontmost, leaving out panels that are hidden or nested in a hidden one. So visible areas never overlap, and every pixel of the screen is in one.
- **Clipping.** An owner's drawing changes no pixel outside its damage, and that's always inside its visible area.
- **Pictures.** A pixel that's in sight becomes damaged just when it comes into sight, is invalidated, is scrolled in or isn't kept by a resize. It stays so until its owner succeeds in repainting it. Every other pixel that's in sight keeps its color, wherever it's moved or scrolled to.
- **Repainting.** The owner of each damaged panel is called exactly once, even if other owners fail. It gets that panel's content, and a canvas with the panel's size and exactly its damage. Afterward the panel still has all of that damage if its owner failed, and otherwise has none. A repaint changes no pixel outside the damage, and fails just when an owner did.
- **Routing.** With no grab, an event goes to the panel that's visible at its position, or to nobody if that's off the screen. While a panel holds the grab, every event goes to it. Either way, the position is measured from that panel's corner.
- **Grabs.** Only `grab` starts one, and no other panel can take or release it. It ends when its holder releases it, or when the holder or a panel that it's nested in is closed, and no other call ends it.
- **Regions.** Adding, removing, intersecting and shifting give exactly the right pixels, in sorted bands, with like bands merged. `bands_in` gives all of a region's pixels in a range of rows, and no band without a row there, so an empty or backward range gets none.
- **Loops.** Calls that change, search or repaint the panels don't loop forever, unless an owner does.

The claims are in panes.stet, in the terms of scene.stet. proved.stet has a few more, most of which use only the public calls.

The proofs have these limits:
- They don't say what colors are drawn in the damage. So "the screen matches a full redraw" is proved only up to there. It's up to the owner to draw the same picture each time, and to say when that changes.
- `Screen` is generic, and is proved with `Int` for its content. `repaint` is proved for an owner that makes any list of drawing calls and may fail, and for the demo's and the benchmark's owners. Every method of `Canvas` has to prove the rule on clipping.
- They follow a repaint only as far as a one-line helper that calls your `draw`.
- They rely on the compiler to stop an owner from reaching the framebuffer, widening its clipping, keeping its canvas or trading it for another. test/misuse.sh tries each of those.
- They don't rule out a panic, except in the code that checks a frame's numbers. Indexes, arithmetic and the ranges of `Coordinate`, `Length` and `Extent` are checked at run time, so the mistakes under "Numbers that are out of range" panic.
- They say nothing about time, memory or the counts in `traffic`.

## What is only tested

- Damage is first filled with the panel's own background, and each shape and text has the right pixels. So after a repaint, the screen matches a full redraw, but for the damage of owners that failed.
- Owners are called in the right order, and none is called unless its panel has damage. A repaint that fails gives the first failure.
- The helper that calls your `draw` calls it once, and passes on its failure.
- `content` refuses a closed panel, and so can't reach the content of one that's opened later.
- Each refusal that isn't named under "Refusals" gives the right `Problem`, and each `Problem` has the right words.
- `traffic` and `Region.area` give the right counts.
- On five crowded screens, opening, closing, moving, resizing, scrolling, stacking, hiding or showing a panel takes at most 8 times as long as a redraw. test/crowds.stet checks that on code that isn't optimized.
- Small invalidations and scrolls are quick behind a crowd. Lines, outlines, discs and texts take at most 4 times as long behind a hundred windows as with none. bench/backdrop.stet and bench/behind_windows.stet check those, and test/timed.sh runs them on optimized code.

The tests in tests/ take a screen through generated runs, beside a plain version that stores every panel's picture and redraws them from back to front. As they go, they compare the pixels, the visible areas, the order of children, routing, what owners are asked for, the order that they're called in and what's copied. The runs include screens that are several blocks wide, boards of up to 1,200 lamps, hidden panels, levels at both ends of Int, owners that try to draw outside their panels, and repaints in which any of the owners fail. The demo is compared with a full redraw at its full size too.

Shapes and text are compared with small pictures, and with plain versions that decide one pixel at a time. That includes numbers at the ends of their ranges, and shapes that are too small to draw. `move` and `resize` are compared with `set_frame`, with numbers from the whole of Int, and regions are compared with sets of pixels.

To run all of the checks, use `stet prove --thorough`, and then `stet test --thorough --scripts`.

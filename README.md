# panes

A window system for the console of a simulated icebreaker, as a Stet package. Overlapping panels share one framebuffer, with no picture stored behind any of them. The package keeps each panel's visible and damaged areas as rectangles in horizontal bands, copies pixels that merely moved, asks owners to redraw only what was uncovered or changed, and routes the pointer.

## Using it

Add it with `stet add PATH/TO/THIS/FOLDER ship/panes`, and then:

```stet
import ship/panes { Canvas, PointerEvent, Rect, Screen }

// Each panel holds a value of your choosing, which here is a label.
fn draw(label: Text, edit canvas: Canvas) {
  canvas.outline(canvas.bounds, 0xffffff)
  canvas.text(4, 4, label, 0xffffff)
}

fn main() {
  var screen = Screen<Text>.new(320, 200, "engine room")
  pump = screen.open(screen.desktop, Rect(20, 20, 120, 80), "pump off", background: 0x204060)
  alarm = screen.open(screen.desktop, Rect(100, 60, 120, 80), "ice ahead", background: 0x802010)
  screen.repaint(draw)

  // The alarm's pixels are copied, and only the strips that it uncovers are drawn.
  screen.move(alarm, 104, 62)
  screen.repaint(draw)

  click = PointerEvent { x: 30, y: 30, action: :press(:primary) }
  if screen.route(click) is some(delivery) and delivery.panel == pump {
    screen.raise(pump)
    screen.content(pump) = "pump on"
    screen.invalidate(pump, panes.text_area(4, 4, "pump off"))
    screen.repaint(draw)
  }

  Console.print("{screen.content(pump)}, {screen.traffic().copied} pixels copied")
}
```

That prints `pump on, 9600 pixels copied`.

| To | Call |
|-|-|
| Open and close panels | `open`, `close`, `is_open` |
| Place them | `move`, `resize`, `set_frame`, `frame`, `visible` |
| Stack them | `raise`, `lower`, `place_above` |
| Change what one shows | `content`, and then `invalidate` or `scroll` |
| Bring the screen up to date, and read it | `repaint`, `pixels`, `pixel`, `traffic` |
| Route the pointer | `route`, `panel_at`, `grab`, `release_grab`, `grabber` |
| Draw on a `Canvas` | `fill`, `outline`, `line`, `disc`, `text`, `image`, `shade` |
| Skip drawing that isn't needed | the canvas's `needs` and `damage` |

- Panels nest. A child is cut off at its parent's edge, and is moved, stacked and closed with it.
- Panels are opaque. Damage is filled with the panel's background before its owner draws.
- An owner's picture has to depend only on its content and its size. When the content changes, say where with `invalidate` or `scroll`.
- A resize redraws the whole panel, unless you pass `:keep_corner(border)` to keep what's already there.
- The font has capitals, digits and some punctuation. Use `image` or `shade` for anything else.

## The demo

demo/ is an engine room of a hundred windows, with dials, pump switches, scrolling trends and alarms, and two alarm boards of 200 lamps each. demo/console.stet shows how to build title bars, dragging and resizing from these calls.

    stet build demo/main.stet -o tmp/demo
    tmp/demo 50000 tmp/console.bmp

That plays 50,000 scripted drags, clicks and gauge updates at 1920 by 1080, checks the screen against a full redraw, and saves it as a picture. On average, each of its 217,000 repaints draws 0.2% of the screen and copies 0.6%.

## Speed

    stet build bench/main.stet -o tmp/bench
    tmp/bench watch

That plays the demo's watch for 100,000 steps. It took 2.7 seconds on one core of a server Xeon, and 9.1 MB, of which the framebuffer is 8.1. Over half of that time is spent copying and filling pixels, which the processor's caches limit. bench/main.stet has five other loads, such as 20,000 panels side by side or nested.

- Pixels are written in aligned blocks of 16, and the panels are searched 16 at a time.
- A move works out only what the panel has covered and uncovered. A visible area that it has changed is brought up to date when that panel is next invalidated or scrolled, and `visible` always gives the current one.
- Opening, closing, moving or stacking a panel takes time in proportion to the number of panels.

## What's checked

**Proved,** for calls that return:
- While a panel holds the grab, every pointer event is routed to it.
- No other panel can take or release that grab. It ends when its holder releases it or is closed, and no other call ends it.
- With no grab, an event goes to the frontmost panel that holds its position, going by the screen's list of panels. Keeping that list's order and rectangles right is only tested, as is the position that the panel is told.

**Only tested,** after each step of generated runs, against a plain version that stores every panel's picture and redraws them from back to front (tests/):
- After a repaint, the screen matches the full redraw. That's also tested on the demo at its full size.
- Visible areas never overlap, and each pixel belongs to the topmost panel.
- An owner that draws outside its visible area changes nothing there.
- Owners are asked for exactly the pixels that were uncovered or changed, and exactly those that moved are copied.

Regions are tested against sets of pixels. Shapes and text are tested against small pictures, and against plain versions that decide one pixel at a time.

**Checked by the compiler:** an owner can't reach the framebuffer, widen its clipping or keep its canvas.

**Checked at run time:** indexes and arithmetic, so a mistake such as an `image` of the wrong size panics.

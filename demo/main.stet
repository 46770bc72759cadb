// Plays a scripted watch over a hundred windows and two alarm boards, and says how long it took and
// how many pixels it touched. It then checks the screen against a full redraw, and can save it as a
// picture.

import io
import panes { Color }
import ./full_redraw { full_redraw }
import ./script { Watch }

const width = 1920
const height = 1080
const window_count = 100
const board_count = 2

fn main() -> u8 {
  args = Env.args()
  steps = if args.first() is some(word) { word.to_int() } else { 50_000 }
  if steps is some(count) and count >= 0 and args.size <= 2 {
    var watch = Watch(width, height, window_count, board_count, 1)
    is_right = play(edit watch, count)
    if args.get(1) is some(path) { io.save("{path}", bitmap(watch.room.screen.pixels())) }
    return if is_right { 0 } else { 1 }
  }

  Log.line("usage: demo [STEPS [PICTURE.bmp]]")
  2
}

// Returns whether the screen was right at the end.
fn play(edit watch: Watch, steps: Int) -> Bool {
  start = Clock.monotonic()
  for _ in 0..steps { watch.step() }
  elapsed = Clock.monotonic() - start

  (tally, traffic) = (watch.tally, watch.room.screen.traffic())
  Console.print("{tally.drags} drags, {tally.clicks} clicks and {tally.updates} gauge updates")
  Console.print("{tally.repaints} repaints in {elapsed.ms()} ms")
  (drawn, copied) = (traffic.drawn / tally.repaints, traffic.copied / tally.repaints)
  Console.print("{drawn} pixels drawn and {copied} copied per repaint, of {width * height}")

  is_right = watch.room.screen.pixels() == full_redraw(watch.room)
  Console.print("the screen {if is_right { "matches" } else { "differs from" }} a full redraw")
  is_right
}

// Encodes the screen as a BMP file of 32 bits a pixel, whose rows go from the bottom up.
fn bitmap(pixels: [Color]) -> List<u8> {
  header_size = 54
  var file = copy "BM".bytes
  for field in [header_size + 4 * pixels.size, 0, header_size, 40, width, height] {
    file.put_le32(u32(field))
  }

  file.put_le16(1)
  file.put_le16(32)
  file.grow_to(header_size, 0)
  for y in reverse 0..height { file.put_le32s(pixels.chunk(y, width), color => color) }
  file
}

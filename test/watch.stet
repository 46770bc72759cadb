// Plays a watch of the size that the spec speaks of, on the built code, and checks the screen
// against a full redraw as it goes.

import ../demo/full_redraw { full_redraw }
import ../demo/script { Watch }

fn main() -> u8 {
  var watch = Watch(1920, 1080, 100, 2, 2)
  for round in 1..=100 {
    for _ in 0..300 { watch.step() }
    if watch.room.screen.pixels() != full_redraw(watch.room) {
      Log.line("the screen is wrong after round {round}")
      return 1
    }
  }

  traffic = watch.room.screen.traffic()
  touched = (traffic.drawn + traffic.copied) / watch.tally.repaints
  if touched * 100 > watch.room.screen.bounds().area() {
    Log.line("a repaint touches {touched} pixels on average, which is over 1% of the screen")
    return 1
  }

  0
}

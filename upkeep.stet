// Decides whether to bring all of a visible region up to date, when only some of it is wanted.
//
// That makes later calls cheap. But behind a crowd it costs as much as thousands of them, and it's
// wasted if the panels move again first. So an update is made on credit, and the next large one
// waits until the panel's calls have paid for it.

import ./layers { Work }
import ./rect { Rect }

internal type Upkeep {
  // This is counted in layers, as Work is.
  debt: Int = 0,
  // How thinly they were spread in the last update.
  pixels_per_layer: Int where it >= 1 = 1,
}

// The least that a call pays, which is about what it costs to search a crowd and cut nothing out.
const fee = 16

// An update moves the region's other rectangles, and this many take as long as one layer does.
const moves_per_layer = 256

internal fn Upkeep.new() -> Upkeep { Upkeep {} }

// The less of the clip is in doubt, the more debt is allowed. So a region that small updates can
// keep up to date stays so.
internal fn Upkeep.allows(self, doubtful: Rect, clip: Rect) -> Bool {
  i128(@debt) * doubtful.area() <= i128(fee) * clip.area()
}

// Notes an update, which has left the region with this many rectangles.
internal fn Upkeep.borrow(edit self, doubtful: Rect, work: Work, pieces: Int) {
  @debt += work.layers_cut + pieces / moves_per_layer
  @pixels_per_layer = max(doubtful.area() / max(work.layers_cut, 1), 1)
}

// Notes a call. It pays for the work that it took, or else for what the region is likely to have
// saved it.
internal inline fn Upkeep.repay(edit self, area: Rect, work: Work = Work {}) {
  if @debt > 0 {
    @debt -= min(fee + max(work.layers_cut, area.area() / @pixels_per_layer), @debt)
  }
}

// Checks that no call is slow on a crowded screen. Each is timed against working out the same
// crowd's visible area and repainting it all, so the machine's speed doesn't matter.
//
// The limit is for code that isn't optimized, which is how `stet test --scripts` builds this.

import panes { Canvas, Panel, Rect, Screen }
import random
import ../bench/timing

// A call takes up to about 4 times as long as that, and a quadratic one takes 10 to 70.
const allowed_ratio = 8

const tries = 5

const whole = Rect(0, 0, 1920, 1080)

// Lamps cut a board into a few rectangles each. A chart's bars and a lattice cut it into hundreds.
// A fenced chart has every other bar in front of the board, and not in it.
table Layout | count: Int {
  rows       | 40_000
  scattered  | 40_000
  chart      | 800
  fenced     | 800
  lattice    | 800
}

fn Layout.frame(self, at: Int, edit rng: random.Rng) -> Rect {
  match self {
    :rows => Rect(at % 320 * 6, at / 320 * 4, 4, 3)
    :scattered => Rect(rng.below(1920), rng.below(1080), 4, 3)
    :chart => Rect(at * 2, rng.below(1000), 1, 1080)
    :fenced => Rect(at * 3 / 2, rng.below(1000), 1, 1080)
    :lattice => if at % 2 == 0 { Rect(at, 0, 1, 1080) } else { Rect(0, at, 1920, 1) }
  }
}

// The crowd is nested in the board, and the cover begins in front of it.
data Crowd { screen: Screen<Int>, board: Panel, cover: Panel }

fn Crowd.new(layout: Layout) -> Crowd {
  var screen = Screen(whole.width(), whole.height(), 0), rng = random.new(1)
  board = screen.open(screen.desktop, whole, 1)
  cover = screen.open(screen.desktop, whole, 2)
  for at in 0..layout.count {
    parent = if layout == :fenced and at % 2 == 0 { screen.desktop } else { board }
    _ = screen.open(parent, layout.frame(at, edit rng), 3)
  }

  screen.repaint(draw)
  Crowd { screen, board, cover }
}

fn draw(number: Int, edit canvas: Canvas) { canvas.fill(canvas.bounds, u32(number)) }

// These are made in order, with no repaint. So each one uncovers the whole crowd, or else finds
// all of it damaged.
type Call =
  | lower_cover
  | move_board
  | scroll_board
  | raise_cover
  | shrink_cover
  | grow_cover
  | close_cover
  | open_cover
  | raise_board
  | swap_with_cover
  | swap_back
  | hide_board
  | show_board
  | lift_cover
  | open_below_cover
  | sink_cover
  | list_children
  | close_board

fn Crowd.make(edit self, call: Call) {
  match call {
    :lower_cover => @screen.lower(@cover)
    :move_board => @screen.move(@board, 1, 1)
    :scroll_board => @screen.scroll(@board, whole, 0, 1)
    :raise_cover => @screen.raise(@cover)
    :shrink_cover => @screen.resize(@cover, 1, 1)
    :grow_cover => @screen.set_frame(@cover, whole)
    :close_cover => @screen.close(@cover)
    :open_cover => @cover = @screen.open(@screen.desktop, whole, 2)
    :raise_board => @screen.raise(@board)
    :swap_with_cover | :swap_back => @screen.swap(@board, @cover)
    :hide_board => @screen.hide(@board)
    :show_board => @screen.show(@board)
    :lift_cover => @screen.set_level(@cover, 1)
    :open_below_cover => _ = @screen.open(@screen.desktop, Rect(0, 0, 9, 9), 4)
    :sink_cover => @screen.set_level(@cover, -1)
    :list_children => _ = @screen.children(@board)
    :close_board => @screen.close(@board)
  }
}

fn Crowd.time_of_redraw(self) -> Duration {
  var screen = copy @screen
  screen.close(@cover)
  timing.time_of(() => {
    _ = screen.visible(@board)
    screen.repaint(draw)
  })
}

fn Crowd.is_quick(self, call: Call, untouched: Crowd) -> Bool {
  timing.is_within(
    tries,
    () => untouched.time_of_redraw() * allowed_ratio,
    _ => {
      var tried = copy self
      timing.time_of(() => tried.make(call))
    },
  )
}

fn main() -> u8 {
  var faults = List<Text>()
  for layout in Layout.all {
    untouched = Crowd(layout)
    var crowd = copy untouched
    for call in Call.all {
      if not crowd.is_quick(call, untouched) {
        faults.push(
          "{layout.name}: {call.name} takes over {allowed_ratio} times as long as a redraw"
        )
      }

      crowd.make(call)
    }
  }

  timing.report(faults)
}

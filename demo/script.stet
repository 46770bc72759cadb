// A scripted watch in the engine room: drags, clicks and gauge updates, with a repaint after each
// pointer event and each update.

import panes { Action, Length, PointerEvent, Rect }
import random
import ./console { EngineRoom, Window }
import ./instruments { Dial, Instrument, Reading }

const moves_per_drag = 8
const board_width = 405
const board_height = 204

const dials: List<(Text, Int, Text)> = [
  ("shaft", 180, "rpm"),
  ("lube oil", 800, "kpa"),
  ("exhaust", 550, "°c"),
  ("generator", 9000, "kw"),
  ("steam", 16, "bar"),
]

const pumps: List<Text> = ["bilge pump", "heeling pump", "air bubbler", "fuel pump"]
const trends: List<Text> = ["ice load", "hull strain", "sea chest"]

pub data Tally { drags: Int = 0, clicks: Int = 0, updates: Int = 0, repaints: Int = 0 }

// A sensor feeds one dial or trend.
data Sensor { window: Window, name: Text, reading: Reading }

pub type Watch {
  pub readonly room: EngineRoom,
  pub readonly tally: Tally = Tally {},
  sensors: List<Sensor> = [],
  opened: Int = 0,
  rng: random.Rng,
}

pub fn Watch.new(
  width: Length,
  height: Length,
  window_count: Size,
  board_count: Size,
  seed: Int,
) -> Watch {
  require width >= 200, height >= 160, window_count >= 1

  var watch = Watch { room: EngineRoom(width, height), rng: random.new(seed) }
  for _ in 0..window_count { watch.open_window() }
  for _ in 0..board_count { watch.open_board() }
  watch.repaint()
  watch
}

fn Watch.open_window(edit self) {
  @opened += 1
  reading = @rng.between(20, 80)
  (name, full_scale, unit) = dials[@rng.below(dials.size)]
  (kind, width, height, instrument): (Str, Int, Int, Instrument) = match @opened % 20 {
    1 => ("alarms", 200, 140, :alarms(Deque()))
    2..=6 => (pumps[@rng.below(pumps.size)], 120, 80, :pump(@rng.chance(0.5)))
    7..=10 => (trends[@rng.below(trends.size)], 200, 100, :trend(Deque()))
    else => (name, 130, 140, :dial(Dial { reading, full_scale, unit }))
  }

  title = "{kind} {@opened}"
  (x, y) = @somewhere(width, height)
  has_sensor = instrument is :dial(_) | :trend(_)
  window = @room.open(title, Rect(x, y, width, height), instrument)
  if has_sensor { @sensors.push(Sensor { window, name: title, reading }) }
}

fn Watch.open_board(edit self) {
  (x, y) = @somewhere(board_width, board_height)
  _ = @room.open_board("alarm board", Rect(x, y, board_width, board_height))
}

// Returns a corner for something of this size to lie wholly on the screen, if it can.
fn Watch.somewhere(edit self, width: Int, height: Int) -> (Int, Int) {
  bounds = @room.screen.bounds()
  (@rng.between(0, max(0, bounds.right - width)), @rng.between(0, max(0, bounds.bottom - height)))
}

// Plays one drag, click or gauge update.
pub fn Watch.step(edit self) {
  window = @room.windows[@rng.below(@room.windows.size)]
  match @rng.below(30) {
    0..=8 => @move(window)
    9 => @resize(window)
    10..=17 if not @sensors.is_empty() => @update()
    18..=19 if not @room.boards.is_empty() => @switch_lamp()
    else => {
      (x, y) = @somewhere(1, 1)
      @click(x, y)
    }
  }
}

fn Watch.move(edit self, window: Window) {
  frame = @room.screen.frame(window.outer)
  bounds = @room.screen.bounds()

  // A window may end up partly off the screen, but its title stays in reach.
  x = (frame.left + @rng.between(-200, 200)).clamp(0, bounds.right - 100)
  y = (frame.top + @rng.between(-200, 200)).clamp(0, bounds.bottom - 60)
  @drag(window, frame.left + 9, frame.top + 7, x - frame.left, y - frame.top)
}

fn Watch.resize(edit self, window: Window) {
  frame = @room.screen.frame(window.outer)
  if not @room.screen.bounds().contains(frame.right, frame.bottom) { return @move(window) }
  (width, height) = if @room.boards.any(board => board.window == window) {
    (board_width + @rng.between(-30, 30), board_height + @rng.between(-20, 20))
  } else {
    (@rng.between(120, 220), @rng.between(80, 170))
  }

  @drag(window, frame.right - 4, frame.bottom - 4, width - frame.width(), height - frame.height())
}

// The window is raised first, as if from a list, so that the pointer can reach it. If an alarm is
// still in the way, that gets a click instead.
fn Watch.drag(edit self, window: Window, x: Int, y: Int, dx: Int, dy: Int) {
  @room.raise(window)
  if @room.screen.panel_at(x, y) != window.outer { return @click(x, y) }
  @tally.drags += 1
  @point(x, y, :press(:primary))
  for at in 1..=moves_per_drag {
    @point(x + dx * at / moves_per_drag, y + dy * at / moves_per_drag, :move)
  }

  @point(x + dx, y + dy, :release(:primary))
}

// If a click closes a window or a board, another is opened.
fn Watch.click(edit self, x: Int, y: Int) {
  @tally.clicks += 1
  (window_count, board_count) = (@room.windows.size, @room.boards.size)
  @point(x, y, :press(:primary))
  @point(x, y, :release(:primary))
  if @room.windows.size < window_count {
    @sensors.retain(sensor => @room.screen.is_open(sensor.window.outer))
    if @room.boards.size < board_count { @open_board() } else { @open_window() }
    @repaint()
  }
}

fn Watch.update(edit self) {
  @tally.updates += 1
  edit sensor = @sensors[@rng.below(@sensors.size)]
  before = sensor.reading
  sensor.reading = (before + @rng.between(-8, 8)).clamp(0, 100)
  @room.show_reading(sensor.window, sensor.reading)
  if before < instruments.alarm_level <= sensor.reading {
    @room.sound_alarm("{@tally.updates.zero_pad(5)} {sensor.name} high")
  }

  @repaint()
}

fn Watch.switch_lamp(edit self) {
  @tally.updates += 1
  board = @room.boards[@rng.below(@room.boards.size)]
  lamp = board.lamps[@rng.below(board.lamps.size)]
  @room.switch_lamp(lamp)
  @repaint()
}

fn Watch.point(edit self, x: Int, y: Int, action: Action) {
  @room.handle(PointerEvent { x, y, action })
  @repaint()
}

fn Watch.repaint(edit self) {
  @tally.repaints += 1
  @room.repaint()
}

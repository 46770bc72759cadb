// The engine-room console. Each window is a panel that draws the decoration, with a child panel
// inside it for the instrument.

import panes { Canvas, Coordinate, Length, Panel, PointerEvent, Rect, Resizing, Screen }
import ./colors
import ./instruments { Instrument, Reading }

pub type Content = deck | decoration(Text) | instrument(Instrument) | lamp(Lamp)

pub data Window { outer: Panel, inner: Panel, level: Int }

// An alarm board's lamps are nested in its window's inner panel.
pub data Board { window: Window, lamps: List<Panel> }

pub data Lamp { window: Window, is_lit: Bool }

// The anchor is the point that the pointer holds, measured from the corner that it's dragging.
data Drag { window: Window, is_resizing: Bool, anchor_x: Int, anchor_y: Int }

pub type EngineRoom {
  pub readonly screen: Screen<Content>,
  // From back to front.
  pub readonly windows: List<Window> = [],
  pub readonly boards: List<Board> = [],
  drag: Drag? = none,
}

pub const title_height = 15
pub const grip_size = 8
const min_width = 110
const min_height = 80

pub fn EngineRoom.new(width: Length, height: Length) -> EngineRoom {
  EngineRoom { screen: Screen<Content>.new(width, height, :deck, colors.deck) }
}

pub fn EngineRoom.open(edit self, title: Str, frame: Rect, take instrument: Instrument) -> Window {
  // No other window can bury an alarm.
  level = if instrument is :alarms(_) | :board { 1 } else { 0 }
  outer = @screen.open(@screen.desktop, frame, :decoration(title), colors.steel, level)
  inner = @screen.open(outer, inner_frame(frame), :instrument(instrument), colors.face)
  window = Window { outer, inner, level }
  @list_in_front(window)
  window
}

// Puts a window in the list, at the front of its level.
fn EngineRoom.list_in_front(edit self, window: Window) {
  @windows.insert(@windows.partition_point(each => each.level <= window.level), window)
}

pub fn EngineRoom.open_board(edit self, title: Str, frame: Rect) -> Window {
  window = @open(title, frame, :board)
  lamps = List.filled_by(instruments.lamp_count, number => {
    lamp = Lamp { window, is_lit: false }
    @screen.open(window.inner, instruments.lamp_frame(number), :lamp(lamp), colors.well)
  })

  @boards.push(Board { window, lamps })
  window
}

fn inner_frame(outer: Rect) -> Rect {
  Rect { left: 2, top: title_height, right: outer.width() - 2, bottom: outer.height() - grip_size }
}

// These two are in the window's own positions.
pub fn close_box(outer: Rect) -> Rect { Rect(outer.width() - 13, 3, 9, 9) }

pub fn grip(outer: Rect) -> Rect {
  Rect(outer.width() - 13, outer.height() - grip_size, 13, grip_size)
}

pub fn EngineRoom.repaint(edit self) { @screen.repaint(draw) }

pub fn draw(content: Content, edit canvas: Canvas) {
  match content {
    :deck => draw_deck(edit canvas)
    :decoration(title) => draw_decoration(title, edit canvas)
    :instrument(instrument) => instrument.draw(edit canvas)
    :lamp(lamp) => instruments.draw_lamp(lamp.is_lit, edit canvas)
  }
}

fn draw_deck(edit canvas: Canvas) {
  reach = canvas.damage.bounds()
  for x in reach.left.round_up(40)..reach.right by 40 {
    canvas.fill(Rect { ..reach, left: x, right: x + 1 }, colors.grid)
  }

  for y in reach.top.round_up(40)..reach.bottom by 40 {
    canvas.fill(Rect { ..reach, top: y, bottom: y + 1 }, colors.grid)
  }

  canvas.text(14, 10, "Icebreaker Kittiwake - engine room", colors.dim, scale: 3)
}

fn draw_decoration(title: Str, edit canvas: Canvas) {
  canvas.outline(canvas.bounds, colors.edge)
  canvas.text(5, 4, title, colors.ink)
  canvas.fill(close_box(canvas.bounds), colors.red)
  canvas.fill(grip(canvas.bounds).inset(3), colors.edge)
}

pub fn EngineRoom.raise(edit self, window: Window) {
  @screen.raise(window.outer)
  @windows.retain(each => each != window)
  @list_in_front(window)
}

pub fn EngineRoom.handle(edit self, event: PointerEvent) {
  delivery = @screen.route(event) else return
  match (event.action, @drag) {
    (:press(:primary), none) => @press(delivery.panel, delivery.x, delivery.y)
    (:move, some(drag)) => @follow(drag, delivery.x, delivery.y)
    (:release(:primary), some(drag)) => {
      @screen.release_grab(drag.window.outer)
      @drag = none
    }
    else => {}
  }
}

fn EngineRoom.window_of(self, panel: Panel) -> Window? {
  if @screen.content(panel) is :lamp(lamp) { return lamp.window }
  @windows.first_where(each => each.outer == panel or each.inner == panel)
}

fn EngineRoom.press(edit self, panel: Panel, x: Int, y: Int) {
  window = @window_of(panel) else return
  frame = @screen.frame(window.outer)
  if panel == window.outer and close_box(frame).contains(x, y) {
    @screen.close(window.outer)
    @windows.retain(each => each != window)
    @boards.retain(board => board.window != window)
    return
  }

  @raise(window)
  if edit @screen.content(panel) is :instrument(:pump(is_running)) {
    is_running = not is_running
    @screen.invalidate(panel, instruments.pump_switch)
  } else if panel == window.outer {
    is_resizing = grip(frame).contains(x, y)
    (corner_x, corner_y) = if is_resizing { (frame.width(), frame.height()) } else { (0, 0) }
    @drag = Drag { window, is_resizing, anchor_x: x - corner_x, anchor_y: y - corner_y }
    @screen.grab(window.outer)
  }
}

fn EngineRoom.follow(edit self, drag: Drag, x: Int, y: Int) {
  Window { outer, inner, .. } = drag.window
  frame = @screen.frame(outer)
  (corner_x, corner_y) = (x - drag.anchor_x, y - drag.anchor_y)
  if not drag.is_resizing {
    return @screen.move(outer, in_range(frame.left + corner_x), in_range(frame.top + corner_y))
  }

  // The close box and the grip follow the corner, so the strips that hold them are redrawn.
  width = corner_x.clamp(min_width, max(min_width, @screen.bounds().width()))
  height = corner_y.clamp(min_height, max(min_height, @screen.bounds().height()))
  @screen.resize(outer, width, height, :keep_corner(13))
  is_fixed_to_corner = @screen.content(inner) is :instrument(:pump(_) | :alarms(_) | :board)
  resizing: Resizing = if is_fixed_to_corner { :keep_corner(0) } else { :redraw_all }
  @screen.set_frame(inner, inner_frame(Rect(0, 0, width, height)), resizing)
}

// A window's corner is further out than the pointer that holds it, so it may be out of range.
fn in_range(position: Int) -> Coordinate { position.clamp(i32.min_value(), i32.max_value()) }

// Shows a new reading on a dial or a trend. Other windows ignore it.
pub fn EngineRoom.show_reading(edit self, window: Window, reading: Reading) {
  frame = @screen.frame(window.inner)
  bounds = Rect(0, 0, frame.width(), frame.height())
  widest = @screen.bounds().width()
  if edit @screen.content(window.inner) is :instrument(:dial(dial)) {
    before = dial.moving_parts(bounds)
    dial.reading = reading
    after = dial.moving_parts(bounds)
    for area in before[..] + after { @screen.invalidate(window.inner, area) }
  } else if edit @screen.content(window.inner) is :instrument(:trend(samples)) {
    samples.push_front(reading)
    if samples.size > widest.ceil_div(instruments.sample_width) { _ = samples.pop_back() }
    @screen.scroll(window.inner, bounds, -instruments.sample_width, 0)
  }
}

pub fn EngineRoom.switch_lamp(edit self, panel: Panel) {
  if edit @screen.content(panel) is :lamp(lamp) {
    lamp.is_lit = not lamp.is_lit
    @screen.invalidate(panel)
  }
}

// Adds a line to the top of each window of alarms.
pub fn EngineRoom.sound_alarm(edit self, message: Str) {
  tallest = @screen.bounds().height()
  for window in @windows {
    if edit @screen.content(window.inner) is :instrument(:alarms(lines)) {
      lines.push_front(message)
      if lines.size > tallest.ceil_div(instruments.line_height) { _ = lines.pop_back() }
      @screen.scroll(window.inner, @screen.bounds(), 0, instruments.line_height)
    }
  }
}

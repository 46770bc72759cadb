import panes { Action }
import ./full_redraw { full_redraw }
import ./instruments { Dial }

fn EngineRoom.point(edit self, x: Int, y: Int, action: Action) {
  @handle(PointerEvent { x, y, action })
  @check_repaint()
}

fn EngineRoom.check_repaint(edit self) {
  @repaint()
  expect @screen.pixels() == full_redraw(self)
}

test "a window follows its title bar, even when the pointer leaves the screen" {
  var room = EngineRoom(200, 140)
  pump = room.open("bilge", Rect(10, 10, 110, 80), :pump(false))
  _ = room.open("ballast", Rect(60, 40, 110, 80), :pump(true))
  room.point(20, 15, :press(:primary))
  room.point(-5, 50, :move)
  room.point(-5, 50, :release(:primary))
  room.point(90, 90, :move)
  expect room.screen.frame(pump.outer) == Rect(-15, 45, 110, 80) and room.windows.last() == pump
}

test "a window stops at the end of its range, if the pointer is flung that far" {
  var room = EngineRoom(200, 140)
  pump = room.open("bilge", Rect(10, 10, 110, 80), :pump(false))
  far = -(1 << 31)
  room.point(20, 15, :press(:primary))
  room.point(far, far, :move)
  expect room.screen.frame(pump.outer) == Rect(far, far, 110, 80)
  room.point(30, 25, :move)
  expect room.screen.frame(pump.outer) == Rect(20, 20, 110, 80)
}

type Events = List<PointerEvent> where it.size <= 6

test "the console takes any events, whatever is being dragged" (events: Events, is_resizing: Bool) {
  set_time_limit(120s)
  var room = EngineRoom(120, 90)
  _ = room.open("bilge", Rect(5, 5, 110, 80), :pump(false))
  (x, y) = if is_resizing { (110, 80) } else { (20, 10) }
  room.handle(PointerEvent { x, y, action: :press(:primary) })
  for event in events { room.handle(event) }
  room.check_repaint()
}

test "a click switches a pump, and the close box closes its window" {
  var room = EngineRoom(200, 140)
  pump = room.open("bilge", Rect(10, 10, 110, 80), :pump(false))
  room.point(50, 50, :press(:primary))
  expect room.screen.content(pump.inner) is :instrument(:pump(true))
  room.point(110, 16, :press(:primary))
  expect room.windows.is_empty() and not room.screen.is_open(pump.inner)
}

test "each instrument stays right as it's updated and resized" {
  var room = EngineRoom(200, 140)
  dial = Dial { reading: 10, full_scale: 1200, unit: "rpm" }
  instrument: Instrument = each(:dial(dial), :pump(true), :trend(Deque()), :alarms(Deque()))
  window = room.open("main engine 1", Rect(10, 10, 110, 80), instrument)
  room.point(115, 86, :press(:primary))
  for (reading, x, y) in [(95, 160, 130), (50, 160, 100), (0, 0, 0)] {
    room.show_reading(window, reading)
    room.sound_alarm("a long line that says {reading}")
    room.check_repaint()
    room.point(x, y, :move)
  }

  expect room.screen.frame(window.outer) == Rect(10, 10, min_width, min_height)
}

test "a lamp lights, a click on one raises its board, and the lamps close with the board" {
  var room = EngineRoom(200, 140)
  board = room.open_board("alarm board", Rect(10, 10, 110, 80))
  _ = room.open("alarms", Rect(60, 40, 110, 80), :alarms(Deque()))
  lamp = room.boards[0].lamps[0]
  room.switch_lamp(lamp)
  room.point(22, 34, :press(:primary))
  expect room.screen.pixel(22, 34) == colors.red and room.windows.last() == board
  room.point(110, 16, :press(:primary))
  expect room.boards.is_empty() and not room.screen.is_open(lamp)
}

test "no window that's opened, raised or dragged covers an alarm window or a board" {
  var room = EngineRoom(200, 140)
  frame = Rect(60, 40, 110, 80)
  alarm = if each(false, true) {
    room.open_board("alarm board", frame)
  } else {
    room.open("alarms", frame, :alarms(Deque()))
  }

  pump = room.open("bilge", Rect(10, 10, 110, 80), :pump(false))
  room.check_repaint()
  title = room.screen.visible(alarm.outer)
  room.point(20, 15, :press(:primary))
  room.point(50, 35, :move)
  expect room.screen.frame(pump.outer) == Rect(40, 30, 110, 80)
  expect room.screen.children(room.screen.desktop) == [pump.outer, alarm.outer]
  expect room.screen.visible(alarm.outer) == title and title.contains(60, 40)
}

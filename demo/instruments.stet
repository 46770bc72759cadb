// What the console's windows show. Each instrument draws itself, and says what a change has
// spoiled.

import math { pi }
import panes { Canvas, Color, Rect }
import ./colors

// A reading is a percentage of the instrument's full scale.
pub type Reading = Int where 0 <= it <= 100

pub const alarm_level = 90
pub const sample_width = 2
pub const line_height = 11

pub data Dial { reading: Reading, full_scale: Int, unit: Text }

// In a trend and in the alarms, the newest comes first. A board is blank, since each of its lamps
// is a panel of its own.
pub type Instrument = dial(Dial) | pump(Bool) | trend(Deque<Reading>) | alarms(Deque<Text>) | board

pub fn Instrument.draw(self, edit canvas: Canvas) {
  match self {
    :dial(dial) => dial.draw(edit canvas)
    :pump(is_running) => draw_pump(is_running, edit canvas)
    :trend(samples) => draw_trend(samples, edit canvas)
    :alarms(lines) => for at, line in lines {
      canvas.text(4, 2 + at * line_height, line, colors.amber)
    }
    :board => {}
  }
}

fn color_of(reading: Reading) -> Color {
  if reading >= alarm_level { colors.red } else { colors.ice }
}

// The round part of a dial, which is as large as fits above the figures.
data Face { x: Int, y: Int, radius: Int }

fn Face.new(bounds: Rect) -> Face {
  height = bounds.height() - 14
  Face { x: bounds.width() / 2, y: height / 2 + 1, radius: min(bounds.width(), height) / 2 - 3 }
}

// The scale runs clockwise through three quarters of a turn.
fn Face.point(self, reading: Int, percent_of_radius: Int) -> (Int, Int) {
  angle = pi * (0.75 + 1.5 * F64(reading) / 100.0)
  length = F64(@radius * percent_of_radius) / 100.0
  (@x + nearest(length * angle.cos()), @y + nearest(length * angle.sin()))
}

fn nearest(x: F64) -> Int { x.round().to_int() else panic("a dial fits on the screen") }

const needle_percent = 74

fn figures_area(bounds: Rect) -> Rect { Rect(bounds.width() / 2 - 30, bounds.height() - 11, 60, 7) }

fn Dial.draw(self, edit canvas: Canvas) {
  face = Face(canvas.bounds)
  if canvas.needs(Rect(face.x, face.y, 1, 1).inset(-face.radius)) { @draw_face(face, edit canvas) }
  area = figures_area(canvas.bounds)
  if canvas.needs(area) {
    figures = "{@reading * @full_scale / 100} {@unit}"
    left = (canvas.bounds.width() - panes.text_area(0, 0, figures).width()) / 2
    canvas.text(left, area.top, figures, colors.ink)
  }
}

fn Dial.draw_face(self, face: Face, edit canvas: Canvas) {
  canvas.disc(face.x, face.y, face.radius, colors.steel)
  canvas.disc(face.x, face.y, face.radius - 2, colors.well)
  for mark in 0..=100 by 10 {
    color: Color = if mark >= alarm_level { colors.red } else { colors.dim }
    canvas.line(face.point(mark, 80), face.point(mark, 92), color)
  }

  canvas.line((face.x, face.y), face.point(@reading, needle_percent), color_of(@reading), 2)
  canvas.disc(face.x, face.y, 3, colors.ink)
}

// Returns the parts of a dial that depend on its reading, which are the needle and the figures.
pub fn Dial.moving_parts(self, bounds: Rect) -> [Rect; 2] {
  face = Face(bounds)
  (x, y) = face.point(@reading, needle_percent)
  needle = Rect {
    left: min(x, face.x) - 1,
    top: min(y, face.y) - 1,
    right: max(x, face.x) + 1,
    bottom: max(y, face.y) + 1,
  }

  [needle, figures_area(bounds)]
}

// A click anywhere on a pump's panel switches it, and this is all that changes.
pub const pump_switch = Rect(12, 12, 80, 24)

fn draw_pump(is_running: Bool, edit canvas: Canvas) {
  (color, label): (Color, Str) = if is_running {
    (colors.green, "run")
  } else {
    (colors.dim, "stop")
  }

  canvas.fill(pump_switch, colors.well)
  canvas.outline(pump_switch, color)
  canvas.disc(pump_switch.left + 13, pump_switch.top + 12, 6, color)
  canvas.text(pump_switch.left + 27, pump_switch.top + 5, label, color, scale: 2)
  canvas.text(pump_switch.left, pump_switch.bottom + 8, "press to switch", colors.dim)
}

// The newest sample is at the right edge.
fn draw_trend(samples: Deque<Reading>, edit canvas: Canvas) {
  (width, height) = (canvas.bounds.width(), canvas.bounds.height())
  reach = canvas.damage.bounds()
  first = (width - reach.right) / sample_width
  for age in first..min(samples.size, (width - reach.left).ceil_div(sample_width)) {
    left = width - (age + 1) * sample_width
    top = (height - 2) * (100 - samples[age]) / 100
    canvas.fill(Rect(left, top, sample_width, 2), color_of(samples[age]))
    canvas.fill(Rect(left, top + 2, sample_width, height), colors.deep_ice)
  }
}

pub const lamp_count = 200

// Returns where a lamp is on its board, which has 20 in each row.
pub fn lamp_frame(number: Int) -> Rect { Rect(2 + number % 20 * 20, 2 + number / 20 * 18, 17, 15) }

pub fn draw_lamp(is_lit: Bool, edit canvas: Canvas) {
  canvas.outline(canvas.bounds, colors.steel)
  canvas.disc(8, 7, 4, if is_lit { colors.red } else { colors.deep_ice })
}

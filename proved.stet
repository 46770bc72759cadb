// This file is only here for its proofs, and the package's users can't import it.

import ./panes { Canvas, Color, Coordinate, Length, Rect, Scale, Screen }

// A function that takes a closure is only proved for the closures that it's given. So this stands
// for every owner: it makes any calls on its canvas, with any arguments, and may fail at any point.
pub type Stroke =
  | fill(Rect, Color)
  | shade(Rect, List<Color?>)
  | outline(Rect, Color, Length)
  | line((Coordinate, Coordinate), (Coordinate, Coordinate), Color, Length)
  | disc(Coordinate, Coordinate, Length, Color)
  | image(Rect, List<Color>)
  | text(Int, Int, Text, Color, Scale)
  | give_up

pub data GaveUp {}

fn draw_strokes(strokes: [Stroke], edit canvas: Canvas) {
  claim canvas.is_lent_as(old canvas)

  for stroke in strokes {
    match stroke {
      :fill(area, color) => canvas.fill(area, color)
      :shade(area, colors) =>
        canvas.shade(area, (x, y) => colors[(y - area.top) * area.width() + x - area.left])
      :outline(area, color, thickness) => canvas.outline(area, color, thickness)
      :line(start, end, color, thickness) => canvas.line(start, end, color, thickness)
      :disc(x, y, radius, color) => canvas.disc(x, y, radius, color)
      :image(area, pixels) => canvas.image(area, pixels)
      :text(x, y, text, color, scale) => canvas.text(x, y, text, color, scale)
      :give_up => fail GaveUp {}
    }
  }
}

pub fn repaint_by_any_owners(edit screen: Screen<List<Stroke>>) {
  claim terminates

  screen.repaint((strokes, edit canvas) => draw_strokes(strokes, edit canvas))
}

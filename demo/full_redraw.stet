// What the console should look like, worked out the slow way.

import panes { Color, Panel, Rect, Screen }
import ./colors
import ./console { EngineRoom }

// Draws each panel whole on a screen of its own, and pastes those together from back to front.
pub fn full_redraw(room: EngineRoom) -> List<Color> {
  screen = room.screen
  var pixels = List.filled(screen.bounds().area(), u32(0))
  paste(edit pixels, screen, screen.desktop, screen.bounds(), screen.bounds(), colors.deck)
  for window in room.windows {
    outer = screen.frame(window.outer)
    inner = screen.frame(window.inner).shifted(outer.left, outer.top)
    paste(edit pixels, screen, window.outer, outer, outer, colors.steel)
    paste(edit pixels, screen, window.inner, inner, outer, colors.face)
    board = room.boards.first_where(board => board.window == window) else continue
    for lamp in board.lamps {
      place = screen.frame(lamp).shifted(inner.left, inner.top)
      paste(edit pixels, screen, lamp, place, inner, colors.well)
    }
  }

  pixels
}

fn paste(
  edit pixels: List<Color>,
  screen: Screen<console.Content>,
  panel: Panel,
  place: Rect,
  parent: Rect,
  background: Color,
) {
  var alone = Screen(place.width(), place.height(), screen.content(panel), background)
  alone.repaint(console.draw)
  shown = place.intersection(parent).intersection(screen.bounds())
  for y in shown.top..shown.bottom {
    source = (y - place.top) * place.width() + shown.left - place.left
    target = y * screen.bounds().width() + shown.left
    pixels[target..target + shown.width()].copy_from(alone.pixels()[source..source + shown.width()])
  }
}

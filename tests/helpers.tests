// What the tests of a screen share. Each panel's content stands for its owner, and no two panels of
// a screen have the same.

import panes { Canvas, Coordinate, PointerEvent, Problem, Rect, Screen }

// What an owner fails with.
pub data Jammed<Owner> { owner: Owner }

pub fn draw_nothing<Owner>(_owner: Owner, edit _canvas: Canvas) {}

// Repaints, and returns the strips that each owner was asked for, in the order of the calls.
pub fn requests<Owner: Plain>(
  edit screen: Screen<Owner>,
  draw: fn(Owner, edit Canvas) = draw_nothing,
) -> List<(Owner, Rect)> {
  var asked = List<(Owner, Rect)>()
  screen.repaint((owner, edit canvas) => {
    expect not canvas.damage.is_empty()
    for strip in canvas.damage.rects { asked.push((owner, strip)) }
    draw(owner, edit canvas)
  })

  asked
}

// The same, but sorted by the owners' names, for a test that isn't about the order.
pub fn strips<Owner: Plain + Shown>(
  edit screen: Screen<Owner>,
  draw: fn(Owner, edit Canvas) = draw_nothing,
) -> List<(Owner, Rect)> {
  requests(edit screen, draw).sorted_by(((owner, _)) => "{owner}")
}

// Returns the owners of the desktop's children, from back to front.
pub fn stacking<Owner: Plain>(screen: Screen<Owner>) -> List<Owner> {
  screen.children(screen.desktop).map(child => screen.content(child))
}

// Returns who gets a press, and where it is in that owner's panel.
pub fn press<Owner: Plain>(
  screen: Screen<Owner>,
  x: Coordinate,
  y: Coordinate,
) -> (Owner, Int, Int)? {
  delivery = try screen.route(PointerEvent { x, y, action: :press(:primary) })
  expect delivery.action == :press(:primary)
  (screen.content(delivery.panel), delivery.x, delivery.y)
}

// Returns why a call was refused, if it was.
pub fn refusal(call: fn() fails Problem) -> Problem? {
  call() catch problem { return problem }
  none
}

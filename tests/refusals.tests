// What a caller is told when a call is refused.

import panes { Problem, Rect, Screen }
import ./helpers { refusal }

test "each refusal of a panel has its words" {
  expect "{Problem.closed}" == "the panel has been closed"
  expect "{Problem.bad_frame}"
    == "a panel's position and size must fit in 32 bits, and its size can't be negative"
  expect "{Problem.not_sibling}"
    == "a panel can only be stacked on another that has the same parent"
  expect "{Problem.other_level}" == "a panel can only be stacked on another that has the same level"
  expect "{Problem.grab_held}" == "another panel holds the grab"
  expect "{Problem.grab_not_held}" == "the panel doesn't hold the grab"
}

test "hiding, showing, leveling and closing the desktop are refused in the same words" {
  var screen = Screen(60, 20, 0)
  desktop = screen.desktop
  expect refusal(() => screen.hide(desktop)) == :is_desktop
  expect refusal(() => screen.show(desktop)) == :is_desktop
  expect refusal(() => screen.set_level(desktop, 1)) == :is_desktop
  expect refusal(() => screen.close(desktop)) == :is_desktop
  expect "{Problem.is_desktop}"
    == "the desktop can't be moved, resized, stacked, hidden, shown, closed or given a level"
}

// Every call that refuses the desktop, and what it does to a panel.
table Call    | deed: Str {
  move        | "moved"
  resize      | "resized"
  set_frame   | "moved, resized"
  raise       | "stacked"
  lower       | "stacked"
  place_above | "stacked"
  swap        | "stacked"
  set_level   | "given a level"
  hide        | "hidden"
  show        | "shown"
  close       | "closed"
}

test "a refusal of the desktop names what was tried" {
  var screen = Screen(60, 20, 0)
  (desktop, frame, call) = (screen.desktop, Rect(0, 0, 9, 9), each(Call.all))
  panel = screen.open(desktop, frame, 1)
  problem = try refusal(() => match call {
    :move => screen.move(desktop, 1, 1)
    :resize => screen.resize(desktop, 1, 1)
    :set_frame => screen.set_frame(desktop, frame)
    :raise => screen.raise(desktop)
    :lower => screen.lower(desktop)
    :place_above => screen.place_above(panel, desktop)
    :swap => screen.swap(desktop, panel)
    :set_level => screen.set_level(desktop, 0)
    :hide => screen.hide(desktop)
    :show => screen.show(desktop)
    :close => screen.close(desktop)
  })

  expect problem == :is_desktop and "{problem}".contains(call.deed)
}

// What a caller is told when a call is refused because it's the desktop.

import panes { Problem, Screen }

fn words_of(call: fn() fails Problem) -> Text {
  call() catch problem {
    expect problem == :is_desktop
    return "{problem}"
  }

  panic("the call is refused")
}

test "hiding, showing, leveling and closing the desktop are refused in the same words" {
  var screen = Screen(60, 20, 0)
  desktop = screen.desktop
  words = "the desktop can't be moved, resized, stacked, hidden, shown, closed or given a level"
  expect words_of(() => screen.hide(desktop)) == words
  expect words_of(() => screen.show(desktop)) == words
  expect words_of(() => screen.set_level(desktop, 1)) == words
  expect words_of(() => screen.close(desktop)) == words
}

import ./full_redraw { full_redraw }

test "the screen matches a full redraw all through a short watch" (seed: u8) {
  set_time_limit(120s)
  var watch = Watch(240, 180, 12, 0, seed)
  for _ in 0..3 {
    for _ in 0..10 { watch.step() }
    expect watch.room.screen.pixels() == full_redraw(watch.room)
  }

  expect watch.room.windows.size == 12
}

test "the screen matches a full redraw with an alarm board on it" {
  set_time_limit(120s)
  var watch = Watch(440, 240, 3, 1, 7)
  for _ in 0..4 {
    for _ in 0..10 { watch.step() }
    expect watch.room.screen.pixels() == full_redraw(watch.room)
  }

  expect watch.room.windows.size == 4 and watch.room.boards.size == 1
}

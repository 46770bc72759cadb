import random

// Returns some layers, and the same as a plain list of depths and clips.
fn any_layers(edit rng: random.Rng) -> (Layers, List<(Int, Rect)>) {
  var layers = Layers(), plain = List<(Int, Rect)>()
  for position in 0..rng.between(1, 70) {
    above = plain.last()?.0 else -1
    depth = if position == 0 or rng.chance(0.6) { above + 1 } else { rng.between(1, max(above, 1)) }
    clip = any_area(edit rng).intersection(Rect(0, 0, 18, 18))
    layers.insert(position, i32(position), depth, clip)
    plain.push((depth, clip))
  }

  (layers, plain)
}

fn any_area(edit rng: random.Rng) -> Rect {
  Rect(rng.below(20), rng.below(20), rng.between(1, 5), rng.between(1, 5))
}

test "searches find what a look at each layer would" (seed: u32) {
  var rng = random.new(seed)
  (layers, plain) = any_layers(edit rng)
  area = any_area(edit rng)
  for at in 0..=plain.size {
    first = plain[at..].find_where(((_, clip)) => clip.overlaps(area))
    expect layers.first_overlapping(at, area) == first.map(found => at + found)
    last = plain[..at].find_last_where(((_, clip)) => clip.overlaps(area))
    expect layers.last_overlapping(at, area) == last
  }

  for start, (depth, _) in plain {
    size = plain[start + 1..].find_where(((other, _)) => other <= depth) else plain.size - start - 1
    expect layers.family(start) == Family { start, end: start + 1 + size }
  }
}

test "what's uncovered is what no layer holds, however many pieces that makes" (seed: u32) {
  var rng = random.new(seed), layers = Layers()
  layers.insert(0, 0, 0, Rect(0, 0, 30, 30))
  var expected = Region.of(Rect(1, 2, 20, 20))
  for position in 1..rng.below(60) {
    clip = any_area(edit rng)
    layers.insert(position, i32(position), 1, clip)
    expected.remove_rect(clip)
  }

  expect layers.uncovered(Rect(1, 2, 20, 20), 1).found == expected
}

test "a rotation is the same as the library's" (size: u8, turn: u8) {
  var items = List.filled_by(size % 50, at => i32(at)), expected = copy items
  count = turn % (items.size + 1)
  rotate(edit items, count)
  expected.rotate_left(count)
  expect items == expected
}

import random

test "a hole makes three bands, and filling it makes one again" {
  var region = Region.of(Rect(0, 0, 9, 9))
  region.remove_rect(Rect(3, 3, 3, 3))
  expect region.rects == [Rect(0, 0, 9, 3), Rect(0, 3, 3, 3), Rect(6, 3, 3, 3), Rect(0, 6, 9, 3)]
  expect region.area() == 72 and region.bounds() == Rect(0, 0, 9, 9)
  region.add_rect(Rect(3, 3, 3, 3))
  expect region == Region.of(Rect(0, 0, 9, 9))
}

test "a range that has no rows has no bands" {
  region = Region.of(Rect(0, 0, 10, 10))
  expect region.bands_in(5, 5).is_empty() and region.bands_in(7, 3).is_empty()
  expect region.bands_in(5, 6) == [Rect(0, 0, 10, 10)]
}

test "a region can reach the ends of Int" {
  (low, high) = (Int.min_value(), Int.max_value())
  plane = Rect { left: low, top: low, right: high, bottom: high }
  var region = Region.of(plane)
  region.remove_rect(Rect(0, 0, 1, 1))
  expect region.rects.size == 4 and region.bounds() == plane
  expect region.contains(low, low) and not region.contains(0, 0) and not region.contains(0, high)
  expect Region.of(plane).without(region) == Region.of(Rect(0, 0, 1, 1))
}

// The plain version of a region is a test of each pixel in a small square.
const low_edge = -2
const high_edge = 10

// Builds the one banded form of a set of pixels, a row at a time.
fn banded(has: fn(Int, Int) -> Bool) -> List<Rect> {
  var rects = List<Rect>(), above = List<(Int, Int)>()
  for y in low_edge..high_edge {
    var runs = List<(Int, Int)>()
    for x in low_edge..high_edge {
      if not has(x, y) { continue }
      if edit runs.last() is some(run) and run.1 == x { run.1 += 1 } else { runs.push((x, x + 1)) }
    }

    if runs == above {
      for edit rect in rects.last_items(runs.size) { rect.bottom += 1 }
    } else {
      for (left, right) in runs { rects.push(Rect { left, top: y, right, bottom: y + 1 }) }
    }

    above = runs
  }

  rects
}

fn covers(rects: [Rect], x: Int, y: Int) -> Bool { rects.any(rect => rect.contains(x, y)) }

// Some of these are empty or inside out.
fn random_rect(edit rng: random.Rng) -> Rect {
  (x, y) = (low_edge + rng.below(7), low_edge + rng.below(7))
  Rect(x, y, rng.below(8) - 1, rng.below(8) - 1)
}

fn random_region(edit rng: random.Rng) -> Region {
  rects = List.filled_by(rng.below(9), _ => random_rect(edit rng))
  Region { rects: banded((x, y) => rects.count(rect => rect.contains(x, y)) % 2 == 1) }
}

test "two regions combine as their pixels do, in the one banded form" (seed: u32) {
  var rng = random.new(seed)
  for _ in 0..5 {
    (a, b) = (random_region(edit rng), random_region(edit rng))
    var sum = copy a, rest = copy a
    sum.add(b)
    rest.remove(b)
    expect sum.rects == banded((x, y) => covers(a.rects, x, y) or covers(b.rects, x, y))
    expect rest.rects == banded((x, y) => covers(a.rects, x, y) and not covers(b.rects, x, y))
    expect a.without(b) == rest
    both = banded((x, y) => covers(a.rects, x, y) and covers(b.rects, x, y))
    expect a.intersection(b).rects == both
  }
}

test "a region and a rectangle combine as their pixels do" (seed: u32) {
  var rng = random.new(seed)
  for _ in 0..5 {
    (a, area) = (random_region(edit rng), random_rect(edit rng))
    var sum = copy a, rest = copy a
    sum.add_rect(area)
    rest.remove_rect(area)
    expect sum.rects == banded((x, y) => covers(a.rects, x, y) or area.contains(x, y))
    expect rest.rects == banded((x, y) => covers(a.rects, x, y) and not area.contains(x, y))
    both = banded((x, y) => covers(a.rects, x, y) and area.contains(x, y))
    expect a.within(area).rects == both and a.overlaps(area) == not both.is_empty()
    if area.is_empty() { continue }
    var left = copy a, share = copy sum, spare = copy sum
    left.carve(area, edit share, edit spare)
    expect left == rest and share.rects == both
    expect a.without(Region.of(area)) == rest and a.intersection(Region.of(area)) == share
  }
}

test "a region answers for each of its pixels, wherever it's shifted" (seed: u32) {
  var rng = random.new(seed)
  region = random_region(edit rng)
  var shifted = copy region
  shifted.shift(100, -7)
  expect banded((x, y) => region.contains(x, y)) == region.rects
  expect banded((x, y) => shifted.contains(x + 100, y - 7)) == region.rects
  expect region.within(region.bounds()) == region
}

// A long region is only swept beside a change, and the result is spliced in.
test "a long region is edited as its pixels are" (seed: u32) {
  var rng = random.new(seed), has = Set<(Int, Int)>()
  for _ in 0..60 {
    has.add((low_edge + rng.below(12), low_edge + rng.below(12)))
  }

  var region = Region { rects: banded((x, y) => has.has((x, y))) }
  for _ in 0..6 {
    (area, before) = (random_rect(edit rng), copy region.rects)
    if rng.chance(0.5) {
      region.add_rect(area)
      expect region.rects == banded((x, y) => covers(before, x, y) or area.contains(x, y))
    } else {
      region.remove_rect(area)
      expect region.rects == banded((x, y) => covers(before, x, y) and not area.contains(x, y))
    }
  }
}

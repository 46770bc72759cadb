// Adding to the pixels that panels have to redraw, and dividing an area among the panels that are
// there.

part of stack

// The area is in the panel's own positions.
internal fn Stack.invalidate(edit self, slot: Slot, area: Rect) {
  proved require @is_valid() and @scene().is_open(slot)
  claim @is_valid() and @keeps_panels(old self) and @scene() == (old self).scene()
  claim every other: Slot {
    every p: Point {
      @is_good(other, p)
        == ((old self).is_good(other, p)
          and not (other == slot and area.has(@scene().own_position(slot, p))))
    }
  }

  changed = @visible_in(slot, area)
  @backlog.add(slot, changed)
}

// Moves the picture inside an area of a panel, which is in the panel's own positions. Returns the
// pixels that the caller has to copy, as `set_frame` does.
internal fn Stack.scroll(edit self, slot: Slot, area: Rect, dx: Int, dy: Int) -> Region {
  proved require @is_valid() and @scene().is_open(slot)
  claim @is_valid() and @keeps_panels(old self) and @scene() == (old self).scene()
  claim every other: Slot {
    every p: Point {
      if other == slot and area.has(@scene().own_position(slot, p)) {
        source = p.shifted(-dx, -dy)
        @is_good(other, p)
          == (@scene().owner(p) == slot
            and area.has(@scene().own_position(slot, source))
            and (old self).is_good(slot, source))
      } else {
        @is_good(other, p) == (old self).is_good(other, p)
      }
    }
  }

  claim every p: Point {
    result.has(p)
      == ((dx != 0 or dy != 0) and area.has(@scene().own_position(slot, p)) and @is_good(slot, p))
  }

  if dx == 0 and dy == 0 { return Region() }
  view = @visible_in(slot, area)
  if view.is_empty() { return view }
  var good = copy view
  @backlog.cut_from(slot, edit good)
  @backlog.remove(slot, view)
  good.shift(dx, dy)
  @backlog.add(slot, view.without(good))
  view.intersection(good)
}

// Takes an area that has just been covered out of the damage of the layers before `end`.
fn Stack.cover_damage(edit self, end: Int, take area: Region) {
  proved require @is_arranged() and end <= @layers.count()
  claim has_divided(old area, end, false, @scene(), @backlog, old @backlog)

  @divide(end, area, false)
}

// Damages an area in the layers before `end` that are now on top there.
fn Stack.give_away(edit self, end: Int, take area: Region) {
  proved require @is_arranged() and end <= @layers.count()
  claim has_divided(old area, end, true, @scene(), @backlog, old @backlog)

  @divide(end, area, true)
}

// Above this many rectangles, a region is too large to go through for each layer, and is halved.
const max_undivided = 512

// Divides an area among the layers before `end`, so that each pixel goes to the frontmost that
// holds it, and adds each share to that layer's damage or takes it out.
fn Stack.divide(edit self, end: Int, take area: Region, is_damaged: Bool) {
  proved require @is_arranged() and end <= @layers.count()
  claim has_divided(old area, end, is_damaged, @scene(), @backlog, old @backlog)
  claim identical(self, Stack { ..old self, backlog: @backlog, spares: @spares })
  decreases end

  spec now = @scene()
  spec whole = area
  var rest = take area, next = end, bounds = rest.bounds()
  while not rest.is_empty() {
    invariant next <= end and every p: Point {
      if rest.has(p) {
        whole.has(p)
          and bounds.has(p)
          and (now.frontmost(end, p) == nobody or now.at(now.frontmost(end, p)).position < next)
      }
    }

    invariant every slot: Slot {
      every p: Point {
        @backlog.has(slot, p)
          == if whole.has(p)
              and not rest.has(p)
              and slot != nobody
              and slot == now.frontmost(end, p) {
                is_damaged
              } else {
                (old @backlog).has(slot, p)
              }
      }
    }

    decreases next

    next = @layers.last_overlapping(next, bounds) else panic("the desktop holds every pixel")
    clip = @layers.clip(next)
    prove every p: Point {
      if rest.has(p) {
        (now.frontmost(end, p) == nobody or now.at(now.frontmost(end, p)).position <= next)
          and clip.has(p) == (now.frontmost(end, p) == @layers.at(next).slot)
      }
    }

    if clip.covers(bounds) { return @backlog.mark(@layers.slot(next), rest, is_damaged) }
    if rest.overlaps(clip) {
      rest.carve(clip, edit @spares.0, edit @spares.1)
      @backlog.mark(@layers.slot(next), @spares.0, is_damaged)
    }

    if rest.rects.size > max_undivided {
      // The layers that have been passed hold none of the rest, so a half can start from here.
      prove every p: Point {
        if rest.has(p) { now.frontmost(next, p) == now.frontmost(end, p) }
      }

      half = rest.bounds().first_half()

      // allow(deep-input): Each level halves a side of the screen or less, so there are at most 62.
      @divide(next, rest.within(half), is_damaged)
      rest.remove_rect(half)
      bounds = rest.bounds()
    }
  }
}

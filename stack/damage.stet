// Working out which pixels each panel has to redraw.
//
// A change to a panel only works out which pixels its family has won and lost, and divides those
// among the panels that are there.

part of stack

// The area is in the panel's own positions.
internal fn Stack.invalidate(edit self, slot: Slot, area: Rect) {
  proved require @is_valid() and @scene().is_open(slot)
  claim @is_valid() and @keeps_panels(old self) and @scene() == (old self).scene()
  claim every other: Slot {
    every p: Point {
      @is_good(other, p)
        == ((old self).is_good(other, p)
          and not (other == slot and area.has(@scene().own_position(slot, p))))
    }
  }

  changed = @visible_in(slot, area)
  @backlog.add(slot, changed)
}

// Moves the picture inside an area of a panel, which is in the panel's own positions. Returns the
// pixels that the caller has to copy, as `set_frame` does.
internal fn Stack.scroll(edit self, slot: Slot, area: Rect, dx: Int, dy: Int) -> Region {
  proved require @is_valid() and @scene().is_open(slot)
  claim @is_valid() and @keeps_panels(old self) and @scene() == (old self).scene()
  claim every other: Slot {
    every p: Point {
      if other == slot and area.has(@scene().own_position(slot, p)) {
        source = p.shifted(-dx, -dy)
        @is_good(other, p)
          == (@scene().owner(p) == slot
            and area.has(@scene().own_position(slot, source))
            and (old self).is_good(slot, source))
      } else {
        @is_good(other, p) == (old self).is_good(other, p)
      }
    }
  }

  claim every p: Point {
    result.has(p)
      == ((dx != 0 or dy != 0) and area.has(@scene().own_position(slot, p)) and @is_good(slot, p))
  }

  if dx == 0 and dy == 0 { return Region() }
  view = @visible_in(slot, area)
  if view.is_empty() { return view }
  var good = copy view
  @backlog.cut_from(slot, edit good)
  @backlog.remove(slot, view)
  good.shift(dx, dy)
  @backlog.add(slot, view.without(good))
  view.intersection(good)
}

// Works out the damage after a family's layers have changed, and its pictures and their damage have
// moved by dx and dy. What it has lost goes to the layers before `heirs_end`. Returns where its
// good pixels now belong.
//
// A pixel of the family's picture that shows both before and after belongs to the same member, so
// members that are still showing what they did needn't be looked at.
fn Stack.settle(
  edit self,
  family: Family,
  heirs_end: Int,
  take shown_before: Region,
  dx: Int,
  dy: Int,
  before: ProofOnly<Scene>,
) -> Region {
  spec head = (old @layers).at(family.start).slot
  spec now = (old self).scene()

  proved require @is_arranged() and @is_family(family, head)
  proved require now.has_traded(head, heirs_end, before) and now.keeps_members(head, dx, dy, before)
  proved require heirs_end <= @layers.count()
  proved require every p: Point {
    shown_before.has(p) == before.is_within(before.owner(p), head)
  }

  proved require every slot: Slot {
    every p: Point {
      if @backlog.has(slot, p) { before.owner(now.source(slot, p, head, dx, dy)) == slot }
    }
  }

  claim every slot: Slot {
    every p: Point {
      @backlog.has(slot, p)
        == (slot != nobody
          and now.owner(p) == slot
          and (before.owner(now.source(slot, p, head, dx, dy)) != slot
            or (old @backlog).has(slot, p)))
    }
  }

  claim every p: Point {
    result.has(p) == (now.is_within(now.owner(p), head) and not @backlog.has(now.owner(p), p))
  }

  shown = @shown_by(family)
  had_damage = @backlog.size > 0
  if had_damage { @cover_damage(family.start, shown.without(shown_before)) }
  @give_away(heirs_end, shown_before.without(shown))
  prove every slot: Slot {
    every p: Point {
      @backlog.has(slot, p)
        == if now.is_within(slot, head) {
          (old @backlog).has(slot, p)
        } else {
          slot != nobody
            and now.owner(p) == slot
            and (before.owner(p) != slot or (old @backlog).has(slot, p))
        }
    }
  }

  var moved = take shown_before
  moved.shift(dx, dy)
  var kept = shown.intersection(moved)
  proof scene.family_is_inside(now, head)
  if had_damage {
    damaged = @trim_damage(family, Region.of(@layers.clip(family.start)))
    prove every slot: Slot {
      every p: Point {
        if now.is_within(slot, head) and @backlog.has(slot, p) {
          now.frontmost(family.end, p) == slot
        }
      }
    }

    @cover_damage(family.end, damaged.without(shown))
    kept.remove(damaged)
  }

  prove every slot: Slot {
    every p: Point {
      if now.is_within(slot, head) {
        @backlog.has(slot, p) == ((old @backlog).has(slot, p) and shown.has(p))
      }
    }
  }

  prove every p: Point {
    if shown.has(p) and moved.has(p) { now.owner(p) == before.owner(p.shifted(-dx, -dy)) }
  }

  prove every p: Point {
    if shown.has(p) { now.frontmost(family.end, p) == now.owner(p) }
  }

  prove every slot: Slot {
    every p: Point {
      if now.is_within(slot, head) and @backlog.has(slot, p) {
        moved.has(p) and now.owner(p) == slot
      }
    }
  }

  @give_away(family.end, shown.without(moved))
  kept
}

// Drops the part of a family's damage that's outside an area, and returns the rest.
inline fn Stack.trim_damage(edit self, family: Family, area: Region) -> Region {
  proved require @is_linked() and 0 <= family.start <= family.end <= @layers.count()
  claim @has_trimmed(family.start, family.end, area, result.rects, old @backlog)

  var damaged = List<Rect>()
  for position in family.start..family.end {
    invariant @has_trimmed(family.start, position, area, damaged, old @backlog)

    @backlog.keep_within(@layers.slot(position), area)
    @backlog.gather(@layers.slot(position), edit damaged)
  }

  Region.of_all(damaged)
}

// Takes an area that has just been covered out of the damage of the layers before `end`.
fn Stack.cover_damage(edit self, end: Int, take area: Region) {
  proved require @is_arranged() and end <= @layers.count()
  claim has_divided(old area, end, false, @scene(), @backlog, old @backlog)

  @divide(end, area, false)
}

// Damages an area in the layers before `end` that are now on top there.
fn Stack.give_away(edit self, end: Int, take area: Region) {
  proved require @is_arranged() and end <= @layers.count()
  claim has_divided(old area, end, true, @scene(), @backlog, old @backlog)

  @divide(end, area, true)
}

// Above this many rectangles, a region is too large to go through for each layer, and is halved.
const max_undivided = 512

// Divides an area among the layers before `end`, so that each pixel goes to the frontmost that
// holds it, and adds each share to that layer's damage or takes it out.
fn Stack.divide(edit self, end: Int, take area: Region, is_damaged: Bool) {
  proved require @is_arranged() and end <= @layers.count()
  claim has_divided(old area, end, is_damaged, @scene(), @backlog, old @backlog)
  claim identical(self, Stack { ..old self, backlog: @backlog, spares: @spares })
  decreases end

  spec now = @scene()
  spec whole = area
  var rest = take area, next = end, bounds = rest.bounds()
  while not rest.is_empty() {
    invariant next <= end and every p: Point {
      if rest.has(p) {
        whole.has(p)
          and bounds.has(p)
          and (now.frontmost(end, p) == nobody or now.at(now.frontmost(end, p)).position < next)
      }
    }

    invariant every slot: Slot {
      every p: Point {
        @backlog.has(slot, p)
          == if whole.has(p)
              and not rest.has(p)
              and slot != nobody
              and slot == now.frontmost(end, p) {
                is_damaged
              } else {
                (old @backlog).has(slot, p)
              }
      }
    }

    decreases next

    next = @layers.last_overlapping(next, bounds) else panic("the desktop holds every pixel")
    clip = @layers.clip(next)
    prove every p: Point {
      if rest.has(p) {
        (now.frontmost(end, p) == nobody or now.at(now.frontmost(end, p)).position <= next)
          and clip.has(p) == (now.frontmost(end, p) == @layers.at(next).slot)
      }
    }

    if clip.covers(bounds) { return @backlog.mark(@layers.slot(next), rest, is_damaged) }
    if rest.overlaps(clip) {
      rest.carve(clip, edit @spares.0, edit @spares.1)
      @backlog.mark(@layers.slot(next), @spares.0, is_damaged)
    }

    if rest.rects.size > max_undivided {
      // The layers that have been passed hold none of the rest, so a half can start from here.
      prove every p: Point {
        if rest.has(p) { now.frontmost(next, p) == now.frontmost(end, p) }
      }

      half = rest.bounds().first_half()

      // allow(deep-input): Each level halves a side of the screen or less, so there are at most 62.
      @divide(next, rest.within(half), is_damaged)
      rest.remove_rect(half)
      bounds = rest.bounds()
    }
  }
}

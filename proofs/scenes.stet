// Lemmas about scenes, which don't depend on how a screen is stored.

part of scene

spec fn Scene.frontmost_up_to(self, last: Slot, end: Int, p: Point) -> Slot {
  claim result == nobody or @is_over(result, end, p)
  claim every slot: Slot {
    if slot <= last and @is_over(slot, end, p) { result != nobody and not @is_behind(result, slot) }
  }

  decreases last + 1

  if last < 0 { return nobody }
  best = @frontmost_up_to(last - 1, end, p)
  if @is_over(last, end, p) and (best == nobody or @is_behind(best, last)) { last } else { best }
}

// A child of `parent` can be stacked just before this position, without splitting a family.
internal spec fn Scene.is_gap(self, gap: Int, parent: Slot) -> Bool {
  @at(parent).position < gap
    and (every slot: Slot {
      if @is_open(slot) and @at(parent).position <= @at(slot).position < gap {
        @is_within(slot, parent)
      }
    })
    and every slot: Slot {
      every outer: Slot {
        if @is_within(slot, outer) and @at(outer).position < gap <= @at(slot).position {
          @is_within(parent, outer)
        }
      }
    }
}

// It's also past just those children whose levels are at most this one.
internal spec fn Scene.is_level_end(self, gap: Int, parent: Slot, level: Int) -> Bool {
  @is_gap(gap, parent) and every child: Slot {
    if @is_child(child, parent) { (@at(child).position < gap) == (@at(child).level <= level) }
  }
}

// A child of this level can go there, and the levels will still be in order.
internal spec fn Scene.suits_level(self, gap: Int, parent: Slot, level: Int) -> Bool {
  every child: Slot {
    if @is_child(child, parent) and @at(child).level != level {
      (@at(child).position < gap) == (@at(child).level < level)
    }
  }
}

// A family is now in front of just those other panels whose positions were less than `gap`.
internal spec fn Scene.has_restacked(
  self,
  slot: Slot,
  gap: Int,
  level: Int,
  before: Scene,
) -> Bool {
  @has_only_restacked(slot, level, before) and every other: Slot {
    every member: Slot {
      if before.is_open(other)
          and not before.is_within(other, slot)
          and before.is_within(member, slot) {
        @is_behind(other, member) == (before.at(other).position < gap)
      }
    }
  }
}

// The panels before position `end` are the same ones, at the same positions.
internal spec fn Scene.keeps_positions(self, end: Int, before: Scene) -> Bool {
  every slot: Slot {
    if before.is_open(slot) and min(@at(slot).position, before.at(slot).position) < end {
      @at(slot).position == before.at(slot).position
    }
  }
}

// The position that's just past a family.
internal spec fn Scene.is_end(self, end: Int, outer: Slot) -> Bool {
  @at(outer).position < end and every slot: Slot {
    if @is_open(slot) {
      @is_within(slot, outer) == (@at(outer).position <= @at(slot).position < end)
    }
  }
}

internal proof fn end_is_gap(scene: Scene, end: Int, behind: Slot, parent: Slot) {
  require scene.is_valid(), scene.is_open(behind), scene.is_end(end, behind)
  require behind == parent or (behind != 0 and scene.at(behind).parent == parent)
  claim scene.is_gap(end, parent)
}

// Whether a panel is before the end of a level depends only on the child whose family it's in.
proof fn level_end_divides_one(scene: Scene, gap: Int, parent: Slot, level: Int, slot: Slot) {
  require scene.is_valid(), scene.is_open(parent), scene.is_level_end(gap, parent, level)
  require scene.is_open(slot)
  claim (scene.at(slot).position < gap) == scene.is_up_to_level(slot, parent, level)
  decreases scene.at(slot).depth

  if scene.is_within(slot, parent) and slot != parent and not scene.is_child(slot, parent) {
    level_end_divides_one(scene, gap, parent, level, scene.at(slot).parent)
  }
}

internal proof fn level_end_divides(scene: Scene, gap: Int, parent: Slot, level: Int) {
  require scene.is_valid(), scene.is_open(parent), scene.is_level_end(gap, parent, level)
  claim every slot: Slot {
    if scene.is_open(slot) {
      (scene.at(slot).position < gap) == scene.is_up_to_level(slot, parent, level)
    }
  } by {
    level_end_divides_one(scene, gap, parent, level, slot)
  }
}

internal proof fn clips_nest(scene: Scene, slot: Slot) {
  require scene.is_valid(), scene.is_open(slot)
  claim scene.at(slot).clip.left >= 0
  claim every outer: Slot {
    if scene.is_within(slot, outer) { scene.at(outer).clip.covers(scene.at(slot).clip) }
  }

  decreases scene.at(slot).depth

  if slot != 0 { clips_nest(scene, scene.at(slot).parent) }
}

internal proof fn family_is_inside(scene: Scene, head: Slot) {
  require scene.is_valid()
  claim every slot: Slot {
    if scene.is_within(slot, head) { scene.at(head).clip.covers(scene.at(slot).clip) }
  } by {
    clips_nest(scene, slot)
  }

  claim every p: Point {
    if scene.is_within(scene.owner(p), head) { scene.at(head).clip.has(p) }
  }
}

// A window that has just been opened owns each of its pixels that no higher one is over.
internal proof fn new_window_owns(
  scene: Scene,
  slot: Slot,
  frame: Rect,
  level: Int,
  p: Point,
  before: Scene,
) {
  require scene.is_valid(), before.is_valid(), scene.has_opened(slot, 0, frame, level, before)
  require frame.has(p), scene.at(0).bounds.has(p)
  require every child: Slot {
    if scene.is_child(child, 0) and scene.at(child).level > level {
      not scene.at(child).clip.has(p)
    }
  }

  claim scene.owner(p) == slot

  spec owner = scene.owner(p)
  prove scene.is_over(slot, 1 << 31, p)
  if owner != slot {
    clips_nest(before, owner)
    prove before.is_up_to_level(owner, 0, level)
  }
}

internal proof fn desktop_is_under_all(scene: Scene) {
  require scene.is_valid()
  claim every p: Point { (scene.owner(p) != nobody) == scene.at(0).bounds.has(p) }

  family_is_inside(scene, 0)
}

internal proof fn opening_is_valid(
  scene: Scene,
  slot: Slot,
  parent: Slot,
  frame: Rect,
  level: Int,
  gap: Int,
  before: Scene,
) {
  require before.is_valid(),
    scene.has_opened(slot, parent, frame, level, before),
    scene.has_no_ties()
  require before.is_level_end(gap, parent, level)
  claim scene.is_valid()

  level_end_divides(before, gap, parent, level)
  prove every other: Slot {
    if before.is_open(other) {
      scene.is_behind(other, slot) == (before.at(other).position < gap)
    }
  }

  prove every inner: Slot {
    every outer: Slot {
      scene.is_within(inner, outer)
        == if inner == slot {
          outer == slot or before.is_within(parent, outer)
        } else {
          before.is_within(inner, outer)
        }
    }
  }

  prove scene.is_tree()
  prove scene.is_stacked()
  prove scene.is_leveled()
  prove scene.is_clipped()
}

internal proof fn closing_is_valid(scene: Scene, slot: Slot, before: Scene) {
  require before.is_valid(), slot != 0, scene.has_closed(slot, before)
  claim scene.is_valid()

  prove every inner: Slot {
    every outer: Slot {
      scene.is_within(inner, outer)
        == (before.is_within(inner, outer) and not before.is_within(inner, slot))
    }
  }

  prove scene.is_tree()
  prove scene.is_stacked()
}

internal proof fn restacking_is_valid(
  scene: Scene,
  slot: Slot,
  gap: Int,
  level: Int,
  before: Scene,
) {
  require before.is_valid(),
    before.is_open(slot),
    slot != 0,
    before.is_gap(gap, before.at(slot).parent)
  require before.suits_level(gap, before.at(slot).parent, level)
  require scene.has_restacked(slot, gap, level, before), scene.has_no_ties()
  claim scene.is_valid()

  prove every inner: Slot {
    every outer: Slot {
      scene.is_within(inner, outer) == before.is_within(inner, outer)
    }
  }

  prove scene.is_tree()
  prove scene.is_stacked()
}

// The first half of a swap: `back` has gone to the end of the family of `front`, its sibling.
internal spec fn Scene.has_overtaken(
  self,
  back: Slot,
  front: Slot,
  end: Int,
  before: Scene,
) -> Bool {
  before.is_child(back, before.at(front).parent)
    and before.is_child(front, before.at(back).parent)
    and before.at(back).level == before.at(front).level
    and before.is_behind(back, front)
    and before.is_end(end, front)
    and @has_restacked(back, end, before.at(back).level, before)
    and @keeps_positions(before.at(back).position, before)
}

internal proof fn swapping_leaves_gap(
  halfway: Scene,
  back: Slot,
  front: Slot,
  end: Int,
  before: Scene,
) {
  spec (start, parent) = (before.at(back).position, before.at(back).parent)

  require before.is_valid(), halfway.has_overtaken(back, front, end, before)

  claim halfway.is_gap(start, parent) and halfway.suits_level(start, parent, before.at(front).level)

  prove before.is_gap(start, parent)
  prove before.suits_level(start, parent, before.at(front).level)
}

// Restacking changes no panel's family, and those of two siblings share no member.
proof fn families_stay_apart(scene: Scene, a: Slot, b: Slot, before: Scene) {
  require before.is_valid(), a != b
  require before.is_child(a, before.at(b).parent), before.is_child(b, before.at(a).parent)
  require every slot: Slot { scene.keeps(slot, before) }
  claim every inner: Slot {
    every outer: Slot {
      scene.is_within(inner, outer) == before.is_within(inner, outer)
    }
  }

  claim every slot: Slot {
    not (before.is_within(slot, a) and before.is_within(slot, b))
  }
}

internal proof fn two_restacks_swap(
  scene: Scene,
  halfway: Scene,
  back: Slot,
  front: Slot,
  end: Int,
  before: Scene,
) {
  require before.is_valid(), halfway.has_overtaken(back, front, end, before)
  require scene.has_no_ties(), halfway.has_no_ties()
  require scene.has_restacked(front, before.at(back).position, before.at(front).level, halfway)
  claim scene.has_swapped(back, front, before) and scene.has_swapped(front, back, before)

  // No pixel changes hands in both halves of the swap.
  claim every p: Point {
    halfway.owner(p) == before.owner(p) or halfway.owner(p) == scene.owner(p)
  }

  families_stay_apart(halfway, back, front, before)
}

internal spec fn partner(slot: Slot, a: Slot, b: Slot) -> Slot {
  if slot == a { b } else if slot == b { a } else { slot }
}

internal proof fn swapping_permutes_children(
  scene: Scene,
  a: Slot,
  b: Slot,
  parent: Slot,
  before: Scene,
) {
  require before.is_valid(), a != b, scene.has_swapped(a, b, before)
  require before.is_child(a, before.at(b).parent), before.is_child(b, before.at(a).parent)
  claim every x: Slot {
    every y: Slot {
      if before.is_child(x, parent) and before.is_child(y, parent) {
        scene.is_behind(partner(x, a, b), partner(y, a, b)) == before.is_behind(x, y)
      }
    }
  }

  prove not before.is_within(a, b) and not before.is_within(b, a)
  prove every x: Slot {
    if before.is_child(x, parent) {
      before.is_within(x, a) == (x == a or before.is_within(parent, a))
        and before.is_within(x, b) == (x == b or before.is_within(parent, b))
    }
  }
}

internal proof fn swapping_twice_keeps_order(
  scene: Scene,
  swapped: Scene,
  a: Slot,
  b: Slot,
  before: Scene,
) {
  require before.is_valid(), a != b
  require before.is_child(a, before.at(b).parent), before.is_child(b, before.at(a).parent)
  require swapped.has_swapped(a, b, before) or swapped.has_swapped(b, a, before)
  require scene.has_swapped(a, b, swapped)
  claim every x: Slot {
    every y: Slot { scene.keeps_order(x, y, before) }
  }

  families_stay_apart(swapped, a, b, before)
}

internal proof fn moving_is_valid(scene: Scene, slot: Slot, dx: Int, dy: Int, before: Scene) {
  require before.is_valid(), slot != 0, scene.has_shifted(slot, dx, dy, before)
  require every member: Slot {
    if before.is_within(member, slot) { scene.is_cut_by_parent(member) }
  }

  claim scene.is_valid()

  prove every inner: Slot {
    every outer: Slot {
      scene.is_within(inner, outer) == before.is_within(inner, outer)
    }
  }

  prove scene.is_stacked()
}

// A pixel keeps its owner unless one family wins or loses it.
internal spec fn Scene.keeps_other_owners(self, head: Slot, before: Scene) -> Bool {
  every p: Point {
    @is_within(@owner(p), head)
      or before.is_within(before.owner(p), head)
      or @owner(p) == before.owner(p)
  }
}

// What a family has won came from the panels that are now behind it, and what it has lost has gone
// to those before `heirs_end`.
internal spec fn Scene.has_traded(self, head: Slot, heirs_end: Int, before: Scene) -> Bool {
  @keeps_other_owners(head, before) and every p: Point {
    (has_it, had_it) = (@is_within(@owner(p), head), before.is_within(before.owner(p), head))
    if has_it and not had_it {
      @frontmost(@at(head).position, p) == before.owner(p)
    } else if had_it and not has_it {
      @frontmost(heirs_end, p) == @owner(p)
    } else {
      true
    }
  }
}

// Both are so if the other panels keep their clips and their order.
internal proof fn only_one_family_trades(scene: Scene, head: Slot, heirs_end: Int, before: Scene) {
  require scene.is_valid(), before.is_valid()
  require every slot: Slot {
    scene.is_within(slot, head) or before.is_within(slot, head) or scene.keeps(slot, before)
  }

  require every a: Slot {
    every b: Slot {
      scene.is_within(a, head) or scene.is_within(b, head) or scene.keeps_order(a, b, before)
    }
  }

  require every slot: Slot {
    if scene.is_open(slot) and before.is_open(slot) {
      scene.is_within(slot, head) == before.is_within(slot, head)
    }
  }

  require every slot: Slot {
    if before.is_open(head)
        and scene.is_open(slot)
        and not scene.is_within(slot, head)
        and scene.at(slot).position >= heirs_end {
      before.is_behind(head, slot)
    }
  }

  claim scene.has_traded(head, heirs_end, before)

  prove scene.keeps_other_owners(head, before)
  prove every p: Point {
    if scene.is_within(scene.owner(p), head) and not before.is_within(before.owner(p), head) {
      scene.frontmost(scene.at(head).position, p) == before.owner(p)
    }
  }
}

// A pixel of a family's picture that showed before a move, and isn't cut off after it, still has
// the same member in front.
internal spec fn Scene.keeps_members(self, head: Slot, dx: Int, dy: Int, before: Scene) -> Bool {
  (every slot: Slot { @is_within(slot, head) == before.is_within(slot, head) }) and every p: Point {
    source = before.owner(p.shifted(-dx, -dy))
    if @at(head).clip.has(p) and before.is_within(source, head) {
      @is_front_member(source, head, p)
    } else {
      true
    }
  }
}

internal spec fn Scene.is_front_member(self, slot: Slot, head: Slot, p: Point) -> Bool {
  @at(slot).clip.has(p) and every other: Slot {
    if @is_within(other, head) and @at(other).clip.has(p) { not @is_behind(slot, other) }
  }
}

proof fn clip_moves_too(scene: Scene, slot: Slot, head: Slot, dx: Int, dy: Int, before: Scene) {
  require scene.is_valid(),
    before.is_valid(),
    scene.has_shifted(head, dx, dy, before),
    before.is_within(slot, head)
  claim every p: Point {
    if scene.at(head).clip.has(p) and before.at(head).clip.has(p.shifted(-dx, -dy)) {
      scene.at(slot).clip.has(p) == before.at(slot).clip.has(p.shifted(-dx, -dy))
    }
  }

  decreases before.at(slot).depth

  if slot != head {
    clip_moves_too(scene, before.at(slot).parent, head, dx, dy, before)
  }
}

internal proof fn moving_keeps_members(scene: Scene, head: Slot, dx: Int, dy: Int, before: Scene) {
  require scene.is_valid(), before.is_valid(), scene.has_shifted(head, dx, dy, before)
  claim scene.keeps_members(head, dx, dy, before)

  family_is_inside(before, head)
  prove every slot: Slot {
    if before.is_within(slot, head) {
      every p: Point {
        if scene.at(head).clip.has(p) and before.at(head).clip.has(p.shifted(-dx, -dy)) {
          scene.at(slot).clip.has(p) == before.at(slot).clip.has(p.shifted(-dx, -dy))
        }
      }
    }
  } by {
    clip_moves_too(scene, slot, head, dx, dy, before)
  }
}

internal proof fn restacking_keeps_members(scene: Scene, head: Slot, before: Scene) {
  require scene.has_no_ties(), scene.has_only_restacked(head, scene.at(head).level, before)
  claim scene.keeps_members(head, 0, 0, before)
}

// Where a pixel of a panel was, before a family moved by dx and dy.
internal spec fn Scene.source(self, slot: Slot, p: Point, head: Slot, dx: Int, dy: Int) -> Point {
  if @is_within(slot, head) { p.shifted(-dx, -dy) } else { p }
}

internal spec fn Scene.distance_moved(self, slot: Slot, before: Scene) -> (Int, Int) {
  (now, was) = (@at(slot).bounds, before.at(slot).bounds)
  (now.left - was.left, now.top - was.top)
}

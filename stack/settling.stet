// Dealing with the pixels after a family has been moved, resized, hidden, shown or restacked.
//
// Each of those takes a snapshot, rearranges the panels, and then settles. That only works out
// which pixels the family has won and lost, and passes those on as damage.

part of stack

// How a family was before a change.
data Snapshot {
  head: Slot,
  family: Family,
  // These two are the head's.
  bounds: Rect,
  clip: Rect,
  shown: Region,
  stack: ProofOnly<Stack>,
}

inline fn Stack.snapshot(self, head: Slot, family: Family) -> Snapshot {
  proved require @is_valid() and @is_family(family, head) and head != 0
  claim result.is_valid() and result.head == head and identical(result.stack, self)

  Snapshot {
    head,
    family,
    bounds: @bounds(head),
    clip: @layers.clip(family.start),
    shown: @shown_by(family),
    stack: proof_only(self),
  }
}

// Returns how far a family's head has moved since a snapshot.
inline fn Stack.moved_since(self, before: Snapshot) -> (Int, Int) {
  bounds = @bounds(before.head)
  (bounds.left - before.bounds.left, bounds.top - before.bounds.top)
}

// Finishes a change to a family. What it has lost goes to the layers before `heirs_end`. Returns
// its pixels that are still good once they've been copied from where they were.
inline fn Stack.settle(edit self, take before: Snapshot, family: Family, heirs_end: Int) -> Region {
  spec head = (old before).head
  spec was = (old before).stack

  proved require @is_ready_to_settle(before, heirs_end) and @is_family(family, head)
  claim @is_valid() and @keeps_panels(was) and @scene() == (old self).scene()
  claim @carries_good(head, was) and @is_good_in(result, head)

  (dx, dy) = @moved_since(before)
  clip = @layers.clip(family.start)
  @changes.add(before.clip)
  if clip != before.clip { @changes.add(clip) }
  proof views_stay_cached(self, head, was)
  @trade_damage(family, heirs_end, take before.shown, dx, dy, proof_only(was.scene()))
}

// Works out the damage after a family's layers have changed, and its pictures and their damage have
// moved by dx and dy. What it has lost goes to the layers before `heirs_end`. Returns where its
// good pixels now belong.
//
// A pixel of the family's picture that shows both before and after belongs to the same member, so
// members that are still showing what they did needn't be looked at.
fn Stack.trade_damage(
  edit self,
  family: Family,
  heirs_end: Int,
  take shown_before: Region,
  dx: Int,
  dy: Int,
  before: ProofOnly<Scene>,
) -> Region {
  spec head = (old @layers).at(family.start).slot
  spec now = (old self).scene()

  proved require @is_arranged() and @is_family(family, head)
  proved require now.has_traded(head, heirs_end, before) and now.keeps_members(head, dx, dy, before)
  proved require heirs_end <= @layers.count()
  proved require every p: Point {
    shown_before.has(p) == before.is_within(before.owner(p), head)
  }

  proved require every slot: Slot {
    every p: Point {
      if @backlog.has(slot, p) { before.owner(now.source(slot, p, head, dx, dy)) == slot }
    }
  }

  claim every slot: Slot {
    every p: Point {
      @backlog.has(slot, p)
        == (slot != nobody
          and now.owner(p) == slot
          and (before.owner(now.source(slot, p, head, dx, dy)) != slot
            or (old @backlog).has(slot, p)))
    }
  }

  claim every p: Point {
    result.has(p) == (now.is_within(now.owner(p), head) and not @backlog.has(now.owner(p), p))
  }

  shown = @shown_by(family)
  had_damage = @backlog.size > 0
  if had_damage { @cover_damage(family.start, shown.without(shown_before)) }
  @give_away(heirs_end, shown_before.without(shown))
  prove every slot: Slot {
    every p: Point {
      @backlog.has(slot, p)
        == if now.is_within(slot, head) {
          (old @backlog).has(slot, p)
        } else {
          slot != nobody
            and now.owner(p) == slot
            and (before.owner(p) != slot or (old @backlog).has(slot, p))
        }
    }
  }

  var moved = take shown_before
  moved.shift(dx, dy)
  var kept = shown.intersection(moved)
  proof scene.family_is_inside(now, head)
  if had_damage {
    damaged = @trim_damage(family, Region.of(@layers.clip(family.start)))
    prove every slot: Slot {
      every p: Point {
        if now.is_within(slot, head) and @backlog.has(slot, p) {
          now.frontmost(family.end, p) == slot
        }
      }
    }

    @cover_damage(family.end, damaged.without(shown))
    kept.remove(damaged)
  }

  prove every slot: Slot {
    every p: Point {
      if now.is_within(slot, head) {
        @backlog.has(slot, p) == ((old @backlog).has(slot, p) and shown.has(p))
      }
    }
  }

  prove every p: Point {
    if shown.has(p) and moved.has(p) { now.owner(p) == before.owner(p.shifted(-dx, -dy)) }
  }

  prove every p: Point {
    if shown.has(p) { now.frontmost(family.end, p) == now.owner(p) }
  }

  prove every slot: Slot {
    every p: Point {
      if now.is_within(slot, head) and @backlog.has(slot, p) {
        moved.has(p) and now.owner(p) == slot
      }
    }
  }

  @give_away(family.end, shown.without(moved))
  kept
}

// Drops the part of a family's damage that's outside an area, and returns the rest.
inline fn Stack.trim_damage(edit self, family: Family, area: Region) -> Region {
  proved require @is_linked() and 0 <= family.start <= family.end <= @layers.count()
  claim @has_trimmed(family.start, family.end, area, result.rects, old @backlog)

  var damaged = List<Rect>()
  for position in family.start..family.end {
    invariant @has_trimmed(family.start, position, area, damaged, old @backlog)

    @backlog.keep_within(@layers.slot(position), area)
    @backlog.gather(@layers.slot(position), edit damaged)
  }

  Region.of_all(damaged)
}

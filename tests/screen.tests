// Takes a screen and its plain version through the same steps, and checks the rules after each.

import panes { Canvas, Length, Panel, PointerEvent, Rect, Screen }
import random
import ./helpers { Jammed }
import ./plain { Area, Desk }

// A pick chooses one of the open panels.
type Pick = u8
type Offset = Int where -4 <= it <= 11
type Side = Int where 0 <= it <= 9

data Place { x: Offset, y: Offset, width: Side, height: Side }

fn Place.rect(self, stretch: Int) -> Rect { Rect(@x * stretch, @y, @width * stretch, @height) }

fn Place.area(self, stretch: Int) -> Area {
  Area { x: @x * stretch, y: @y, width: @width * stretch, height: @height }
}

type Nudge = Int where -2 <= it <= 2
type Border = Int where 0 <= it <= 3

// There are few, so that siblings often share one.
const levels = [Int.min_value(), Int.min_value() + 1, -1, 0, 1, Int.max_value()]

type Rank = Int where 0 <= it < 6

// A sheet's owner fails, partway through its drawing, if the bit for its number % 8 is set.
type Broken = u8

type Step =
  | open(Pick, Place)
  | open_at_level(Pick, Place, Rank)
  | close(Pick)
  | nudge(Pick, Nudge, Nudge)
  | set_frame(Pick, Place, Border?)
  | raise(Pick)
  | lower(Pick)
  | place_above(Pick, Pick)
  | swap(Pick, Pick)
  | set_level(Pick, Rank)
  | hide(Pick)
  | show(Pick)
  | change(Pick, Place)
  | scroll(Pick, Place, Nudge, Nudge)
  | grab(Pick)
  | release_grab(Pick)
  | repaint
  | failed_repaint(Broken)

type Trial {
  // A panel's content is its sheet's number, which is also its index in `panels`.
  screen: Screen<Int>,
  panels: List<Panel>,
  desk: Desk,
  // The colors that have been in sight ever since they were painted, and where each one is.
  painted: Map<u32, Int> = Map(),
  copied: Int = 0,
  // The sheets that have had damage since the last repaint that succeeded, in the order to call
  // them.
  turns: List<Int> = [0],
  // The most that one repaint has had, so that a test can tell how far it reached.
  most_owners: Int = 0,
  most_strips: Int = 0,
}

fn Trial.new(width: Length, height: Length) -> Trial {
  screen = Screen(width, height, 0)
  Trial { panels: [screen.desktop], screen, desk: Desk(width, height) }
}

fn Trial.pick(self, pick: Pick) -> Int {
  var open = List<Int>()
  for number, sheet in @desk.sheets {
    if sheet.is_open { open.push(number) }
  }

  open[Int(pick) % open.size]
}

// Returns none if the pick is the desktop.
fn Trial.pick_movable(self, pick: Pick) -> Int? {
  sheet = @pick(pick)
  if sheet == 0 { none } else { sheet }
}

fn Trial.open(edit self, parent: Int, area: Area, level: Int = 0) {
  frame = Rect(area.x, area.y, area.width, area.height)
  @panels.push(@screen.open(@panels[parent], frame, @panels.size, level: level))
  @desk.open(parent, area, level)
}

fn Trial.change_all(edit self) {
  for number, sheet in copy @desk.sheets {
    if not sheet.is_open { continue }
    @screen.invalidate(@panels[number])
    @desk.change(number, Area { ..sheet.frame, x: 0, y: 0 })
  }
}

// Distances across the screen are multiplied by `stretch`.
fn Trial.take_step(edit self, step: Step, stretch: Int = 1) {
  match step {
    :open(pick, place) => @open(if pick < 128 { 0 } else { @pick(pick) }, place.area(stretch))
    :open_at_level(pick, place, rank) =>
      @open(if pick < 128 { 0 } else { @pick(pick) }, place.area(stretch), levels[rank])
    :close(pick) => if @pick_movable(pick) is some(sheet) {
      @screen.close(@panels[sheet])
      @give_up_turns(sheet)
      @desk.close(sheet)
    }
    :nudge(pick, dx, dy) => if @pick_movable(pick) is some(sheet) {
      frame = @desk.sheets[sheet].frame
      @screen.move(@panels[sheet], frame.x + dx * stretch, frame.y + dy)
      @desk.move(sheet, frame.x + dx * stretch, frame.y + dy)
    }
    :set_frame(pick, place, border) => if @pick_movable(pick) is some(sheet) {
      resizing: panes.Resizing = if border is some(size) { :keep_corner(size) } else { :redraw_all }
      @screen.set_frame(@panels[sheet], place.rect(stretch), resizing)
      @desk.set_frame(sheet, place.area(stretch), border)
    }
    :raise(pick) => if @pick_movable(pick) is some(sheet) {
      @screen.raise(@panels[sheet])
      @desk.restack(sheet, @desk.siblings(sheet).size)
    }
    :lower(pick) => if @pick_movable(pick) is some(sheet) {
      @screen.lower(@panels[sheet])
      @desk.restack(sheet, 0)
    }
    :place_above(pick, other) => if @pick_movable(pick) is some(sheet) {
      siblings = @desk.siblings(sheet)
      if siblings.is_empty() { return }
      at = Int(other) % siblings.size
      if @desk.sheets[sheet].level == @desk.sheets[siblings[at]].level {
        @screen.place_above(@panels[sheet], @panels[siblings[at]])
        @desk.restack(sheet, at + 1)
      } else {
        expect @screen.place_above(@panels[sheet], @panels[siblings[at]]) fails :other_level
      }
    }
    :swap(pick, other) => if @pick_movable(pick) is some(sheet) {
      siblings = @desk.siblings(sheet)
      if siblings.is_empty() { return }
      sibling = siblings[Int(other) % siblings.size]
      if @desk.sheets[sheet].level == @desk.sheets[sibling].level {
        @screen.swap(@panels[sheet], @panels[sibling])
        @desk.swap(sheet, sibling)
      } else {
        expect @screen.swap(@panels[sheet], @panels[sibling]) fails :other_level
      }
    }
    :set_level(pick, rank) => if @pick_movable(pick) is some(sheet) {
      @screen.set_level(@panels[sheet], levels[rank])
      @desk.set_level(sheet, levels[rank])
    }
    :hide(pick) => if @pick_movable(pick) is some(sheet) {
      @screen.hide(@panels[sheet])
      @desk.sheets[sheet].is_hidden = true
    }
    :show(pick) => if @pick_movable(pick) is some(sheet) {
      @screen.show(@panels[sheet])
      @desk.sheets[sheet].is_hidden = false
    }
    :change(pick, place) => {
      sheet = @pick(pick)
      @screen.invalidate(@panels[sheet], place.rect(stretch))
      @desk.change(sheet, place.area(stretch))
    }
    :scroll(pick, place, dx, dy) => {
      sheet = @pick(pick)
      @screen.scroll(@panels[sheet], place.rect(stretch), dx * stretch, dy)
      @desk.scroll(sheet, place.area(stretch), dx * stretch, dy)
    }
    :grab(pick) => {
      sheet = @pick(pick)
      if @desk.grabber is some(holder) and holder != sheet {
        expect @screen.grab(@panels[sheet]) fails :grab_held
      } else {
        @screen.grab(@panels[sheet])
        @desk.grabber = sheet
      }
    }
    :release_grab(pick) => {
      sheet = if pick < 192 { @desk.grabber else 0 } else { @pick(pick) }
      if @desk.grabber == sheet {
        @screen.release_grab(@panels[sheet])
        @desk.grabber = none
      } else {
        expect @screen.release_grab(@panels[sheet]) fails :grab_not_held
      }
    }
    :repaint => @check_repaint(0)
    :failed_repaint(broken) => @check_repaint(broken)
  }

  spots = @desk.redraw()
  @check_stacking()
  @check_visible_areas(spots)
  @check_copies(spots)
  @check_routing(spots)
  @check_turns(spots)
}

// The last takes the turn of each sheet of a family that's closed, from back to front.
fn Trial.give_up_turns(edit self, sheet: Int) {
  if @turns.find(sheet) is some(turn) { _ = @turns.swap_remove(turn) }
  for child in copy @desk.sheets[sheet].children { @give_up_turns(child) }
}

// A sheet gets the next turn when it first lacks a pixel that's in sight. Those that one step has
// damaged may come in any order, which they then have to keep.
fn Trial.check_turns(edit self, spots: [plain.Spot]) {
  damaged = Set.of(spots.filter(spot => not @painted.has(spot.color)).map(spot => spot.sheet))
  var twin = copy @screen, called = List<Int>()
  twin.repaint((number, edit _) => called.push(number))
  for sheet in called { @turns.push_unique(sheet) }
  expect Set.of(called) == damaged and called == @turns.filter(sheet => damaged.has(sheet))
}

fn Trial.check_stacking(self) {
  for number, sheet in @desk.sheets {
    panel = @panels[number]
    if sheet.is_open {
      expect @screen.children(panel) == sheet.children.map(child => @panels[child])
      expect @screen.level(panel) == sheet.level and @screen.is_hidden(panel) == sheet.is_hidden
    } else {
      expect @screen.children(panel) fails :closed
      expect @screen.level(panel) fails :closed
      expect @screen.is_hidden(panel) fails :closed
    }
  }
}

// Tries the pointer on each pixel, and just off each edge.
fn Trial.check_routing(self, spots: [plain.Spot]) {
  (width, height) = (@desk.width, @desk.height)
  for y in -1..=height {
    for x in -1..=width {
      delivery = @screen.route(PointerEvent { x, y, action: :move })
      got = delivery.map(each => (each.panel, each.x, each.y))
      if @desk.grabber is some(holder) {
        (left, top) = @desk.corner(holder)
        expect got == (@panels[holder], x - left, y - top)
      } else if 0 <= x < width and 0 <= y < height {
        spot = spots[y * width + x]
        expect got == (@panels[spot.sheet], spot.x, spot.y)
      } else {
        expect got is none
      }
    }
  }
}

// Each pixel is visible in just one panel, which is the topmost one there.
fn Trial.check_visible_areas(self, spots: [plain.Spot]) {
  var owners = List.filled(spots.size, -1)
  for sheet, panel in @panels {
    expect @screen.is_open(panel) == @desk.sheets[sheet].is_open
    if not @screen.is_open(panel) { continue }
    frame = @desk.sheets[sheet].frame
    expect @screen.frame(panel) == Rect(frame.x, frame.y, frame.width, frame.height)
    for at in addresses(@screen.visible(panel).rects, @desk.width) {
      expect owners[at] == -1
      owners[at] = sheet
    }
  }

  expect owners == spots.map(spot => spot.sheet)
}

fn addresses(rects: [Rect], width: Int) -> List<Int> {
  var all = List<Int>()
  for rect in rects {
    for y in rect.top..rect.bottom {
      for x in rect.left..rect.right { all.push(y * width + x) }
    }
  }

  all
}

// A pixel that has stayed in sight is right without a repaint, and was copied only if it moved.
fn Trial.check_copies(edit self, spots: [plain.Spot]) {
  var kept = Map<u32, Int>()
  for at, spot in spots {
    before = @painted.get(spot.color) else continue
    expect @screen.pixels()[at] == spot.color
    kept[spot.color] = at
    if at != before { @copied += 1 }
  }

  @painted = kept
  expect @screen.traffic().copied == @copied
}

fn is_broken(sheet: Int, broken: Broken) -> Bool { ((broken >> (sheet % 8)) & 1) == 1 }

// Whoever fails, owners are asked, once each, for just the pixels that weren't on the screen
// already. It ends up as a full redraw would leave it, but for the pixels of those who failed.
// Those aren't counted as painted, so the next repaint has to ask for them again.
fn Trial.check_repaint(edit self, broken: Broken) {
  spots = @desk.redraw()
  @check_turns(spots)
  var asked = List<u32>(), owners = Set<Int>(), failure: Int? = none
  @screen.repaint((number, edit canvas) => {
    expect not owners.has(number) and not canvas.damage.is_empty()
    owners.add(number)
    @most_strips = max(@most_strips, canvas.damage.rects.size)
    canvas.fill(far_and_wide, scribble)
    draw_sheet(@desk.sheets[number], edit canvas, edit asked)
    if is_broken(number, broken) {
      canvas.fill(far_and_wide, scribble)
      fail Jammed { owner: number }
    }
  }) catch jammed {
    failure = jammed.owner
  }

  expect failure == owners.keys().first_where(number => is_broken(number, broken))
  if failure is none { @turns.clear() }
  var missing = List<u32>()
  for at, spot in spots {
    if not @painted.has(spot.color) {
      missing.push(spot.color)
      if not is_broken(spot.sheet, broken) { @painted[spot.color] = at }
    }

    expect @screen.pixels()[at] == if @painted.has(spot.color) { spot.color } else { scribble }
  }

  expect asked.sorted() == missing.sorted()
  @most_owners = max(@most_owners, owners.size)
}

const scribble = 0xbad_bad

// Each owner tries to draw well outside its panel.
const far_and_wide = Rect(-999, -999, 9999, 9999)

fn draw_sheet(sheet: plain.Sheet, edit canvas: Canvas, edit asked: List<u32>) {
  expect canvas.bounds == Rect(0, 0, sheet.frame.width, sheet.frame.height)
  canvas.shade(far_and_wide, (x, y) => {
    color = sheet.picture[y * sheet.frame.width + x]
    asked.push(color)
    color
  })
}

fn run(steps: [Step]) {
  var trial = Trial(14, 10)
  for step in steps { trial.take_step(step) }
  trial.take_step(:repaint)
}

type Steps = List<Step> where it.size <= 40

test "a screen agrees with a full redraw" (steps: Steps) { run(steps) }

fn random_place(edit rng: random.Rng) -> Place {
  Place {
    x: rng.between(-3, 9),
    y: rng.between(-3, 6),
    width: rng.between(1, 9),
    height: rng.between(1, 9),
  }
}

// These steps use neither levels nor hiding.
fn random_step(edit rng: random.Rng) -> Step {
  pick = u8(rng.below(256))
  place = random_place(edit rng)
  match rng.below(32) {
    0..=2 => :open(pick, place)
    3 => :close(pick)
    4 | 5 => :change(pick, place)
    6..=9 => :nudge(pick, rng.between(-2, 2), rng.between(-2, 2))
    10 => :set_frame(pick, place, none)
    11 | 12 => :set_frame(pick, place, rng.between(0, 3))
    13 => :raise(pick)
    14 => :lower(pick)
    15 | 16 => :place_above(pick, u8(rng.below(256)))
    17..=19 => :scroll(pick, place, rng.between(-2, 2), rng.between(-2, 2))
    20 => :grab(pick)
    21 | 22 => :release_grab(pick)
    23 | 24 => :failed_repaint(pick)
    25 | 26 => :swap(pick, u8(rng.below(256)))
    else => :repaint
  }
}

// Generated lists tend to be short and to have tiny panels. These runs are long and crowded.
test "a crowded screen agrees with a full redraw" (seed: u32) {
  set_time_limit(120s)
  var rng = random.new(seed)
  run(List.filled_by(120, _ => random_step(edit rng)))
}

test "a crowded screen with levels and hiding agrees with a full redraw" (seed: u32) {
  set_time_limit(120s)
  var rng = random.new(seed)
  run(List.filled_by(120, _ => {
    (pick, rank) = (u8(rng.below(256)), rng.below(levels.size))
    match rng.below(25) {
      0..=2 => :open_at_level(pick, random_place(edit rng), rank)
      3 => :raise(pick)
      4 => :lower(pick)
      5 | 6 => :set_level(pick, rank)
      7 | 8 => :hide(pick)
      9..=12 => :show(pick)
      else => random_step(edit rng)
    }
  }))
}

// These screens are several blocks wide, so panels share blocks and move by more than one.
test "a wide screen agrees with a full redraw" (seed: u32) {
  set_time_limit(120s)
  var rng = random.new(seed)
  var trial = Trial(if rng.chance(0.3) { 64 } else { rng.between(33, 80) }, 8)
  for _ in 0..40 { trial.take_step(random_step(edit rng), rng.between(1, 9)) }
  trial.take_step(:repaint)
}

// The lamps cut the board into more strips than a region keeps the memory for, and there are more
// of them than the backlog keeps entries for.
test "a board of lamps agrees with a full redraw" (seed: u32) {
  set_time_limit(120s)
  var rng = random.new(seed), trial = Trial(70, 20)
  trial.open(0, Area { x: 1, y: 0, width: 68, height: 20 })
  for lamp in 0..300 {
    trial.open(1, Area { x: 1 + lamp % 30 * 2, y: lamp / 30 * 2, width: 1, height: 1 })
  }

  trial.take_step(:repaint)
  expect trial.most_strips > 256 and trial.most_owners > 64
  for _ in 0..3 {
    trial.change_all()
    trial.take_step(:failed_repaint(u8(rng.below(256))))
    trial.take_step(:nudge(1, rng.between(-2, 2), rng.between(-1, 1)))
    for _ in 0..3 { trial.take_step(random_step(edit rng), rng.between(1, 6)) }
    trial.take_step(:repaint)
  }
}

// These lamps cut the board into so many strips that it's halved as it's divided among them.
test "a board of lamps that's uncovered at once agrees with a full redraw" {
  set_time_limit(120s)
  (width, height) = each((120, 40), (40, 120))
  var trial = Trial(width, height)
  for _ in 0..2 { trial.open(0, Area { x: 0, y: 0, width, height }) }
  for lamp in 0..1200 {
    at = lamp * 7 % 1200 * 2
    trial.open(1, Area { x: at % width, y: at / width * 2, width: 1, height: 1 })
  }

  steps: List<Step> = [:repaint, :lower(2), :nudge(1, 1, 1), :raise(2), :close(2), :repaint]
  for step in steps { trial.take_step(step) }
  expect trial.most_strips > 1024
}

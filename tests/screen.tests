// Takes a screen and its plain version through the same steps, and checks the rules after each.

import panes { Panel, PointerEvent, Rect, Screen }
import random
import ./plain { Area, Desk, height, width }

// A pick chooses one of the open panels.
type Pick = u8
type Offset = Int where -4 <= it <= 11
type Extent = Int where 0 <= it <= 9

data Place { x: Offset, y: Offset, width: Extent, height: Extent }

fn Place.rect(self) -> Rect { Rect(@x, @y, @width, @height) }

fn Place.area(self) -> Area { Area { x: @x, y: @y, width: @width, height: @height } }

type Nudge = Int where -2 <= it <= 2
type Border = Int where 0 <= it <= 3

type Step =
  | open(Pick, Place)
  | close(Pick)
  | nudge(Pick, Nudge, Nudge)
  | set_frame(Pick, Place, Border?)
  | raise(Pick)
  | lower(Pick)
  | place_above(Pick, Pick)
  | change(Pick, Place)
  | scroll(Pick, Place, Nudge, Nudge)
  | grab(Pick)
  | release_grab(Pick)
  | repaint

type Trial {
  // A panel's content is its sheet's number, which is also its index in `panels`.
  screen: Screen<Int>,
  panels: List<Panel>,
  desk: Desk,
  // The colors that have been in sight ever since they were painted, and where each one is.
  painted: Map<u32, Int> = Map(),
  copied: Int = 0,
}

fn Trial.new() -> Trial {
  screen = Screen(width, height, 0)
  Trial { panels: [screen.desktop], screen, desk: Desk() }
}

fn Trial.pick(self, pick: Pick) -> Int {
  var open = List<Int>()
  for number, sheet in @desk.sheets {
    if sheet.is_open { open.push(number) }
  }

  open[Int(pick) % open.size]
}

// Returns none if the pick is the desktop.
fn Trial.pick_movable(self, pick: Pick) -> Int? {
  sheet = @pick(pick)
  if sheet == 0 { none } else { sheet }
}

fn Trial.take_step(edit self, step: Step) {
  match step {
    :open(pick, place) => {
      parent = if pick < 128 { 0 } else { @pick(pick) }
      @panels.push(@screen.open(@panels[parent], place.rect(), @panels.size))
      @desk.open(parent, place.area())
    }
    :close(pick) => if @pick_movable(pick) is some(sheet) {
      @screen.close(@panels[sheet])
      @desk.close(sheet)
    }
    :nudge(pick, dx, dy) => if @pick_movable(pick) is some(sheet) {
      frame = @desk.sheets[sheet].frame
      @screen.move(@panels[sheet], frame.x + dx, frame.y + dy)
      @desk.move(sheet, frame.x + dx, frame.y + dy)
    }
    :set_frame(pick, place, border) => if @pick_movable(pick) is some(sheet) {
      resizing: panes.Resizing = if border is some(size) { :keep_corner(size) } else { :redraw_all }
      @screen.set_frame(@panels[sheet], place.rect(), resizing)
      @desk.set_frame(sheet, place.area(), border)
    }
    :raise(pick) => if @pick_movable(pick) is some(sheet) {
      @screen.raise(@panels[sheet])
      @desk.restack(sheet, @desk.siblings(sheet).size)
    }
    :lower(pick) => if @pick_movable(pick) is some(sheet) {
      @screen.lower(@panels[sheet])
      @desk.restack(sheet, 0)
    }
    :place_above(pick, other) => if @pick_movable(pick) is some(sheet) {
      siblings = @desk.siblings(sheet)
      if siblings.is_empty() { return }
      at = Int(other) % siblings.size
      @screen.place_above(@panels[sheet], @panels[siblings[at]])
      @desk.restack(sheet, at + 1)
    }
    :change(pick, place) => {
      sheet = @pick(pick)
      @screen.invalidate(@panels[sheet], place.rect())
      @desk.change(sheet, place.area())
    }
    :scroll(pick, place, dx, dy) => {
      sheet = @pick(pick)
      @screen.scroll(@panels[sheet], place.rect(), dx, dy)
      @desk.scroll(sheet, place.area(), dx, dy)
    }
    :grab(pick) => {
      sheet = @pick(pick)
      if @desk.grabber is some(holder) and holder != sheet {
        expect @screen.grab(@panels[sheet]) fails :grab_held
      } else {
        @screen.grab(@panels[sheet])
        @desk.grabber = sheet
      }
    }
    :release_grab(pick) => {
      sheet = if pick < 192 { @desk.grabber else 0 } else { @pick(pick) }
      if @desk.grabber == sheet {
        @screen.release_grab(@panels[sheet])
        @desk.grabber = none
      } else {
        expect @screen.release_grab(@panels[sheet]) fails :grab_not_held
      }
    }
    :repaint => @check_repaint()
  }

  spots = @desk.redraw()
  @check_visible_areas(spots)
  @check_copies(spots)
  @check_routing(spots)
}

// Tries the pointer on each pixel, and just off each edge.
fn Trial.check_routing(self, spots: [plain.Spot]) {
  for y in -1..=height {
    for x in -1..=width {
      delivery = @screen.route(PointerEvent { x, y, action: :move })
      got = delivery.map(each => (each.panel, each.x, each.y))
      if @desk.grabber is some(holder) {
        (left, top) = @desk.corner(holder)
        expect got == (@panels[holder], x - left, y - top)
      } else if 0 <= x < width and 0 <= y < height {
        spot = spots[y * width + x]
        expect got == (@panels[spot.sheet], spot.x, spot.y)
      } else {
        expect got is none
      }
    }
  }
}

// Each pixel is visible in just one panel, which is the topmost one there.
fn Trial.check_visible_areas(self, spots: [plain.Spot]) {
  var owners = List.filled(spots.size, -1)
  for sheet, panel in @panels {
    expect @screen.is_open(panel) == @desk.sheets[sheet].is_open
    if not @screen.is_open(panel) { continue }
    frame = @desk.sheets[sheet].frame
    expect @screen.frame(panel) == Rect(frame.x, frame.y, frame.width, frame.height)
    for at in addresses(@screen.visible(panel).rects) {
      expect owners[at] == -1
      owners[at] = sheet
    }
  }

  expect owners == spots.map(spot => spot.sheet)
}

fn addresses(rects: [Rect]) -> List<Int> {
  var all = List<Int>()
  for rect in rects {
    for y in rect.top..rect.bottom {
      for x in rect.left..rect.right { all.push(y * width + x) }
    }
  }

  all
}

// A pixel that has stayed in sight is right without a repaint, and was copied only if it moved.
fn Trial.check_copies(edit self, spots: [plain.Spot]) {
  var kept = Map<u32, Int>()
  for at, spot in spots {
    before = @painted.get(spot.color) else continue
    expect @screen.pixels()[at] == spot.color
    kept[spot.color] = at
    if at != before { @copied += 1 }
  }

  @painted = kept
  expect @screen.traffic().copied == @copied
}

// The screen ends up as a full redraw would leave it, and owners are asked for just the pixels that
// weren't on it already. Each owner tries to draw well outside its panel.
fn Trial.check_repaint(edit self) {
  var asked = List<u32>()
  @screen.repaint((number, edit canvas) => {
    sheet = @desk.sheets[number]
    expect canvas.bounds == Rect(0, 0, sheet.frame.width, sheet.frame.height)
    canvas.fill(Rect(-99, -99, 999, 999), 0xbad_bad)
    canvas.shade(Rect(-99, -99, 999, 999), (x, y) => {
      color = sheet.picture[y * sheet.frame.width + x]
      asked.push(color)
      color
    })
  })

  colors = @desk.redraw().map(spot => spot.color)
  expect @screen.pixels() == colors
  expect asked.sorted() == colors.filter(color => not @painted.has(color)).sorted()
  for at, color in colors { @painted[color] = at }
}

fn run(steps: [Step]) {
  var trial = Trial()
  for step in steps { trial.take_step(step) }
  trial.take_step(:repaint)
}

type Steps = List<Step> where it.size <= 40

test "a screen agrees with a full redraw" (steps: Steps) { run(steps) }

fn random_step(edit rng: random.Rng) -> Step {
  pick = u8(rng.below(256))
  place = Place {
    x: rng.between(-3, 9),
    y: rng.between(-3, 6),
    width: rng.between(1, 9),
    height: rng.between(1, 9),
  }

  match rng.below(28) {
    0..=2 => :open(pick, place)
    3 => :close(pick)
    4 | 5 => :change(pick, place)
    6..=9 => :nudge(pick, rng.between(-2, 2), rng.between(-2, 2))
    10 => :set_frame(pick, place, none)
    11 | 12 => :set_frame(pick, place, rng.between(0, 3))
    13 => :raise(pick)
    14 => :lower(pick)
    15 | 16 => :place_above(pick, u8(rng.below(256)))
    17..=19 => :scroll(pick, place, rng.between(-2, 2), rng.between(-2, 2))
    20 => :grab(pick)
    21 | 22 => :release_grab(pick)
    else => :repaint
  }
}

// Generated lists tend to be short and to have tiny panels. These runs are long and crowded.
test "a crowded screen agrees with a full redraw" (seed: u32) {
  set_time_limit(120s)
  var rng = random.new(seed)
  run(List.filled_by(120, _ => random_step(edit rng)))
}

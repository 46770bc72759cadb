// The plain version of a screen, written from the spec. Each panel has a whole picture stored
// behind it, and the screen is redrawn from back to front, a pixel at a time. It calls none of the
// package.
//
// Each pixel of each picture has a color of its own, so one that's stale or misplaced always shows.

// A position is measured from the parent's corner.
pub data Area { x: Int, y: Int, width: Int, height: Int }

fn Area.has(self, x: Int, y: Int) -> Bool { @x <= x < @x + @width and @y <= y < @y + @height }

pub data Sheet {
  frame: Area,
  parent: Int,
  picture: List<u32>,
  level: Int = 0,
  // From back to front.
  children: List<Int> = [],
  is_open: Bool = true,
  is_hidden: Bool = false,
}

// What a pixel of the screen shows: the pixel at x, y of a sheet.
pub data Spot { sheet: Int, x: Int, y: Int, color: u32 }

// Sheets are numbered in the order they were opened, and the desktop is 0.
pub data Desk {
  width: Int,
  height: Int,
  sheets: List<Sheet> = [],
  grabber: Int? = none,
  last_color: u32 = 0,
}

pub fn Desk.new(width: Int, height: Int) -> Desk {
  var desk = Desk { width, height }
  picture = List.filled_by(width * height, _ => desk.new_color())
  desk.sheets.push(Sheet { frame: Area { x: 0, y: 0, width, height }, parent: 0, picture })
  desk
}

fn Desk.new_color(edit self) -> u32 {
  @last_color += 1
  @last_color
}

// Gives a sheet a new frame and picture. Where `source` names a pixel of the old picture, its color
// is kept.
fn Desk.repicture(edit self, sheet: Int, frame: Area, source: fn(Int, Int) -> (Int, Int)?) {
  before = copy @sheets[sheet]
  picture = List.filled_by(frame.width * frame.height, at => {
    (x, y) = source(at % frame.width, at / frame.width) else return @new_color()
    before.picture[y * before.frame.width + x]
  })

  @sheets[sheet].frame = frame
  @sheets[sheet].picture = picture
}

pub fn Desk.open(edit self, parent: Int, frame: Area, level: Int) {
  sheet = @sheets.size
  @sheets.push(Sheet { frame, parent, picture: [], level })
  @restack(sheet, @sheets[parent].children.size)
  @repicture(sheet, frame, (_, _) => none)
}

pub fn Desk.close(edit self, sheet: Int) {
  for child in copy @sheets[sheet].children { @close(child) }
  @sheets[sheet].is_open = false
  if @grabber == sheet { @grabber = none }
  @sheets[@sheets[sheet].parent].children.retain(child => child != sheet)
}

pub fn Desk.move(edit self, sheet: Int, x: Int, y: Int) {
  @sheets[sheet].frame = Area { ..@sheets[sheet].frame, x, y }
}

// With no border, the whole picture depends on the size.
pub fn Desk.set_frame(edit self, sheet: Int, frame: Area, border: Int?) {
  before = @sheets[sheet].frame
  is_same_size = before.width == frame.width and before.height == frame.height
  @repicture(sheet, frame, (x, y) => {
    if is_same_size { return (x, y) }
    margin = try border
    keeps_x =
      before.width == frame.width or (x + margin < before.width and x + margin < frame.width)
    keeps_y =
      before.height == frame.height or (y + margin < before.height and y + margin < frame.height)
    if keeps_x and keeps_y { (x, y) } else { none }
  })
}

// Returns the other children of a sheet's parent, from back to front.
pub fn Desk.siblings(self, sheet: Int) -> List<Int> {
  @sheets[@sheets[sheet].parent].children.filter(child => child != sheet)
}

// Leaves `behind` of a sheet's siblings behind it, or as near to that as its level allows.
pub fn Desk.restack(edit self, sheet: Int, behind: Int) {
  var order = @siblings(sheet)
  order.insert(behind, sheet)
  order.sort_by(child => @sheets[child].level)
  @sheets[@sheets[sheet].parent].children = order
}

pub fn Desk.swap(edit self, a: Int, b: Int) {
  for edit child in @sheets[@sheets[a].parent].children {
    if child == a { child = b } else if child == b { child = a }
  }
}

pub fn Desk.set_level(edit self, sheet: Int, level: Int) {
  if @sheets[sheet].level == level { return }
  @sheets[sheet].level = level
  @restack(sheet, @siblings(sheet).size)
}

pub fn Desk.change(edit self, sheet: Int, area: Area) {
  @repicture(sheet, @sheets[sheet].frame, (x, y) => if area.has(x, y) { none } else { (x, y) })
}

pub fn Desk.scroll(edit self, sheet: Int, area: Area, dx: Int, dy: Int) {
  frame = @sheets[sheet].frame
  whole = Area { ..frame, x: 0, y: 0 }
  @repicture(sheet, frame, (x, y) => {
    if not area.has(x, y) { return (x, y) }
    if area.has(x - dx, y - dy) and whole.has(x - dx, y - dy) { (x - dx, y - dy) } else { none }
  })
}

// Returns where a sheet's corner is on the screen.
pub fn Desk.corner(self, sheet: Int) -> (Int, Int) {
  if sheet == 0 { return (0, 0) }
  (x, y) = @corner(@sheets[sheet].parent)
  (x + @sheets[sheet].frame.x, y + @sheets[sheet].frame.y)
}

// Returns the screen's pixels, row by row.
pub fn Desk.redraw(self) -> List<Spot> {
  var spots = List.filled(@width * @height, Spot { sheet: 0, x: 0, y: 0, color: 0 })
  @paint(edit spots, 0, 0, 0, [])
  spots
}

// The ancestors are in the screen's positions.
fn Desk.paint(self, edit spots: List<Spot>, sheet: Int, left: Int, top: Int, ancestors: [Area]) {
  if @sheets[sheet].is_hidden { return }
  frame = @sheets[sheet].frame
  place = Area { ..frame, x: left + frame.x, y: top + frame.y }
  for at, color in @sheets[sheet].picture {
    (x, y) = (at % frame.width, at / frame.width)
    if ancestors.all(ancestor => ancestor.has(place.x + x, place.y + y)) {
      spots[(place.y + y) * @width + place.x + x] = Spot { sheet, x, y, color }
    }
  }

  for child in @sheets[sheet].children {
    @paint(edit spots, child, place.x, place.y, ancestors + [place])
  }
}

// A font of capitals, digits and some punctuation, each 5 dots wide and 7 high. Each line of
// font.txt has a character and then its rows.

pub const glyph_width = 5
pub const glyph_height = 7
pub const advance = glyph_width + 1

// Has a bit for each dot, row by row from the lowest bit.
pub type Glyph { dots: u64 }

const source: Str = embed "font.txt"
const missing = parse_glyph("##### #...# #...# #...# #...# #...# #####")
const glyphs = parse_font()

fn parse_glyph(rows: Str) -> Glyph {
  var dots: u64 = 0
  for at, mark in rows.replace(" ", "").bytes {
    if mark == '#' { dots |= 1 << at }
  }

  Glyph { dots }
}

fn parse_font() -> [Glyph; 256] {
  var font = [missing; 256]
  font[Int(' ')] = Glyph { dots: 0 }
  for line in source.lines() {
    (name, rows) = line.cut(' ')
    character = name.char_list()[0]
    glyph = parse_glyph(rows else panic("a line of the font has rows"))
    font[Int(character)] = glyph
    font[Int(character.lower_ascii())] = glyph
  }

  font
}

// A small letter is shown as its capital, and a character that the font lacks as a box.
pub fn glyph(character: Char) -> Glyph { glyphs.get(Int(character)) else missing }

pub fn Glyph.has_dot(self, column: Int, row: Int) -> Bool {
  ((@dots >> (row * glyph_width + column)) & 1) == 1
}

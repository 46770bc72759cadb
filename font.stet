// A font of capitals, digits and some punctuation, each 5 dots wide and 7 high. Each line of
// font.txt has a character and then its rows.

pub const glyph_width = 5
pub const glyph_height = 7
pub const advance = glyph_width + 1

// Each row has a bit for each dot, from the left. The eighth is blank, so that they make a vector.
pub type Glyph { pub readonly rows: [u8; 8] }

const source: Str = embed "font.txt"
const missing = parse_glyph("##### #...# #...# #...# #...# #...# #####")
const glyphs = parse_font()

fn parse_glyph(rows: Str) -> Glyph {
  var glyph = Glyph { rows: [0; 8] }
  for at, mark in rows.replace(" ", "").bytes {
    if mark == '#' { glyph.rows[at / glyph_width] |= 1 << (at % glyph_width) }
  }

  glyph
}

fn parse_font() -> [Glyph; 256] {
  var font = [missing; 256]
  font[Int(' ')] = Glyph { rows: [0; 8] }
  for line in source.lines() {
    (name, rows) = line.cut(' ')
    character = name.char_list()[0]
    glyph = parse_glyph(rows else panic("a line of the font has rows"))
    font[Int(character)] = glyph
    font[Int(character.lower_ascii())] = glyph
  }

  font
}

// A small letter is shown as its capital, and a character that the font lacks as a box.
pub fn glyph(character: Char) -> Glyph { glyphs.get(Int(character)) else missing }

// Returns the glyph for the character that starts at a byte of the text, and that character's size.
pub inline fn glyph_at(text: Str, at: Int) -> (Glyph, Int) {
  if text[at] < 128 { return (glyphs[Int(text[at])], 1) }
  (character, size) = text.bytes.decode_char(at) else panic("a character starts there")
  (glyph(character), size)
}

// Writes labels on a picture.
import ./picture { Area, Picture, Pixel }

const glyph_rows = 9
const dot_size = 2

// The pixels from one character to the next.
const advance = 6 * dot_size

// The height of a digit in pixels. Letters such as g hang below that.
pub const digit_height = 7 * dot_size

// The sheet has bands of glyphs, and above each band is a line that names them.
const sheet: [u8] = embed "font.txt"

// The column and row of each dot in each character.
const glyphs: Map<Char, List<(Int, Int)>> = read_sheet()

fn read_sheet() -> Map<Char, List<(Int, Int)>> {
  var found = Map<Char, List<(Int, Int)>>()
  found[' '] = []
  text = sheet.utf8() else panic("the sheet is UTF-8")
  for band in text.lines().chunks(1 + glyph_rows) {
    names = band[0].replace(" ", "").char_list()
    for row, line in band[1..] {
      for index, dots in line.words().list() {
        for column, dot in dots.bytes {
          if dot == '#' { found.get_or_insert(names[index], []).push((column, row)) }
        }
      }
    }
  }

  found
}

pub fn width(text: Str) -> Int { text.char_count() * advance }

pub fn write(edit picture: Picture, text: Str, left: Int, top: Int, ink: Pixel) {
  for index, character in text.char_list() {
    dots = glyphs.get(character) else panic("labels only use the sheet's characters")
    for (column, row) in dots {
      x = left + index * advance + column * dot_size
      picture.fill(
        Area { left: x, top: top + row * dot_size, width: dot_size, height: dot_size },
        ink,
      )
    }
  }
}

// Reads the map as the class would, by its labels and its own ruler, and knows nothing of how
// chart.stet draws it. `lines` are the rows of a map's picture, from the ruler down.
import ./helpers { cells }

pub data Mapped { name: Text, symbol: Char, mile: Int, gap_label: Int? }

// The column and symbol of each islet that's drawn on a line, from west to east.
pub fn symbols_on(line: Str) -> List<(Int, Char)> {
  glyphs = line.char_list()
  var found = List<(Int, Char)>()
  for x in 1..glyphs.size - 1 {
    if glyphs[x - 1] == '▒' and glyphs[x + 1] == '▒' and "☼⌂@[]\"".char_list().has(glyphs[x]) {
      found.push((x, glyphs[x]))
    }
  }

  found
}

// The waves and the dotted lines run behind the labels.
fn without_sea(glyphs: [Char]) -> Text {
  var text = ""
  for glyph in glyphs {
    text.push_char(if glyph is '~' | '.' | '=' { ' ' } else { glyph })
  }

  text
}

// A gap's label is read with whatever touches it, as the class would read it.
pub fn islet_on(lines: [Text], y: Int) -> Mapped? {
  line = lines[y]
  symbols = symbols_on(line)
  if symbols.is_empty() {
    // The only other land is Knobble, or an island that hasn't been thrown.
    expect line.contains("▒▒") or not line.contains("▒")
    return none
  }

  [(x, symbol)] = symbols else panic("each islet should have a row to itself")
  Mapped {
    name: cells(without_sea(line.char_list()[x + 2..]))[0],
    symbol,
    mile: x - (lines[1].find_bytes("+---------+") else panic("no ruler")),
    gap_label: line.cut_text("▒").0.words().last()?.to_int(),
  }
}

// Every islet, from north to south.
pub fn islets_on(lines: [Text]) -> List<Mapped> {
  List.filled_by(lines.size, y => y).filter_map(y => islet_on(lines, y))
}

pub fn row_with(lines: [Text], label: Str) -> Int {
  expect lines.count(line => line.contains(label)) == 1
  lines.find_where(line => line.contains(label)) else panic("it was just counted")
}

// A chain's islets, which are an unbroken run of rows from its title outward from the giants.
pub fn chain_titled(lines: [Text], title: Str) -> List<Mapped> {
  var y = row_with(lines, title), found = List<Mapped>()
  outward = (y - row_with(lines, "The Two Stacks")).sign()
  expect islet_on(lines, y - outward) is none
  while islet_on(lines, y) is some(islet) {
    found.push(islet)
    y += outward
  }

  found
}

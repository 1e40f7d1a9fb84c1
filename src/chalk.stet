// Pictures made of colored characters, and how a row of them is printed.
import colors { ColorSupport }

pub const width = 78  // With its frame, the board fits an 80-column terminal.

// Each chalk has a color for terminals with 256 of them, and one for those with 16.
pub table Chalk | fine: Int | coarse: Int {
  white         | 255       | 97
  yellow        | 229       | 93
  green         | 151       | 92
  pink          | 218       | 95
  orange        | 216       | 91
  blue          | 117       | 96
  water         | 74        | 36
  wood          | 137       | 33
  smear         | 241       | 90
  dust          | 238       | 90
}

pub data Mark { glyph: Char, chalk: Chalk }

// A cell that's none is bare slate, where old smears show through. A space has been wiped clean.
pub type Row = List<Mark?>

pub data Picture { rows: List<Row> }

pub fn Picture.new(height: Size) -> Picture {
  Picture { rows: List.filled(height, List<Mark?>.filled(width, none)) }
}

// What falls beyond the edge of the board isn't drawn.
pub fn Picture.dot(edit self, x: Int, y: Int, glyph: Char, chalk: Chalk) {
  if 0 <= y < @rows.size and 0 <= x < @rows[y].size { @rows[y][x] = Mark { glyph, chalk } }
}

pub fn Picture.write(edit self, x: Int, y: Int, text: Str, chalk: Chalk) {
  for at, glyph in text.char_list() { @dot(x + at, y, glyph, chalk) }
}

pub fn Picture.write_centered(edit self, x: Int, y: Int, text: Str, chalk: Chalk) {
  @write(x - text.char_count() / 2, y, text, chalk)
}

// Draws several lines from the top left. They hide what's behind them, but their margins don't.
pub fn Picture.draw(edit self, x: Int, y: Int, art: Str, chalk: Chalk) {
  for down, line in art.lines() {
    @write(x + line.size - line.trim_start().size, y + down, line.trim(), chalk)
  }
}

// Draws several lines so that the last is on row y.
pub fn Picture.stand(edit self, x: Int, y: Int, art: Str, chalk: Chalk) {
  @draw(x, y + 1 - art.lines().size, art, chalk)
}

pub fn row_of(text: Str, chalk: Chalk) -> Row {
  var row: Row = []
  for glyph in text.chars { row.push(Mark { glyph, chalk }) }
  row
}

// Without color, a smeared letter would look like a fresh one, so it's shown as a speck.
fn plain_glyph(cell: Mark?) -> Char {
  mark = cell else return ' '
  match mark.chalk {
    :smear => '·'
    :dust => ' '
    else => mark.glyph
  }
}

pub fn plain(row: Row) -> Text {
  var line = ""
  for cell in row { line.push_char(plain_glyph(cell)) }
  line
}

// Returns the row as one line of output, on a slate background if the terminal has colors.
pub fn paint(row: Row, palette: ColorSupport) -> Text {
  if palette is :plain | :no_color { return plain(row) }

  is_coarse = palette == :ansi16
  var line: Text = if is_coarse { "\u{1b}[40m" } else { "\u{1b}[48;5;235m" }
  var in_hand: Chalk? = none
  for cell in row {
    mark = cell else Mark { glyph: ' ', chalk: :white }
    if mark.glyph != ' ' and in_hand != mark.chalk {
      line.add(
        if is_coarse { "\u{1b}[{mark.chalk.coarse}m" } else { "\u{1b}[38;5;{mark.chalk.fine}m" }
      )
      in_hand = mark.chalk
    }

    line.push_char(mark.glyph)
  }

  line + "\u{1b}[0m"
}

test "a drawing hides what's inside it, and is cut off at the edge" {
  var picture = Picture.new(1)
  picture.write(0, 0, "~~~~~~", :water)
  picture.draw(-2, -1, "above\n   ( ) \nbelow", :white)
  expect plain(picture.rows[0]).trim() == "~( )~~"
}

test "colors change only where the chalk does, and end with the line" {
  row = row_of("a b", :white) + row_of("c", :smear)
  expect paint(row, :ansi256) == "\u{1b}[48;5;235m\u{1b}[38;5;255ma b\u{1b}[38;5;241mc\u{1b}[0m"
  expect paint(row, :ansi16) == "\u{1b}[40m\u{1b}[97ma b\u{1b}[90mc\u{1b}[0m"
  expect paint(row, :no_color) == "a b·"
}

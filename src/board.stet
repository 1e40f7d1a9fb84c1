// The chalkboard: its frame, the lecturer's caption, and the smears that earlier pictures leave.
import random
import unicode/wrapping
import ./chalk { Chalk, Mark, Picture, Row, row_of, width }

pub const full_width = width + 2  // With the frame.
pub const picture_height = 17
pub const caption_height = 3
pub const trim_height = caption_height + 2  // The caption and the two rails.
const caption_width = 68

// A still is a frame that tells the story by itself. Only those are printed if the output can't be
// animated.
pub data Frame {
  heading: Text,
  picture: Picture,
  caption: Text,
  footing: Text,
  hold: Duration,
  is_still: Bool,
}

// What the eraser missed of one mark. Its age and lifetime are in frames.
data Smear { glyph: Char, age: Int = 0, lifetime: Int }

const longest_smear = 40

pub type Board { rng: random.Rng, last: Picture, smears: Map<(Int, Int), Smear> }

pub fn Board.new(seed: Int) -> Board {
  Board { rng: random.new(seed), last: Picture.new(0), smears: Map() }
}

// Rubs out the last picture, not very well, and returns the new one with the smears behind it.
pub fn Board.redraw(edit self, picture: Picture) -> Picture {
  for _, edit smear in @smears { smear.age += 1 }
  for y, row in @last.rows {
    for x, cell in row {
      // The sea is always moving, and would fog the whole board.
      if cell is some(mark) and mark.glyph != ' ' and mark.chalk != :water and @rng.chance(0.5) {
        is_stubborn = @rng.chance(0.3)
        lifetime = @rng.between(1, if is_stubborn { longest_smear } else { 6 })
        @smears[(x, y)] = Smear { glyph: mark.glyph, lifetime }
      }
    }
  }

  @smears.retain(
    ((x, y), smear) => smear.age < smear.lifetime
      and y < picture.rows.size
      and picture.rows[y][x] is none
  )
  @last = picture

  var smeared = copy picture
  for (x, y), smear in @smears {
    smeared.dot(x, y, smear.glyph, if smear.age < 2 { :smear } else { :dust })
  }

  smeared
}

pub fn wrap(text: Str, columns: Int) -> List<Text> {
  wrapping.at_spaces(text, F64(columns), word => F64(word.char_count()))
}

pub fn caption_lines(caption: Str) -> List<Text> { wrap(caption, caption_width) }

const lecturer = `
   ,-.  /
  (o-o)/
  /|Y|
  `

fn lectern(caption: Str) -> Picture {
  var picture = Picture.new(caption_height)
  picture.draw(1, 0, lecturer, :orange)
  for y, line in caption_lines(caption) {
    picture.write(width - caption_width - 1, y, line, :yellow)
  }

  picture
}

fn rail(left: Str, label: Str, right: Str) -> Row {
  row_of("{left}═ ", :wood)
    + row_of(label, :white)
    + row_of(" {"═".repeat(width - 3 - label.char_count())}{right}", :wood)
}

// Returns the whole board, from the top rail to the bottom one.
pub fn Frame.rows(self) -> List<Row> {
  var rows: List<Row> = [rail("╔", @heading, "╗")]
  for row in @picture.rows + lectern(@caption).rows {
    rows.push(row_of("║", :wood) + row + row_of("║", :wood))
  }

  rows.push(rail("╚", @footing, "╝"))
  rows
}

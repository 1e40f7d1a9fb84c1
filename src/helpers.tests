// What the tests of several pages share.
import ./archipelago { Archipelago, OpeningAngle }
import ./board { Frame }
import ./chalk
import ./pages { Booklet }
import ./skipping { Angle, Chain }

pub fn lines_of(frame: Frame) -> List<Text> { frame.picture.rows.map(row => chalk.plain(row)) }

pub fn text_of(frame: Frame) -> Text { lines_of(frame).join("\n") }

pub fn expect_calm(words: Str) {
  for sign in ["!", "??", "surpris", "wow", "gasp", "amaz", "astonish", "heavens", "giant"] {
    expect not words.lower_ascii().contains(sign)
  }
}

// The columns of a line, which are at least two spaces apart.
pub fn cells(line: Str) -> List<Text> {
  line.split_text("  ").list().filter(cell => not cell.is_blank()).map(cell => "{cell.trim()}")
}

// An angle for Flatsay to go with a later throw's. Any eighteen angles in a row cover all of them.
pub fn opening_for(angle: Angle) -> OpeningAngle { 15 + angle % 18 }

// Every way that a lesson can end if the class always asks for this angle: the islands in any
// order, and any number of them.
pub fn endings(angle: Angle) -> List<Archipelago> {
  var seas: List<Archipelago> = [Archipelago.new(opening_for(angle))], at = 0
  while at < seas.size {
    for island in seas[at].whole_islands() {
      var sea = copy seas[at]
      sea.throw(island, angle)
      seas.push(sea)
    }

    at += 1
  }

  seas
}

// What a chain's islets should be called. This doesn't ask `Chain.islet_name`, which it checks.
pub fn islet_names(chain: Chain) -> List<Text> {
  if chain.islets.size == 1 { return ["{chain.island.title}"] }
  chain.island.lots()[..chain.islets.size].map(lot => "{lot.islet}")
}

// A booklet's pages, each of which has to fit the window with what's printed below it.
pub fn pages_of(take booklet: Booklet, window_rows: Int) -> List<Frame> {
  var found = List<Frame>()
  while not booklet.unread.is_empty() {
    page = booklet.next_page(window_rows)
    is_last = booklet.unread.is_empty()
    expect page.rows().size + (if is_last and booklet.ends_lesson { 1 } else { 2 }) <= window_rows
    expect page.footing == if is_last { booklet.whole.footing[..] } else { "Continued" }
    expect board.caption_lines(page.caption).size <= board.caption_height
    found.push(page)
  }

  found
}

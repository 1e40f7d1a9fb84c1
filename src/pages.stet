// Splits the register or the map into pages that fit a window.
import ./board { Frame }
import ./chalk { Picture, Row }

pub const fewest_rows = 24  // A shorter window gets the pages of one this tall.

// Rows that have to stay on one page.
pub type Block = List<Row>

// Cuts blocks of these heights from the top of the rows.
pub fn cut(rows: [Row], heights: [Int]) -> List<Block> {
  var blocks = List<Block>(), top = 0
  for height in heights {
    blocks.push(copy rows[top..top + height])
    top += height
  }

  blocks
}

// A board that may be too tall for the window. It's taken a page at a time, since the window can be
// resized between pages.
pub data Booklet {
  whole: Frame,
  head: Block,  // This is repeated on every page.
  unread: List<Block>,
  early_caption: Text,  // For each page but the last.
  ends_lesson: Bool,
  is_begun: Bool = false,
}

// How many of the blocks go on a page with room for this many rows. There's always at least one.
fn count_that_fit(blocks: [Block], room: Int) -> Size {
  var count = 1
  while count < blocks.size and blocks[..count + 1].sum(block => block.size) <= room { count += 1 }
  count
}

pub fn Booklet.next_page(edit self, window_rows: Int) -> Frame {
  require not @unread.is_empty()

  // Below a page go the prompt and the cursor's line, but the lesson's last page has no prompt.
  room = max(window_rows, fewest_rows) - board.trim_height - 2
  spare = if @ends_lesson { 1 } else { 0 }
  if not @is_begun and @whole.picture.rows.size <= room + spare {
    @unread.clear()
    return @whole
  }

  count = count_that_fit(@unread, room - @head.size)
  picture = Picture { rows: @head + @unread[..count].flat_map(block => block) }
  @unread.remove_range(0, count)
  @is_begun = true
  if @unread.is_empty() { return Frame { ..@whole, picture } }
  Frame { ..@whole, picture, caption: @early_caption, footing: "Continued" }
}

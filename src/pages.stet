// Splits the register or the map into pages that fit a window.
import ./board { Frame }
import ./chalk { Picture, Row }

const fewest_rows = 24  // A shorter window gets the pages of one this tall.

// Rows that have to stay on one page.
pub type Block = List<Row>

spec fn rows_of(blocks: [Block]) -> [Row] { blocks.flat_map(block => block) }

// Cuts the rows into blocks of these heights.
pub fn cut(rows: [Row], heights: [Int]) -> List<Block> {
  require heights.sum() == rows.size
  claim rows_of(result) == rows

  var blocks = List<Block>(), top = 0
  for at, height in heights {
    invariant top == heights[..at].sum() and rows_of(blocks) == rows[..top]

    blocks.push(copy rows[top..top + height])
    top += height
  }

  blocks
}

// A board that may be too tall for the window. It's taken a page at a time, since the window can be
// resized between pages.
pub data Booklet {
  whole: Frame,
  head: Block,  // This is repeated on every page.
  unread: List<Block>,
  early_caption: Text,  // For each page but the last.
  ends_lesson: Bool,
  is_begun: Bool = false,
}

// How many of the blocks go on a page with room for this many rows. There's always at least one.
fn count_that_fit(blocks: [Block], room: Int) -> Size {
  require not blocks.is_empty()
  claim 1 <= result <= blocks.size
  claim result == 1 or rows_of(blocks[..result]).size <= room

  var count = 1
  while count < blocks.size and blocks[..count + 1].sum(block => block.size) <= room { count += 1 }
  count
}

pub fn Booklet.next_page(edit self, window_rows: Int) -> Frame {
  require not @unread.is_empty()

  // Each page uses up at least one block, and leaves the rest in order.
  spec before = old @unread
  claim @unread.size < before.size and @unread == before[before.size - @unread.size..]

  // It shows the head and just those blocks, or else it's the only page and is the whole board.
  claim result.picture.rows == @head + rows_of(before[..before.size - @unread.size])
    or (not old @is_begun and @unread.is_empty() and result == @whole)
  claim @is_begun or @unread.is_empty()
  claim @head == old @head and @whole == old @whole and @ends_lesson == old @ends_lesson

  // Framed, it fits the window with what's printed below it, unless it's a single block.
  claim @unread.size == before.size - 1
    or result.picture.rows.size + 5 + (if @ends_lesson and @unread.is_empty() { 1 } else { 2 })
      <= max(window_rows, 24)

  // Below a page go the prompt and the cursor's line, but the lesson's last page has no prompt.
  room = max(window_rows, fewest_rows) - board.trim_height - 2
  spare = if @ends_lesson { 1 } else { 0 }
  if not @is_begun and @whole.picture.rows.size <= room + spare {
    @unread.clear()
    return @whole
  }

  count = count_that_fit(@unread, room - @head.size)
  picture = Picture { rows: @head + @unread[..count].flat_map(block => block) }
  @unread.remove_range(0, count)
  @is_begun = true
  if @unread.is_empty() { return Frame { ..@whole, picture } }
  Frame { ..@whole, picture, caption: @early_caption, footing: "Continued" }
}

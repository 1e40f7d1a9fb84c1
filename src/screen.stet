// Prints the lesson, always as whole lines. On a terminal, each frame goes over the one before it.
// Anywhere else, the stills go one below another.
import colors { ColorSupport }
import tasks
import terminal
import ./board { Board, Frame }
import ./chalk
import ./keyboard { Keyboard }
import ./reel { reading_time }

const line_time = 150ms  // For the register and the map, which are written a line at a time.
const looking_time = 4s  // For a still, whose picture and caption both arrive unseen.

pub data Preferences { stills: Bool, color: Bool, pause_percent: Size }

pub type Screen {
  seed: Int,
  slate: Board,
  palette: ColorSupport,
  may_animate: Bool,
  pause_percent: Size,
}

pub data Window { columns: Int, rows: Int }

// Returns none if the output isn't a terminal, or its size is unknown.
pub fn window() -> Window? {
  :ok(columns, rows) = Terminal.size(:output) else return none
  Window { columns, rows }
}

pub fn Window.is_too_narrow(self) -> Bool { @columns < board.full_width }

pub fn Screen.new(preferences: Preferences, seed: Int) -> Screen {
  found = terminal.palette(:output)
  Screen {
    seed,
    slate: Board.new(seed),
    palette: if preferences.color and found is :plain | :no_color { :ansi256 } else { found },
    may_animate: found != :plain and not preferences.stills,
    pause_percent: if Terminal.is_terminal(:output) { preferences.pause_percent } else { 0 },
  }
}

fn Screen.can_move_cursor(self) -> Bool { @palette != :plain }

fn Screen.paced(self, time: Duration) -> Duration { time * @pause_percent / 100 }

fn Screen.pause(self, time: Duration) {
  if @pause_percent > 0 { _ = tasks.sleep(@paced(time)) }
}

// The cursor can only go back over a frame that hasn't wrapped or scrolled off the top.
fn has_room_for(rows: [chalk.Row]) -> Bool {
  window() is some(found) and not found.is_too_narrow() and found.rows > rows.size
}

const line_start = "\u{1b}[G"  // Goes back over a line that's only partly typed.
const wipe_below = "\u{1b}[J"

// Goes back to the top of the last frame, and wipes any lines that have been typed below it.
fn rewind(height: Size, typed_lines: Size) -> Text {
  "\u{1b}[{height + typed_lines}F{if typed_lines > 0 { wipe_below } else { "" }}"
}

// Wipes whatever still shows below the board of a half-typed line that has been dropped.
fn Screen.wipe_unfinished(self) {
  if @can_move_cursor() { Stdout.write(line_start + wipe_below) }
}

fn Screen.draw_frames(edit self, frames: [Frame], edit keyboard: Keyboard) {
  var is_overwriting = false, typed_lines: Size = 0
  for frame in frames {
    rows = Frame { ..frame, picture: @slate.redraw(frame.picture) }.rows()
    is_animated = @may_animate and has_room_for(rows)
    if is_animated or frame.is_still {
      start = if is_animated and is_overwriting { rewind(rows.size, typed_lines) } else { "" }
      Console.print(start + rows.map(row => chalk.paint(row, @palette)).join("\n"))
      hold = if is_animated { frame.hold } else { reading_time(frame.caption) + looking_time }
      typed_lines = keyboard.pause(@paced(hold))
    }

    is_overwriting = is_animated
  }
}

// Plays a film whose frames are all one size. The last of them stays on the screen.
pub fn Screen.play(edit self, frames: [Frame], edit keyboard: Keyboard) {
  had_unfinished = keyboard.during_film((edit keys) => @draw_frames(frames, edit keys))
  if had_unfinished { @wipe_unfinished() }
}

// Plays a film on a board of its own, so that the next throw's smears are as they would have been.
pub fn Screen.play_aside(self, frames: [Frame], edit keyboard: Keyboard) {
  var aside = Screen { ..self, slate: Board.new(@seed) }
  aside.play(frames, edit keyboard)
}

// Writes up a page a line at a time, on a board that has been washed for once.
pub fn Screen.write_up(self, page: Frame) {
  for row in page.rows() {
    Console.print(chalk.paint(row, @palette))
    @pause(line_time)
  }

  @pause(page.hold)
}

// Wipes the lines that were echoed among a page's first `written` rows, and writes on to the end of
// `rows`. They would otherwise break the page, and push it out of the window.
fn mend(rows: [Text], written: Size, typed_lines: Size, window_rows: Int) {
  // The echo may have come just above the latest row, so that's written again. If it has pushed the
  // top rail out of the window, the whole page is.
  from = if written + typed_lines >= window_rows { 0 } else { max(written - 1, 1) }
  Console.print(rewind(written - from, typed_lines) + rows[from..].join("\n"))
}

fn Screen.needs_mending(self, typed_lines: Size) -> Bool { typed_lines > 0 and @can_move_cursor() }

fn Screen.write_rows(self, rows: [Text], window_rows: Int, edit keyboard: Keyboard) {
  // Even with no pauses, it takes a moment to see what has been typed.
  row_time = max(@paced(line_time), 1ms)
  start = if @can_move_cursor() { line_start } else { "" }
  Console.print(start + rows[0])
  for at in 1..rows.size {
    typed_lines = keyboard.pause(row_time)
    if @needs_mending(typed_lines) {
      mend(rows[..=at], at, typed_lines, window_rows)
    } else {
      Console.print(start + rows[at])
    }
  }
}

// Writes up a page that the class will turn.
pub fn Screen.write_page(self, page: Frame, window_rows: Int, edit keyboard: Keyboard) {
  rows = page.rows().map(row => chalk.paint(row, @palette))
  had_unfinished = keyboard.during_page(
    (edit keys) => @write_rows(rows, window_rows, edit keys),
    typed_lines => if @needs_mending(typed_lines) {
      mend(rows, rows.size, typed_lines, window_rows)
    },
  )
  if had_unfinished { @wipe_unfinished() }
}

// Says something to the class, below the board.
pub fn Screen.say(self, words: Str) {
  for line in board.wrap(words, chalk.width) {
    padded = " {line}".pad_end(board.full_width)
    Console.print(
      if @palette is :plain | :no_color {
        line
      } else {
        chalk.paint(chalk.row_of(padded, :yellow), @palette)
      }
    )
  }
}

// Prints the lesson, always as whole lines. On a terminal, each frame goes over the one before it.
// Anywhere else, the stills go one below another.
import colors { ColorSupport }
import tasks
import terminal
import ./board { Board, Frame }
import ./chalk
import ./keyboard { Keyboard }
import ./reel { reading_time }

const line_time = 150ms  // For the register and the map, which are written a line at a time.
const looking_time = 4s  // For a still, whose picture and caption both arrive unseen.
const lag = 20ms         // For the terminal to show what it has been sent.

pub data Preferences { stills: Bool, color: Bool, pause_percent: Size }

pub type Screen {
  seed: Int,
  slate: Board,
  palette: ColorSupport,
  may_animate: Bool,
  pause_percent: Size,
}

pub data Window { columns: Int, rows: Int }

// Returns none if the output isn't a terminal, or its size is unknown.
pub fn window() -> Window? {
  :ok(columns, rows) = Terminal.size(:output) else return none
  Window { columns, rows }
}

pub fn Window.is_too_narrow(self) -> Bool { @columns < board.full_width }

pub fn Screen.new(preferences: Preferences, seed: Int) -> Screen {
  found = terminal.palette(:output)
  Screen {
    seed,
    slate: Board.new(seed),
    palette: if preferences.color and found is :plain | :no_color { :ansi256 } else { found },
    may_animate: found != :plain and not preferences.stills,
    pause_percent: if Terminal.is_terminal(:output) { preferences.pause_percent } else { 0 },
  }
}

fn Screen.paced(self, time: Duration) -> Duration { time * @pause_percent / 100 }

fn Screen.pause(self, time: Duration) {
  if @pause_percent > 0 { _ = tasks.sleep(@paced(time)) }
}

// The cursor can only go back over a frame that hasn't wrapped or scrolled off the top.
fn has_room_for(rows: [chalk.Row]) -> Bool {
  window() is some(found) and not found.is_too_narrow() and found.rows > rows.size
}

const line_start = "\u{1b}[G"  // Goes back over a line that's only partly typed.
const wipe_below = "\u{1b}[J"

// Goes back to the top of the last frame, and wipes any lines that have been typed below it.
fn rewind(height: Size, typed_lines: Size) -> Text {
  "\u{1b}[{height + typed_lines}F{if typed_lines > 0 { wipe_below } else { "" }}"
}

// A half-typed line has usually been drawn over, so it mustn't become part of the next answer.
// Whatever still shows of it below the board is wiped.
fn Screen.drop_unfinished(self, edit keyboard: Keyboard) {
  if keyboard.drop_unfinished() and @palette != :plain { Stdout.write(line_start + wipe_below) }
}

// Plays a film whose frames are all one size. The last of them stays on the screen.
pub fn Screen.play(edit self, frames: [Frame], edit keyboard: Keyboard) {
  keyboard.catch_up()
  var is_overwriting = false, typed_lines: Size = 0
  for frame in frames {
    rows = Frame { ..frame, picture: @slate.redraw(frame.picture) }.rows()
    is_animated = @may_animate and has_room_for(rows)
    if is_animated or frame.is_still {
      start = if is_animated and is_overwriting { rewind(rows.size, typed_lines) } else { "" }
      Console.print(start + rows.map(row => chalk.paint(row, @palette)).join("\n"))
      hold = if is_animated { frame.hold } else { reading_time(frame.caption) + looking_time }
      typed_lines = keyboard.listen(@paced(hold))
    }

    is_overwriting = is_animated
  }

  if keyboard.is_echoed {
    _ = keyboard.listen(lag)
    @drop_unfinished(edit keyboard)
  }
}

// Plays a film on a board of its own, so that the next throw's smears are as they would have been.
pub fn Screen.play_aside(self, frames: [Frame], edit keyboard: Keyboard) {
  var aside = Screen { ..self, slate: Board.new(@seed) }
  aside.play(frames, edit keyboard)
}

// Writes up a page a line at a time, on a board that has been washed for once.
pub fn Screen.write_up(self, page: Frame) {
  for row in page.rows() {
    Console.print(chalk.paint(row, @palette))
    @pause(line_time)
  }

  @pause(page.hold)
}

// Writes up a page that the class will turn. What's typed meanwhile would break the page and push
// it out of the window, so it's wiped, and it's dropped so that it can't turn the page either.
pub fn Screen.write_page(self, page: Frame, window_rows: Int, edit keyboard: Keyboard) {
  keyboard.catch_up()
  lines = page.rows().map(row => chalk.paint(row, @palette))
  can_wipe = @palette != :plain
  start = if can_wipe { line_start } else { "" }
  Console.print(start + lines[0])
  for at in 1..=lines.size {
    // Even with no pauses, it takes a moment to see what has been typed.
    next = lines[at..].first_items(1)
    typed_lines = keyboard.listen(if next.is_empty() { lag } else { max(@paced(line_time), 1ms) })
    if can_wipe and typed_lines > 0 {
      // The echo may have come just above the latest row, so that's written again. If it has pushed
      // the top rail out of the window, the whole page is.
      from = if at + typed_lines >= window_rows { 0 } else { max(at - 1, 1) }
      Console.print(rewind(at - from, typed_lines) + lines[from..at + next.size].join("\n"))
    } else if next is [line] {
      Console.print(start + line)
    }
  }

  @drop_unfinished(edit keyboard)
  keyboard.forget()
}

// Says something to the class, below the board.
pub fn Screen.say(self, words: Str) {
  for line in board.wrap(words, chalk.width) {
    padded = " {line}".pad_end(board.full_width)
    Console.print(
      if @palette is :plain | :no_color {
        line
      } else {
        chalk.paint(chalk.row_of(padded, :yellow), @palette)
      }
    )
  }
}

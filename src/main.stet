// Gives the lesson: shows each throw, and asks the class for a suggestion before the next.
import cli
import io
import sockets { Signals }
import ./archipelago { Archipelago, OpeningAngle }
import ./board
import ./chart
import ./film
import ./keyboard { Interrupted, Keyboard }
import ./lesson { Lesson }
import ./register
import ./requests
import ./screen { Preferences, Screen, Window }
import ./trip_film

// A geography lesson on how the islands formed. It was gradual erosion.
data Options {
  seed: Int?,              // give the same lesson again
  flatsay: OpeningAngle?,  // throw Flatsay this many degrees above the water
  pauses: Size = 100,      // how long the pauses are, as a percentage
  stills: Bool,            // print the main frames one below another, and don't animate
  color: Bool,             // use color even in a pipe
}

Options is cli.Cli {
  seed as "--seed N", flatsay as "--flatsay ANGLE", pauses as "--pauses PERCENT"
}

const flatsay_wanted: LogLine =
  "--flatsay takes a whole number of degrees from 15 to 32, so that the pub is parted"

// Asks until something has been thrown, and returns false if it's time for the map instead.
fn ask(edit lesson: Lesson, edit keyboard: Keyboard, output: Screen) -> Bool {
  claim if succeeds and not result { last Lesson.answer returned :finished }
  claim if succeeds and result { last Lesson.answer returned :thrown }

  loop {
    for line in lesson.prompt() { output.say(line) }

    // Once the input has ended, nobody has anything to suggest, and the lesson runs to its end.
    typed = keyboard.next_line() else ""
    match lesson.answer(lesson.read(typed)) {
      :thrown => return true
      :trip(trip) => output.play_aside(trip_film.frames(lesson.sea, trip), edit keyboard)
      :finished => return false
      :remark(remark) => for line in remark { output.say(line) }
    }
  }
}

// Waits for the page to be turned, and returns false if the rest should follow without waiting.
fn wait_for_turn(edit keyboard: Keyboard, output: Screen) -> Bool {
  if keyboard.has_ended { return false }

  output.say("Enter to turn the page.")
  keyboard.next_line() is some(line) and requests.parse(line) != :finish
}

// Shows the register and the map in pages, and waits after each but the last.
fn close_in_pages(sea: Archipelago, first_window: Window, edit keyboard: Keyboard, output: Screen) {
  var booklets = [register.booklet(sea), chart.booklet(sea)], is_waiting = true
  for edit booklet in booklets {
    while not booklet.unread.is_empty() {
      window = screen.window() else first_window
      output.write_page(booklet.next_page(window.rows), window.rows, edit keyboard)
      if booklet.ends_lesson and booklet.unread.is_empty() { return }
      if is_waiting { is_waiting = wait_for_turn(edit keyboard, output) }
    }
  }
}

// Gives the whole lesson, from the first throw to the map.
pub fn teach(seed: Int, flatsay: OpeningAngle?, preferences: Preferences) {
  // The closing pages don't come while the class still has a turn.
  claim before Screen.write_up(_, _) { last ask returned false }
  claim before close_in_pages(_, _, _, _) { last ask returned false }

  var lesson = Lesson.new(seed, flatsay)
  var output = Screen.new(preferences, seed), keyboard = Keyboard.new()
  loop {
    output.play(film.latest_throw(lesson.sea, seed), edit keyboard)
    if not ask(edit lesson, edit keyboard, output) { break }
  }

  // Pages need somebody to turn them, and a window that they can fit.
  if keyboard.is_echoed and screen.window() is some(window) and not window.is_too_narrow() {
    close_in_pages(lesson.sea, window, edit keyboard, output)
  } else {
    output.write_up(register.frame(lesson.sea))
    output.write_up(chart.frame(lesson.sea))
  }
}

fn main() -> u8 {
  options = cli.read<Options>("islands") catch e {
    return cli.report(
      if e.name == "--flatsay" { cli.invalid("islands", flatsay_wanted) } else { e }
    )
  }

  if screen.window() is some(window) and window.is_too_narrow() {
    return io.report(
      2,
      "islands: the board needs {board.full_width} columns, and this window has {window.columns}",
    )
  }

  preferences = Preferences {
    stills: options.stills,
    color: options.color,
    pause_percent: options.pauses,
  }

  teach(options.seed else Random.below(10_000), options.flatsay, preferences) catch e {
    match e {
      Interrupted(_) => Signals.exit_with_signal(:int)
      io.Error(reason) => return io.report(1, "islands: {reason}")
    }
  }

  0
}

// Gives the lesson: shows each throw, and asks the class for a suggestion before the next.
import cli
import io
import ./board { Board, Frame }
import ./chalk
import ./chart
import ./film
import ./lesson { Lesson }
import ./register
import ./requests

// A geography lesson on how the islands formed. It was gradual erosion.
data Options {
  seed: Int?,  // give the same lesson again
}

Options is cli.Cli { seed as "--seed N" }

fn play(edit slate: Board, frames: [Frame]) {
  for frame in frames {
    picture = slate.redraw(frame.picture)
    if not frame.is_still { continue }
    for row in (Frame { ..frame, picture }).rows() { Console.print(chalk.plain(row)) }
  }
}

// Asks until something has been thrown, and returns false if it's time for the map instead.
fn ask(edit lesson: Lesson, edit input: io.Reader) -> Bool {
  while not lesson.is_over() {
    for line in lesson.prompt() { Console.print(line) }

    // Once the input has ended, nobody has anything to suggest, and the lesson continues.
    typed = input.read_line() else []
    match lesson.answer(requests.parse(typed.utf8_lossy())) {
      :thrown => return true
      :finished => return false
      :remark(remark) => for line in board.wrap(remark, chalk.width) { Console.print(line) }
    }
  }

  false
}

fn teach(seed: Int) {
  var lesson = Lesson.new(seed), slate = Board.new(seed), input = io.stdin()
  loop {
    play(edit slate, film.latest_throw(lesson.sea, seed))
    if not ask(edit lesson, edit input) { break }
  }

  for frame in [register.frame(lesson.sea), chart.frame(lesson.sea)] {
    for row in frame.rows() { Console.print(chalk.plain(row)) }
  }
}

fn main() -> u8 {
  options = cli.read<Options>("islands") catch e { return cli.report(e) }
  teach(options.seed else Random.below(10_000)) catch e { return io.report(1, "islands: {e}") }
  0
}

// A terminal at which the class types just as something is being printed. A scenario's terminal
// can't do that, since printing takes none of its time.
import io
import sim
import system { FakeEnv }
import tasks
import unix
import ../main { teach }
import ../screen { Preferences }
import ./reading { throws }

// `cues` has the keys that are typed during a print, by that print's place in `printed`.
shared type Classroom {
  printed: List<Text> = [],
  cues: Map<Int, Text>,
  answers: List<Text>,
  unread: List<u8> = [],
  mode: unix.InputMode = :normal,
  raw_keys: Text = "",  // These are typed in the instant that raw mode next begins.
}

// One of the answers is typed as each prompt appears.
fn Classroom.new(answers: [Text], take cues: Map<Int, Text>) -> Classroom {
  Classroom { cues, answers: answers.reversed() }
}

pub fn is_prompt(text: Str) -> Bool { text.contains("Enter to") }

pub fn is_board(text: Str) -> Bool { text.contains("═") or text.contains("║") }

Classroom is Console {
  fn print(edit self, t: Str) {
    expect @mode == :normal
    if is_prompt(t) and @answers.pop() is some(keys) { @unread.extend(keys) }
    if @cues.get(@printed.size) is some(keys) { @unread.extend(keys) }
    @printed.push(t)
  }

  fn line(edit self, l: LogLine) { @print("{l}") }
}

Classroom is Stdin {
  // Nobody types during a wait, so a read that finds nothing lasts until its time is up.
  fn read(edit self, max_bytes: Int) -> Stdin.read {
    line_end = @unread.find('\n')
    if @unread.is_empty() or (line_end is none and @mode != :raw) { return :timed_out }

    end = line_end else (@unread.size - 1)
    rest = @unread.split_off(min(end + 1, max_bytes))
    :ok(replace(edit @unread, rest))
  }

  fn read_into(edit self, edit into: [u8]) -> Stdin.read_into {
    :ok(bytes) = @read(into.size) else return :timed_out
    for at, byte in bytes { into[at] = byte }
    :ok(bytes.size)
  }

  fn open_file(self) -> Stdin.open_file { :stream }
  fn stat_file(self) -> Stdin.stat_file { :stream }
}

Classroom is Terminal {
  fn is_terminal(self, _of: unix.Stream) -> Bool { true }
  fn size(self, _of: unix.Stream) -> Terminal.size { :ok(80, 24) }
  fn set_exit_sequence(self, _bytes: [u8]) { panic("the lesson doesn't take over the screen") }
  fn redirect_output(self) -> Terminal.redirect_output { :done }
  fn restore_output(self) {}

  fn set_input_mode(edit self, mode: unix.InputMode) -> Terminal.set_input_mode {
    if mode == :raw { @unread.extend(replace(edit @raw_keys, "")) }
    :done(replace(edit @mode, mode))
  }
}

// Gives a lesson until it ends or is left waiting, and returns each thing that it printed.
pub fn in_class(
  preferences: Preferences,
  answers: [Text],
  cues: Map<Int, Text> = Map(),
  raw_keys: Str = "",
) -> List<Text> {
  var room = Classroom.new(answers, cues)
  room.raw_keys = raw_keys
  with Console, Stdin, Terminal = edit room,
      Env = FakeEnv { vars: Map.of_pairs([("TERM", "xterm"), ("NO_COLOR", "1")]) } {
    tasks.limit_waits(1h, () => teach(7, none, preferences)) catch io.Error { reason: :busy, .. } {}
  }

  expect room.mode == :normal
  room.printed
}

// A terminal hands over what it has at once, but the simulator would delay each read of a fake.
pub fn read_without_delay() { sim.set_max_delay(0ms) }

// What was thrown, and all that was said below the board.
pub fn course_of(printed: [Text]) -> List<Text> {
  throws(printed.join("\n")) + printed.filter(text => not is_board(text))
}

pub type Timing = at_first | midway | at_last

// Cues to type these keys once during each throw, trip and page of a lesson.
pub fn during_each_board(printed: [Text], timing: Timing, keys: Str) -> Map<Int, Text> {
  var cues = Map<Int, Text>(), first = 0
  for run in printed.chunks_by(text => is_board(text)) {
    offset = match timing {
      :at_first => 0
      :midway => run.size / 2
      :at_last => run.size - 1
    }

    if is_board(run[0]) { cues[first + offset] = keys }
    first += run.size
  }

  cues
}

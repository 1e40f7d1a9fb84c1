// The lines that the class types, and what becomes of a key that's pressed at each moment.
//
// When the input and the output are both terminals:
//
//   Typed                        A line with text    A bare Enter    Text with no Enter
//   at a prompt that waits       answers it          answers it      waits for Enter
//   just after its answer        is kept             is kept         as in what comes next
//   at a prompt answered ahead   is kept             is dropped      as in what comes next
//   during a throw or a trip     is kept             is dropped      is dropped at its end
//   during a page                is dropped          is dropped      is dropped at its end
//
// The lines that are kept answer the next prompts in order, but a page drops any that are left.
// Anywhere else, nothing is read early, and each prompt just takes the next line.
import io
import tasks

const lag = 20ms  // For a terminal to show what it has been sent, or send what has been typed.
const ctrl_c = 3
const ctrl_d = 4

// Ctrl-C has arrived as a key, and not as a signal.
pub data Interrupted {}

// `is_echoed` says that typing shows on the terminal that has the board.
pub type Keyboard {
  input: io.Reader,
  pub readonly is_echoed: Bool,
  pub readonly has_ended: Bool = false,
  typed_ahead: Deque<Text>,
  was_answered_ahead: Bool = false,  // The last prompt didn't have to wait.
}

pub fn Keyboard.new() -> Keyboard {
  Keyboard {
    input: io.stdin(),
    is_echoed: Terminal.is_terminal(:input) and Terminal.is_terminal(:output),
    typed_ahead: Deque(),
  }
}

fn Keyboard.read_line(edit self) -> Text? {
  line = @input.read_line()
  if line is none { @has_ended = true }
  line.map(bytes => bytes.utf8_lossy())
}

// Waits for a line, and returns none once the input has ended.
pub fn Keyboard.next_line(edit self) -> Text? {
  @was_answered_ahead = not @typed_ahead.is_empty()
  if @was_answered_ahead or @has_ended { @typed_ahead.pop_front() } else { @read_line() }
}

// Calls `play` to show a throw or a trip, and returns whether unfinished text was dropped after it.
pub fn Keyboard.during_film<E>(edit self, play: fn(edit Keyboard) fails E) -> Bool {
  if not @is_echoed {
    play(edit self)
    return false
  }

  @catch_up()
  play(edit self)
  _ = @pause(lag)
  @drop_unfinished()
}

// The same for a page, which is only shown when typing is echoed. Once it has been written, `mend`
// is told how many lines were echoed with its last row.
pub fn Keyboard.during_page<E>(
  edit self,
  write: fn(edit Keyboard) fails E,
  mend: fn(Size),
) -> Bool {
  @catch_up()
  write(edit self)
  mend(@pause(lag))
  had_unfinished = @drop_unfinished()
  @typed_ahead.clear()
  had_unfinished
}

// A pause in a film or a page. Returns how many lines were echoed, since they've moved the cursor.
pub fn Keyboard.pause(edit self, time: Duration) -> Size {
  @buffer_for(time)
  if not @is_echoed { return 0 }

  lines = @ready_lines()
  @keep_text(lines)
  lines.size
}

// Takes what was typed before a film or a page began, so that it isn't counted as new.
fn Keyboard.catch_up(edit self) {
  @buffer_for(lag)
  lines = @ready_lines()
  if @was_answered_ahead {
    @keep_text(lines)
  } else {
    for line in lines { @typed_ahead.push_back(line) }
  }
}

// An early Enter is only impatience, and mustn't cost the class its next turn.
fn Keyboard.keep_text(edit self, lines: [Text]) {
  for line in lines {
    if not line.is_blank() { @typed_ahead.push_back(line) }
  }
}

// A half-typed line has usually been drawn over, so it mustn't become part of the next answer.
// Returns whether there was one.
fn Keyboard.drop_unfinished(edit self) -> Bool {
  // A terminal only hands such text over in raw mode. That's left again without any wait.
  if not @has_ended and Terminal.set_input_mode(:raw) is :done(usual) {
    @buffer_ready()
    _ = Terminal.set_input_mode(usual)
  }

  // Whole lines may have come with it.
  lines = @ready_lines()
  @keep_text(lines)

  // If Ctrl-C or Ctrl-D was pressed in that instant, the terminal has left it to us.
  unfinished = copy @input.buffered()
  if unfinished.has(ctrl_c) { fail Interrupted {} }
  if unfinished == [ctrl_d] { @has_ended = true }
  @input.skip(unfinished.size)
  not unfinished.is_empty()
}

// Takes the whole lines that have been typed, without waiting for more.
fn Keyboard.ready_lines(edit self) -> List<Text> {
  // With no pause, or on a busy machine, the time can be up before anything has been read.
  @buffer_ready()
  var lines = List<Text>()
  while @input.buffered().has('\n') and @read_line() is some(line) { lines.push(line) }
  lines
}

// Waits for this long, and buffers whatever is echoed meanwhile.
fn Keyboard.buffer_for(edit self, time: Duration) {
  tasks.limit_waits(time, () => {
    while @is_echoed and @buffer_more() {}
    _ = tasks.sleep(time)
  }) catch io.Error { reason: :busy | :canceled, .. } {}
}

// Buffers all that the terminal has ready, without waiting for more.
fn Keyboard.buffer_ready(edit self) {
  loop {
    has_more = tasks.cancel_when(
      () => @buffer_more(),
      () => { _ = tasks.sleep(0s) },
    ) catch io.Error { reason: :busy | :canceled, .. } {
      false
    }

    if not has_more { return }
  }
}

// Waits for more input, and returns false once it has ended.
fn Keyboard.buffer_more(edit self) -> Bool {
  size = @input.buffered().size
  if @input.fill(size + 1) == size { @has_ended = true }
  not @has_ended
}

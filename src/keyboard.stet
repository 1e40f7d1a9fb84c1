// The lines that the class types, at the prompt or ahead of it.
import io
import tasks

const ctrl_c = 3
const ctrl_d = 4

// Ctrl-C has arrived as a key, and not as a signal.
pub data Interrupted {}

// `is_echoed` says that typing shows on the terminal that has the board.
pub type Keyboard {
  input: io.Reader,
  pub readonly is_echoed: Bool,
  pub readonly has_ended: Bool = false,
  typed_ahead: Deque<Text>,
  was_answered_ahead: Bool = false,  // The last prompt didn't have to wait.
}

pub fn Keyboard.new() -> Keyboard {
  Keyboard {
    input: io.stdin(),
    is_echoed: Terminal.is_terminal(:input) and Terminal.is_terminal(:output),
    typed_ahead: Deque(),
  }
}

fn Keyboard.read_line(edit self) -> Text? {
  line = @input.read_line()
  if line is none { @has_ended = true }
  line.map(bytes => bytes.utf8_lossy())
}

// Waits for a line, and returns none once the input has ended.
pub fn Keyboard.next_line(edit self) -> Text? {
  @was_answered_ahead = not @typed_ahead.is_empty()
  if @was_answered_ahead or @has_ended { @typed_ahead.pop_front() } else { @read_line() }
}

// Waits for more input, and returns false once it has ended.
fn Keyboard.buffer_more(edit self) -> Bool {
  size = @input.buffered().size
  if @input.fill(size + 1) == size { @has_ended = true }
  not @has_ended
}

// Buffers all that the terminal has ready, without waiting for more.
fn Keyboard.buffer_ready(edit self) {
  loop {
    has_more = tasks.cancel_when(
      () => @buffer_more(),
      () => { _ = tasks.sleep(0s) },
    ) catch io.Error { reason: :busy | :canceled, .. } {
      false
    }

    if not has_more { return }
  }
}

// Waits for this long, and returns the lines that have been echoed by then and not yet read.
fn Keyboard.echoed_lines(edit self, time: Duration) -> List<Text> {
  tasks.limit_waits(time, () => {
    while @is_echoed and @buffer_more() {}
    _ = tasks.sleep(time)
  }) catch io.Error { reason: :busy | :canceled, .. } {}

  if not @is_echoed { return [] }

  // With no pause, or on a busy machine, the time can be up before anything has been read.
  @buffer_ready()
  var lines = List<Text>()
  while @input.buffered().has('\n') and @read_line() is some(line) { lines.push(line) }
  lines
}

// Keeps all that was typed before a throw or a page began, so that it isn't counted as new. A bare
// Enter is only kept if it came at a prompt that waited.
pub fn Keyboard.catch_up(edit self) {
  if not @is_echoed { return }
  for line in @echoed_lines(20ms) {
    if not (line.is_blank() and @was_answered_ahead) { @typed_ahead.push_back(line) }
  }
}

// Waits through a pause, and returns how many lines were typed. They're kept too, except that a
// bare Enter is only impatience, and mustn't cost the class its next turn.
pub fn Keyboard.listen(edit self, time: Duration) -> Size {
  lines = @echoed_lines(time)
  for line in lines {
    if not line.is_blank() { @typed_ahead.push_back(line) }
  }

  lines.size
}

// Drops any text that has had no Enter, and returns whether there was some.
pub fn Keyboard.drop_unfinished(edit self) -> Bool {
  // A terminal only hands such text over in raw mode. That's left again without any wait.
  if not @has_ended and Terminal.set_input_mode(:raw) is :done(usual) {
    @buffer_ready()
    _ = Terminal.set_input_mode(usual)
  }

  _ = @listen(0s)

  // If Ctrl-C or Ctrl-D was pressed in that instant, the terminal has left it to us.
  unfinished = copy @input.buffered()
  if unfinished.has(ctrl_c) { fail Interrupted {} }
  if unfinished == [ctrl_d] { @has_ended = true }
  @input.skip(unfinished.size)
  not unfinished.is_empty()
}

// Drops the lines that have been kept for later prompts.
pub fn Keyboard.forget(edit self) { @typed_ahead.clear() }

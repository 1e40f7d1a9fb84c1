// How the boards are shown: in color or not, animated or as stills, and for how long.
import server/scenarios { run_command, start_command }
import ../main { on_machine, transcript }
import ./reading { caption_of, escape, has_smears }

with scenarios

// Runs a lesson of one throw, and returns what it printed and how long it took.
fn one_throw(arguments: Str, has_terminal: Bool = true) -> (Text, Duration) {
  start = Clock.monotonic()
  lesson = start_command("{arguments} --seed=1", piped_input: "map\n", has_terminal: has_terminal)
  expect lesson.wait_for_exit(1h) == 0
  (lesson.stdout(), Clock.monotonic() - start)
}

test "a pipe gets no escape codes unless it asks for color" {
  expect not transcript("map\n").contains(escape)
  on_machine(() => {
    colored = run_command("--color", input: "map\n").stdout
    expect colored.contains("{escape}[48;5;235m") and not colored.contains("{escape}[22F")
  })
}

test "NO_COLOR takes away a terminal's colors but not its animation" {
  set_time_limit(120s)
  (arguments, is_colored) = each(("", true), ("NO_COLOR=1", false), ("NO_COLOR=1 --color", true))
  on_machine(() => {
    (shown, _) = one_throw(arguments)
    expect shown.contains("{escape}[22F")
    expect shown.replace("{escape}[22F", "").contains(escape) == is_colored
  })
}

test "a terminal gets the animation, unless it's too small or stills were asked for" {
  set_time_limit(120s)
  (arguments, columns, rows, is_animated) =
    each(("", 80, 24, true), ("--stills", 80, 24, false), ("", 79, 24, false), ("", 80, 22, false))
  on_machine(() => {
    lesson = start_command(arguments, has_terminal: true)
    expect lesson.wait_for_exit(1s) is none  // It won't start in a window that's already narrow.
    lesson.resize(columns, rows)
    expect lesson.wait_for_exit(20s) is none
    expect not lesson.terminal_output().contains("Any suggestions?")

    expect lesson.wait_for_exit(5m) is none
    expect lesson.terminal_output().contains("Any suggestions?")
    expect lesson.terminal_output().contains("{escape}[22F") == is_animated

    lesson.type_text("map\n")
    lesson.close_input()
    expect lesson.wait_for_exit(1m) == 0
  })
}

test "the film leaves smears, and the closing pages are clean" {
  (film_part, some(closing)) =
    transcript("map\n").cut_text("THE REGISTER") else panic("no register")
  expect has_smears(film_part) and not has_smears(closing)
}

test "--pauses scales every pause, and a pipe has none" {
  set_time_limit(120s)
  mode = each("", "--stills")
  on_machine(() => {
    // Starting and exiting take a moment on the simulated machine.
    (shown, overhead) = one_throw("{mode} --pauses 0")
    expect overhead < 10ms and one_throw(mode, has_terminal: false).1 == overhead

    usual = one_throw(mode).1 - overhead
    expect usual > 1m and one_throw("{mode} --pauses 200").1 - overhead == usual * 2

    // Half of a frame's pause may be rounded up to a whole millisecond.
    (hurried, time) = one_throw("{mode} --pauses 50")
    expect hurried == shown
    expect usual <= (time - overhead) * 2 <= usual + 1ms * shown.count("╔")
  })
}

test "with --stills, the first close-up stays up until its caption can be read" {
  on_machine(() => {
    lesson = start_command("--stills", has_terminal: true)
    while not lesson.terminal_output().contains("More tea") {
      expect lesson.wait_for_exit(100ms) is none
    }

    shown = lesson.terminal_output()
    expect lesson.wait_for_exit(5s) is none
    expect lesson.terminal_output().count("╔") == shown.count("╔")
  })
}

test "without animation, every caption gets 45 ms a character" {
  set_time_limit(120s)
  on_machine(() => {
    lesson = start_command("NO_COLOR=1 --stills --seed=1", piped_input: "45\n", has_terminal: true)
    var shown_for = Map<Text, Duration>()
    while lesson.wait_for_exit(250ms) is none and not lesson.stdout().contains("THE REGISTER") {
      shown_for.get_or_insert(caption_of(lesson.stdout()), 0s) += 250ms
    }

    expect shown_for.size > 40
    for caption, time in shown_for { expect time >= 45ms * caption.char_count() }
  })
}

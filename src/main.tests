// These tests run the whole program, and look only at what it prints.
import server/scenarios { HostProcess, run_command, start_command }
import ./archipelago { OpeningAngle }
import ./helpers
import ./skipping { Angle }
import ./end_to_end/reading {
  caption_of, escape, first_prompt, has_smears, last_prompt, mapped, not_registered, page_prompt,
  rail_of, refusal, throws, trip_boards, watched,
}

pub const three_throws = "skillet 80\ndoily 20\nbannock 20\n"

// Runs a scene on a simulated machine, where the program is a command.
pub fn on_machine(scene: fn()) { scenarios.run(main, autostart: false, scene) }

// All that a piped lesson prints.
pub fn transcript(input: [u8], seed: Int = 1, options: Str = "") -> Text {
  var printed = ""
  on_machine(() => {
    run = run_command("--seed={seed} {options}", input: input)
    expect run.exit_code == 0 and run.stderr == ""
    printed = run.stdout
  })

  printed
}

// Starts a lesson on a terminal with this many rows.
pub fn start_lesson(rows: Int, mode: Str = "--stills --pauses 0") -> HostProcess {
  lesson = start_command("NO_COLOR=1 --seed=7 {mode}", has_terminal: true)
  lesson.resize(80, rows)
  lesson
}

// The last board, which has to be in a window of this height with the cursor's line below it.
pub fn page_in_view(lesson: HostProcess, rows: Int) -> Text {
  printed = lesson.stdout().replace("{escape}[G", "")
  in_view = printed.lines().last_items(rows - 1).join("\n")
  expect in_view.contains("╔")

  top = in_view.split_text("╔").last() else panic("a split has a part")
  (inside, some(below)) = top.cut_text("╝") else panic("no bottom rail")
  expect below == if lesson.exit_code() is none { "\n{page_prompt}" } else { "" }
  "╔{inside}╝"
}

// Presses Enter at each page, and returns all of the pages.
pub fn turn_pages(lesson: HostProcess, rows: Int) -> List<Text> {
  var pages = List<Text>()
  while lesson.wait_for_exit(1h) is none {
    pages.push(page_in_view(lesson, rows))
    expect pages.size < 10
    lesson.type_text("\n")
  }

  expect lesson.exit_code() == 0
  pages + [page_in_view(lesson, rows)]
}

test "suggestions are followed, and other lines throw nothing" with scenarios {
  printed = transcript("doily 33\natlantis\ndoily\nskillet 90\n70 bannock\nmap\n")
  expect throws(printed)[1..] == ["Doily 33", "Bannock 70"]
  expect printed.contains(refusal)
  expect printed.contains("Doily has been eroded already.")
  expect printed.contains("from 1 to 89")
}

test "with no input the lesson continues to its end, and a seed repeats it" with scenarios {
  printed = transcript("")
  expect throws(printed).size == 4
  expect transcript("\n\n\n") == printed
}

test "a line that isn't text is only unclear" with scenarios {
  expect transcript(concat([[0xff, 0x1b], "\nmap\n"])).contains(refusal)
}

test "nobody acts surprised" (angle: Angle, seed: Int) with scenarios {
  set_time_limit(120s)
  helpers.expect_calm(transcript("Giants!\nwow!\nknobble\nhelp\n0\nflatsay\n{angle}\n", seed))
}

test "a pipe gets no escape codes unless it asks for color" with scenarios {
  expect not transcript("map\n").contains(escape)
  on_machine(() => {
    colored = run_command("--color", input: "map\n").stdout
    expect colored.contains("{escape}[48;5;235m") and not colored.contains("{escape}[22F")
  })
}

test "a terminal gets the animation, unless it's too small or stills were asked for"
    with scenarios {
  set_time_limit(120s)
  (arguments, columns, rows, is_animated) =
    each(("", 80, 24, true), ("--stills", 80, 24, false), ("", 79, 24, false), ("", 80, 22, false))
  on_machine(() => {
    lesson = start_command(arguments, has_terminal: true)
    expect lesson.wait_for_exit(1s) is none  // It won't start in a window that's already narrow.
    lesson.resize(columns, rows)
    expect lesson.wait_for_exit(20s) is none
    expect not lesson.terminal_output().contains("Any suggestions?")

    expect lesson.wait_for_exit(5m) is none
    expect lesson.terminal_output().contains("Any suggestions?")
    expect lesson.terminal_output().contains("{escape}[22F") == is_animated

    lesson.type_text("map\n")
    lesson.close_input()
    expect lesson.wait_for_exit(1m) == 0
  })
}

test "each word for the end closes on the register and the map" with scenarios {
  printed = transcript("{each("map", "end", "quit", "q", "exit")}\ndoily 20\n")
  expect throws(printed).size == 1
  expect printed.count("THE REGISTER") == 1 and printed.count("REVISED FERRY TIMETABLE") == 1
}

test "after the fourth throw, the prompt is for a trip or the map" with scenarios {
  printed = transcript("\n\n\n\n")
  expect printed.count("Any suggestions?") == 3 and printed.count(last_prompt) == 1
  expect printed.contains("╝\n{last_prompt}╔═ THE REGISTER")
}

test "at the last prompt, Enter, a word for it or the map, or the end of the input closes the lesson"
    with scenarios {
  line = each("\n", "go on\n", "Next, please.\n", "map\n", "q\n")
  expect transcript("{three_throws}{line}visit morag\n") == transcript(three_throws)
}

test "at the last prompt, a suggestion is too late, and other lines get their usual answers"
    with scenarios {
  (line, remark) = each(
    ("30", "There is nothing left to erode."),
    ("doily", "There is nothing left to erode."),
    ("throw flatsay at 20", "There is nothing left to erode."),
    ("knobble", "Knobble is the wrong shape for erosion. It would go straight in."),
    ("doily 90", "Erosion takes place at a whole number of degrees, from 1 to 89."),
    ("giants", "Sea stacks. We have been over this."),
    ("xyzzy", refusal),
    ("visit atlantis", not_registered),
  )
  expect transcript("{three_throws}{line}\n")
    == transcript(three_throws).replace(last_prompt, "{last_prompt}{remark}\n{last_prompt}")
}

test "what was typed is never printed back" with scenarios {
  printed =
    transcript("xyzzy\ndoily xyzzy\n9xyzzy\nknobble xyzzy\ngiants xyzzy\n{escape}[2J\nmap\n")
  expect not printed.contains("xyzzy") and not printed.contains(escape)
  expect printed.count("Any suggestions?") == 7 and throws(printed).size == 1
}

test "a wrong option exits with 2, before the lesson begins" with scenarios {
  arguments = each("--giants", "--seed=x", "--pauses=-1", "doily")
  on_machine(() => {
    run = run_command(arguments)
    expect run.exit_code == 2 and run.stdout == "" and run.stderr.starts_with("islands: ")
  })
}

// Runs a lesson of one throw, and returns what it printed and how long it took.
fn one_throw(arguments: Str, has_terminal: Bool = true) -> (Text, Duration) {
  start = Clock.monotonic()
  lesson = start_command("{arguments} --seed=1", piped_input: "map\n", has_terminal: has_terminal)
  expect lesson.wait_for_exit(1h) == 0
  (lesson.stdout(), Clock.monotonic() - start)
}

test "NO_COLOR takes away a terminal's colors but not its animation" with scenarios {
  set_time_limit(120s)
  (arguments, is_colored) = each(("", true), ("NO_COLOR=1", false), ("NO_COLOR=1 --color", true))
  on_machine(() => {
    (shown, _) = one_throw(arguments)
    expect shown.contains("{escape}[22F")
    expect shown.replace("{escape}[22F", "").contains(escape) == is_colored
  })
}

test "--pauses scales every pause, and a pipe has none" with scenarios {
  set_time_limit(120s)
  mode = each("", "--stills")
  on_machine(() => {
    // Starting and exiting take a moment on the simulated machine.
    (shown, overhead) = one_throw("{mode} --pauses 0")
    expect overhead < 10ms and one_throw(mode, has_terminal: false).1 == overhead

    usual = one_throw(mode).1 - overhead
    expect usual > 1m and one_throw("{mode} --pauses 200").1 - overhead == usual * 2

    // Half of a frame's pause may be rounded up to a whole millisecond.
    (hurried, time) = one_throw("{mode} --pauses 50")
    expect hurried == shown
    expect usual <= (time - overhead) * 2 <= usual + 1ms * shown.count("╔")
  })
}

test "the prompt waits for as long as it takes" with scenarios {
  set_time_limit(120s)
  on_machine(() => {
    lesson = start_command("--stills", has_terminal: true)
    expect lesson.wait_for_exit(24h) is none
    expect throws(lesson.terminal_output()).size == 1

    lesson.type_text("doily 33\nmap\n")
    lesson.close_input()
    expect lesson.wait_for_exit(1h) == 0
    expect throws(lesson.terminal_output())[1..] == ["Doily 33"]
  })
}

test "the film leaves smears, and the closing pages are clean" with scenarios {
  (film_part, some(closing)) =
    transcript("map\n").cut_text("THE REGISTER") else panic("no register")
  expect has_smears(film_part) and not has_smears(closing)
}

test "with --stills, the first close-up stays up until its caption can be read" with scenarios {
  on_machine(() => {
    lesson = start_command("--stills", has_terminal: true)
    while not lesson.terminal_output().contains("More tea") {
      expect lesson.wait_for_exit(100ms) is none
    }

    shown = lesson.terminal_output()
    expect lesson.wait_for_exit(5s) is none
    expect lesson.terminal_output().count("╔") == shown.count("╔")
  })
}

test "without animation, every caption gets 45 ms a character" with scenarios {
  set_time_limit(120s)
  on_machine(() => {
    lesson = start_command("NO_COLOR=1 --stills --seed=1", piped_input: "45\n", has_terminal: true)
    var shown_for = Map<Text, Duration>()
    while lesson.wait_for_exit(250ms) is none and not lesson.stdout().contains("THE REGISTER") {
      shown_for.get_or_insert(caption_of(lesson.stdout()), 0s) += 250ms
    }

    expect shown_for.size > 40
    for caption, time in shown_for { expect time >= 45ms * caption.char_count() }
  })
}

test "\"please do\" doesn't throw Doily" with scenarios {
  printed = transcript("please do\ndo 30\nDO\ndo bannock\nmap\n", seed: 7)
  expect throws(printed) == ["Flatsay 23"]
  expect printed.count(refusal) == 4
}

test "shorter and longer beginnings of Doily throw it" with scenarios {
  expect throws(transcript("{each("d", "doi")} 20\nmap\n", seed: 7)) == ["Flatsay 23", "Doily 20"]
}

test "\"20deg\" is 20 degrees" with scenarios {
  printed = transcript(each("doily 20deg\n", "20Degrees doily\n"), seed: 7)
  expect throws(printed)[1] == "Doily 20" and printed.contains("15, 12, 9, 7, 5, 4 miles")
  expect printed == transcript("doily 20\n", seed: 7)
}

test "a unit doesn't excuse a bad angle" with scenarios {
  printed = transcript("doily {each("90deg", "20.5deg", "20x")}\nmap\n", seed: 7)
  expect throws(printed).size == 1 and printed.contains("a whole number of degrees")
}

test "a window of 79 columns is refused, unless the output is piped" with scenarios {
  on_machine(() => {
    lesson = start_command("--seed=7 --stills", has_terminal: true)
    lesson.resize(79, 24)
    expect lesson.wait_for_exit(1s) == 2
    expect lesson.terminal_output()
      == "islands: the board needs 80 columns, and this window has 79\r\n"

    piped = start_command("--seed=7", has_piped_output: true, has_terminal: true)
    piped.resize(79, 24)
    piped.close_input()
    expect piped.wait_for_exit(1s) == 0
    expect throws(piped.stdout()).size == 4 and piped.stdout().contains("Class dismissed")
  })
}

test "a lesson starts just when its lines fit the window, and --help always works" with scenarios {
  set_time_limit(120s)
  columns = each(1, 60, 79, 80, 81, 200)
  (arguments, piped_input) = each(("", none), ("--stills", none), ("--color", some("map\n".bytes)))
  on_machine(() => {
    lesson = start_command("NO_COLOR=1 {arguments}", piped_input: piped_input, has_terminal: true)
    lesson.resize(columns, 24)
    if columns >= 80 {
      expect lesson.wait_for_exit(1s) is none and lesson.stdout().contains("Good morning.")
      lesson.signal(:kill)
    } else {
      expect lesson.wait_for_exit(1s) == 2
      expect lesson.terminal_output().lines()
        == ["islands: the board needs 80 columns, and this window has {columns}"]
    }

    help = start_command("--help", has_terminal: true)
    help.resize(columns, 24)
    expect help.wait_for_exit(1s) == 0 and help.stdout().contains("--stills")
  })
}

test "at --flatsay 20, the captions, the map and the timetable follow that throw" with scenarios {
  printed = transcript("map\n", seed: 7, options: "--flatsay 20")
  (opening, some(_)) = printed.cut_text(first_prompt) else panic("no prompt")
  expect throws(opening) == ["Flatsay 20"] and opening.contains("begins to wear away, at 20°")
  expect opening.contains("15, 12, 9, 7, 5, 4 miles")

  expect printed.contains("FLATSAY CHAIN, 20°") and printed.contains("4 ▒⌂▒ Gunn's End")
  expect mapped(printed, :flatsay).last() == (52, '⌂')
  (_, some(timetable)) = printed.cut_text("7 miles, 42 minutes") else panic("no timetable")
  expect timetable.lines()[2].contains("15:00 > 15:42")
}

test "at --flatsay 30, the post office and the cottage stay with the right half of the pub"
    with scenarios {
  printed = transcript("visit miss pym\nmap\n", seed: 7, options: "--flatsay 30")
  expect printed.contains("19, 12, 7, 4 miles")
  [crossing, scene] = trip_boards(printed) else panic("there should be two boards")
  expect caption_of(crossing).starts_with("To Right Pub: 42 miles, 252 minutes.")
  for frame in [crossing, scene] {
    expect rail_of(frame)
      == "Right Pub: 2 sheep, 2½ buildings, 4 residents · Elsewhere: 36, 15½, 25"
  }

  (_, some(closing)) = printed.cut_text("THE REGISTER") else panic("no register")
  expect closing.lines()[5..8].map(line => helpers.cells(line[3..])[..2].join(": ")) == [
    "Right Pub: the right half of the pub",
    "\": the post office",
    "\": a cottage and two sheep",
  ]
  expect closing.contains("4 miles, 24 minutes")
}

test "--flatsay at the giants' own angle changes nothing, and at another only Flatsay"
    with scenarios {
  expect transcript("", seed: 7, options: "--flatsay 23") == transcript("", seed: 7)
  expect throws(transcript("\nmap\n", seed: 7, options: "--flatsay 20"))
    == ["Flatsay 20", "Bannock 31"]
}

test "--flatsay is thrown as it's given, and the giants' later choices are the same" (
  angle: OpeningAngle,
  seed: Int,
) with scenarios {
  set_time_limit(120s)
  typed = each("", "doily\nvisit the pub\n40\n")
  printed = transcript(typed, seed, options: "--flatsay {angle}")
  expect throws(printed) == ["Flatsay {angle}"] + throws(transcript(typed, seed))[1..]
  expect mapped(printed, :flatsay) == watched(printed, :flatsay)
}

test "a --flatsay that can't be used says what's wanted, and starts no lesson" with scenarios {
  value = each(" 0", " 90", " 20.5", " steep", "", " 14", " 33", " -20", " 20deg", "=", " --stills")
  on_machine(() => {
    run = run_command("--seed 7 --flatsay{value}")
    expect run.exit_code == 2 and run.stdout == ""
    expect run.stderr.starts_with(
      "islands: --flatsay takes a whole number of degrees from 15 to 32"
    )
  })
}

test "--help tells of --flatsay and its angles" with scenarios {
  on_machine(() => {
    line =
      run_command("--help").stdout.lines().first_where(line => line.contains("--flatsay ANGLE"))
    expect line is some(help) and help.contains("15 to 32")
  })
}

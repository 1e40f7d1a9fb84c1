// Whether a lesson starts, given its options and its window, and what --flatsay does to it.
import server/scenarios { run_command, start_command }
import ../archipelago { OpeningAngle }
import ../helpers
import ../main { on_machine, transcript }
import ./reading { caption_of, first_prompt, mapped, rail_of, throws, trip_boards, watched }

with scenarios

test "a wrong option exits with 2, before the lesson begins" {
  arguments = each("--giants", "--seed=x", "--pauses=-1", "doily")
  on_machine(() => {
    run = run_command(arguments)
    expect run.exit_code == 2 and run.stdout == "" and run.stderr.starts_with("islands: ")
  })
}

test "a window of 79 columns is refused, unless the output is piped" {
  on_machine(() => {
    lesson = start_command("--seed=7 --stills", has_terminal: true)
    lesson.resize(79, 24)
    expect lesson.wait_for_exit(1s) == 2
    expect lesson.terminal_output()
      == "islands: the board needs 80 columns, and this window has 79\r\n"

    piped = start_command("--seed=7", has_piped_output: true, has_terminal: true)
    piped.resize(79, 24)
    piped.close_input()
    expect piped.wait_for_exit(1s) == 0
    expect throws(piped.stdout()).size == 4 and piped.stdout().contains("Class dismissed")
  })
}

test "a lesson starts just when its lines fit the window, and --help always works" {
  set_time_limit(120s)
  columns = each(1, 60, 79, 80, 81, 200)
  (arguments, piped_input) = each(("", none), ("--stills", none), ("--color", some("map\n".bytes)))
  on_machine(() => {
    lesson = start_command("NO_COLOR=1 {arguments}", piped_input: piped_input, has_terminal: true)
    lesson.resize(columns, 24)
    if columns >= 80 {
      expect lesson.wait_for_exit(1s) is none and lesson.stdout().contains("Good morning.")
      lesson.signal(:kill)
    } else {
      expect lesson.wait_for_exit(1s) == 2
      expect lesson.terminal_output().lines()
        == ["islands: the board needs 80 columns, and this window has {columns}"]
    }

    help = start_command("--help", has_terminal: true)
    help.resize(columns, 24)
    expect help.wait_for_exit(1s) == 0 and help.stdout().contains("--stills")
  })
}

test "a --flatsay that can't be used says what's wanted, and starts no lesson" {
  value = each(" 0", " 90", " 20.5", " steep", "", " 14", " 33", " -20", " 20deg", "=", " --stills")
  on_machine(() => {
    run = run_command("--seed 7 --flatsay{value}")
    expect run.exit_code == 2 and run.stdout == ""
    expect run.stderr.starts_with(
      "islands: --flatsay takes a whole number of degrees from 15 to 32"
    )
  })
}

test "--help tells of --flatsay and its angles" {
  on_machine(() => {
    line =
      run_command("--help").stdout.lines().first_where(line => line.contains("--flatsay ANGLE"))
    expect line is some(help) and help.contains("15 to 32")
  })
}

test "at --flatsay 20, the captions, the map and the timetable follow that throw" {
  printed = transcript("map\n", seed: 7, options: "--flatsay 20")
  (opening, some(_)) = printed.cut_text(first_prompt) else panic("no prompt")
  expect throws(opening) == ["Flatsay 20"] and opening.contains("begins to wear away, at 20°")
  expect opening.contains("15, 12, 9, 7, 5, 4 miles")

  expect printed.contains("FLATSAY CHAIN, 20°") and printed.contains("4 ▒⌂▒ Gunn's End")
  expect mapped(printed, :flatsay).last() == (52, '⌂')
  (_, some(timetable)) = printed.cut_text("7 miles, 42 minutes") else panic("no timetable")
  expect timetable.lines()[2].contains("15:00 > 15:42")
}

test "at --flatsay 30, the post office and the cottage stay with the right half of the pub" {
  printed = transcript("visit miss pym\nmap\n", seed: 7, options: "--flatsay 30")
  expect printed.contains("19, 12, 7, 4 miles")
  [crossing, scene] = trip_boards(printed) else panic("there should be two boards")
  expect caption_of(crossing).starts_with("To Right Pub: 42 miles, 252 minutes.")
  for frame in [crossing, scene] {
    expect rail_of(frame)
      == "Right Pub: 2 sheep, 2½ buildings, 4 residents · Elsewhere: 36, 15½, 25"
  }

  (_, some(closing)) = printed.cut_text("THE REGISTER") else panic("no register")
  expect closing.lines()[5..8].map(line => helpers.cells(line[3..])[..2].join(": ")) == [
    "Right Pub: the right half of the pub",
    "\": the post office",
    "\": a cottage and two sheep",
  ]
  expect closing.contains("4 miles, 24 minutes")
}

test "--flatsay at the giants' own angle changes nothing, and at another only Flatsay" {
  expect transcript("", seed: 7, options: "--flatsay 23") == transcript("", seed: 7)
  expect throws(transcript("\nmap\n", seed: 7, options: "--flatsay 20"))
    == ["Flatsay 20", "Bannock 31"]
}

test "--flatsay is thrown as it's given, and the giants' later choices are the same" (
  angle: OpeningAngle,
  seed: Int,
) {
  set_time_limit(120s)
  typed = each("", "doily\nvisit the pub\n40\n")
  printed = transcript(typed, seed, options: "--flatsay {angle}")
  expect throws(printed) == ["Flatsay {angle}"] + throws(transcript(typed, seed))[1..]
  expect mapped(printed, :flatsay) == watched(printed, :flatsay)
}

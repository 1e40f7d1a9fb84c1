// Keys that are pressed before their prompt, on a terminal. The tests `with scenarios` type at a
// chosen time, and the others during a chosen print.
import server/scenarios { HostProcess, start_command }
import ../keyboard { Interrupted }
import ../main { on_machine, start_lesson, three_throws, turn_pages }
import ../screen { Preferences }
import ./classroom {
  Timing, course_of, during_each_board, in_class, is_board, is_prompt, read_without_delay,
}
import ./reading { escape, last_prompt, page_prompt, throws, trip_boards }

// A trip, a throw and two pages, after which the lesson is left waiting.
const class_answers: List<Text> = ["visit gunn\n", "80\n", "map\n", "\n"]

// Types at a prompt, and lets the lesson run until it waits again.
fn answer_prompt(lesson: HostProcess, keys: Str) {
  lesson.type_text(keys)
  expect lesson.wait_for_exit(1h) is none
}

// The same, but types as soon as these words have been shown, which has to be before a prompt.
fn type_during(lesson: HostProcess, words: Str, keys: Str) {
  while not lesson.stdout().contains(words) { expect lesson.wait_for_exit(500ms) is none }
  expect not lesson.stdout().ends_with(".\n")
  answer_prompt(lesson, keys)
}

type EnterCount = Int where 0 <= it <= 3

test "Enter that's pressed during a throw doesn't answer the next prompt" with scenarios {
  on_machine(() => {
    lesson = start_command("--stills", has_terminal: true)
    expect lesson.wait_for_exit(2s) is none
    lesson.type_text("\n\n\n")
    expect lesson.wait_for_exit(1h) is none
    expect throws(lesson.terminal_output()).size == 1
  })
}

test "on a terminal, the last prompt waits, even if Enter was pressed during the throw"
    with scenarios {
  on_machine(() => {
    lesson = start_lesson(24, "--stills")
    lesson.type_text(three_throws)
    while not lesson.stdout().contains("Fig. 4") { expect lesson.wait_for_exit(5s) is none }
    expect lesson.wait_for_exit(1s) is none
    lesson.type_text("\n")
    expect lesson.wait_for_exit(1h) is none and lesson.stdout().ends_with(last_prompt)

    lesson.type_text("\n")
    expect turn_pages(lesson, 24)[0].contains("THE REGISTER")
  })
}

test "on a terminal, each Enter that's typed at a prompt lets the lesson continue" with scenarios {
  set_time_limit(120s)
  on_machine(() => {
    lesson = start_command("--stills", has_terminal: true)
    expect lesson.wait_for_exit(1h) is none
    lesson.type_text("\n\n")
    expect lesson.wait_for_exit(1h) is none
    expect throws(lesson.stdout()).size == 3

    lesson.close_input()
    expect lesson.wait_for_exit(1h) == 0
  })
}

test "Enter changes nothing during any throw, trip or page, whatever the pauses" {
  set_time_limit(120s)
  preferences = Preferences {
    stills: each(false, true),
    color: false,
    pause_percent: each(0, 1, 100),
  }

  quiet = in_class(preferences, class_answers)
  expect throws(quiet.join("\n")) == ["Flatsay 23", "Bannock 80"]
    and quiet.count(text => is_prompt(text)) == 5
  expect quiet.any(text => text.contains("{escape}[22F")) == not preferences.stills

  for timing in Timing.all {
    cues = during_each_board(quiet, timing, "\n \n")
    expect course_of(in_class(preferences, class_answers, cues)) == course_of(quiet)
  }
}

test "Enter changes nothing as a prompt goes by that was answered ahead" {
  set_time_limit(120s)
  preferences = Preferences { stills: true, color: false, pause_percent: each(0, 100) }
  ahead = Map.of_pairs<Int, Text>([(0, each("visit gunn\n", "80\n"))])
  expect course_of(in_class(preferences, ["\n"], ahead))
    == course_of(in_class(preferences, [], ahead))
}

test "whenever it's typed during a throw, only a line with something on it is an answer"
    with scenarios {
  set_time_limit(120s)
  mode = each("", "--stills")
  (typed, thrown) = each(
    ("\n", ""),
    (" \n\n\n\n", ""),
    ("\ndoily 33\n\n", "Doily 33"),
    ("bannock 70\n\nskillet 5\n", "Bannock 70, Skillet 5"),
  )

  // The lines are spread over the first throw, or all come during its last picture.
  is_late = each(false, true)
  on_machine(() => {
    lesson = start_command("NO_COLOR=1 {mode} --pauses 10", has_terminal: true)
    while is_late and lesson.stdout().count("“") < (if mode == "" { 2 } else { 1 }) {
      expect lesson.wait_for_exit(100ms) is none
    }

    for line in typed.lines() {
      if not is_late { expect lesson.wait_for_exit(1s) is none }
      expect not lesson.stdout().contains("Any suggestions?")
      lesson.type_text("{line}\n")
    }

    expect lesson.wait_for_exit(1h) is none
    expect throws(lesson.stdout())[1..].join(", ") == thrown
  })
}

test "a line that's typed during a trip answers the next prompt" with scenarios {
  on_machine(() => {
    lesson = start_lesson(24, "--stills")
    expect lesson.wait_for_exit(1h) is none
    lesson.type_text("visit light\n")
    expect lesson.wait_for_exit(2s) is none
    lesson.type_text("\nvisit knobble\ndoily 33\n")
    expect lesson.wait_for_exit(1h) is none
    expect trip_boards(lesson.stdout()).size == 3 and throws(lesson.stdout())[1..] == ["Doily 33"]
  })
}

test "a whole line that's typed ahead counts, whatever unfinished line follows it" {
  set_time_limit(120s)
  read_without_delay()
  preferences = Preferences { stills: each(false, true), color: false, pause_percent: each(0, 100) }
  quiet = in_class(preferences, ["80\n"])
  first_prompt_at = quiet.find_where(text => not is_board(text)) else panic("no prompt")
  for at in [0, first_prompt_at - 1] {
    cues = Map.of_pairs<Int, Text>([(at, "\n80\n\ndoily")])
    expect throws(in_class(preferences, ["", "skillet 70\n"], cues).join("\n"))
      == throws(quiet.join("\n")) + ["Skillet 70"]
  }
}

test "only a line that's typed after a page's prompt turns it" with scenarios {
  set_time_limit(120s)
  mode = each("", "--stills")
  on_machine(() => {
    lesson = start_lesson(24, mode)
    expect lesson.wait_for_exit(1h) is none
    lesson.type_text("map\n")
    expect lesson.wait_for_exit(1s) is none
    expect lesson.stdout().contains("THE REGISTER") and not lesson.stdout().contains(page_prompt)

    lesson.type_text("\n\n")
    expect lesson.wait_for_exit(1h) is none and lesson.stdout().count(page_prompt) == 1

    // The second line comes before the second page's prompt.
    lesson.type_text("doily 20\nq\n")
    expect lesson.wait_for_exit(1h) is none and lesson.stdout().count(page_prompt) == 2

    rest = turn_pages(lesson, 24).join("\n")
    for name in ["Bannock", "Skillet", "Doily"] {
      expect rest.count("{name} (not yet eroded)") == 1
    }

    expect throws(lesson.stdout()).size == 1
  })
}

test "a line that's half typed during a throw is dropped" with scenarios {
  set_time_limit(120s)
  mode = each("", "--stills")
  (early, answer, thrown) = each(
    ("doily 4", "\n", "Bannock 31"),
    ("doily 4", "doily 45\n", "Doily 45"),
    ("doily 45\n2", "", "Doily 45"),
    ("doily 45\n2", "5 skillet\n", "Doily 45, Skillet 5"),
  )
  on_machine(() => {
    lesson = start_lesson(24, mode)
    type_during(lesson, "Good morning.", early)
    answer_prompt(lesson, answer)
    expect throws(lesson.stdout())[1..].join(", ") == thrown
  })
}

test "a line that's half typed during a trip is dropped" with scenarios {
  set_time_limit(120s)
  mode = each("", "--stills")
  on_machine(() => {
    lesson = start_lesson(24, mode)
    lesson.type_text("visit gunn\n")
    type_during(lesson, "FIELD TRIP", "2")
    answer_prompt(lesson, "5\n")
    expect throws(lesson.stdout())[1..] == ["Bannock 5"]
  })
}

test "a line that's half typed during a page is dropped" with scenarios {
  set_time_limit(120s)
  mode = each("", "--stills")
  on_machine(() => {
    lesson = start_lesson(24, mode)
    lesson.type_text("map\n")
    type_during(lesson, "THE REGISTER", "q")
    answer_prompt(lesson, "\n")
    expect lesson.stdout().count(page_prompt) == 2
  })
}

test "no unfinished line changes anything, during any throw, trip or page" (
  text: Text,
  enters: EnterCount,
  timing: Timing,
  has_pauses: Bool,
) {
  set_time_limit(120s)
  read_without_delay()
  preferences = Preferences {
    stills: true,
    color: false,
    pause_percent: if has_pauses { 100 } else { 0 },
  }

  quiet = in_class(preferences, class_answers)

  // Enter, Ctrl-C and Ctrl-D are never part of a line.
  unfinished = text.replace("\n", "").replace("\u{3}", "").replace("\u{4}", "")
  cues = during_each_board(quiet, timing, "\n".repeat(enters) + unfinished)
  expect course_of(in_class(preferences, class_answers, cues)) == course_of(quiet)
}

test "Ctrl-D ends the input even while an unfinished line is being dropped" {
  read_without_delay()
  preferences = Preferences { stills: true, color: false, pause_percent: 0 }
  printed = in_class(preferences, [], raw_keys: "\u{4}").join("\n")
  expect throws(printed).size == 4 and printed.contains("Class dismissed")
}

test "Ctrl-C interrupts the lesson even while an unfinished line is being dropped" {
  read_without_delay()
  preferences = Preferences { stills: true, color: false, pause_percent: 0 }
  expect in_class(preferences, [], raw_keys: "doi\u{3}") fails Interrupted {}
}

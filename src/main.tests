// Runs the whole program for the tests in end_to_end/, which look only at what it prints.
import server/scenarios { HostProcess, run_command, start_command }
import ./end_to_end/reading { escape, page_prompt }

pub const three_throws = "skillet 80\ndoily 20\nbannock 20\n"

// Runs a scene on a simulated machine, where the program is a command.
pub fn on_machine(scene: fn()) { scenarios.run(main, autostart: false, scene) }

// All that a piped lesson prints.
pub fn transcript(input: [u8], seed: Int = 1, options: Str = "") -> Text {
  var printed = ""
  on_machine(() => {
    run = run_command("--seed={seed} {options}", input: input)
    expect run.exit_code == 0 and run.stderr == ""
    printed = run.stdout
  })

  printed
}

// Starts a lesson on a terminal with this many rows.
pub fn start_lesson(rows: Int, mode: Str = "--stills --pauses 0") -> HostProcess {
  lesson = start_command("NO_COLOR=1 --seed=7 {mode}", has_terminal: true)
  lesson.resize(80, rows)
  lesson
}

// The last board, which has to be in a window of this height with the cursor's line below it.
pub fn page_in_view(lesson: HostProcess, rows: Int) -> Text {
  printed = lesson.stdout().replace("{escape}[G", "")
  in_view = printed.lines().last_items(rows - 1).join("\n")
  expect in_view.contains("╔")

  top = in_view.split_text("╔").last() else panic("a split has a part")
  (inside, some(below)) = top.cut_text("╝") else panic("no bottom rail")
  expect below == if lesson.exit_code() is none { "\n{page_prompt}" } else { "" }
  "╔{inside}╝"
}

// Presses Enter at each page, and returns all of the pages.
pub fn turn_pages(lesson: HostProcess, rows: Int) -> List<Text> {
  var pages = List<Text>()
  while lesson.wait_for_exit(1h) is none {
    pages.push(page_in_view(lesson, rows))
    expect pages.size < 10
    lesson.type_text("\n")
  }

  expect lesson.exit_code() == 0
  pages + [page_in_view(lesson, rows)]
}

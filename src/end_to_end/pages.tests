// How the register and the map are turned a page at a time, on a terminal.
import server/scenarios { HostProcess, start_command }
import ../islands { Island }
import ../main { on_machine, page_in_view, start_lesson, three_throws, transcript, turn_pages }
import ../map_reader
import ../skipping { Angle }
import ./reading { boards, last_prompt, page_prompt, picture_of }

with scenarios

const whole_lesson = "{three_throws}map\n"

const sea_marks = ascii_set(" ~.")

type WindowHeight = Int where 1 <= it <= 60

// The register and the map, as a pipe gets them.
fn piped_ending(typed: Str) -> List<Text> {
  printed = transcript(typed, seed: 7)
  ending = copy boards(printed).last_items(2)
  expect printed.ends_with("{ending.join("\n")}\n")
  ending
}

// The rows of the register, the map and the timetable, without their heads or the open sea.
fn facts_on(pages: [Text]) -> List<Text> {
  pages
    .flat_map(page => picture_of(page)[if page.contains("THE REGISTER") { 1 } else { 3 }..])
    .filter(line => not line.trim_chars(sea_marks).is_empty())
    .sorted()
}

// All that's written from the register on, without the prompts.
fn ending_of(lesson: HostProcess) -> Text {
  printed = lesson.stdout()
  start = printed.find_bytes("╔═ THE REGISTER") else panic("no register")
  printed[start..].replace("{page_prompt}\n", "")
}

fn all_pages(typed: Str) -> Text {
  lesson = start_lesson(24)
  lesson.type_text(typed)
  _ = turn_pages(lesson, 24)
  ending_of(lesson)
}

test "at 80 by 24, the whole ending can be read without scrolling back" {
  on_machine(() => {
    lesson = start_lesson(24)
    lesson.type_text(whole_lesson)
    pages = turn_pages(lesson, 24)

    roll = pages.filter(page => page.contains("THE REGISTER"))
    expect roll.sum(page => picture_of(page).size - 1) == 25 + 1
    expect roll.any(page => Island.skillet.lots().all(lot => page.contains(lot.contents)))
    expect roll[roll.size - 1].words().list().join(" ").contains("In all 38 18 29 residents")

    map = pages[roll.size..]
    expect map.sum(page => map_reader.islets_on(picture_of(page)).size) == 18
    for words in [
      "+---------+",
      "☼ light",
      "Lamp Rock",
      "The Eleven",
      "▒ Left Pub",
      "▒ Right Pub",
      "Second Post",
      "6 miles, 36 minutes",
      "22:00 > 22:36",
    ] {
      expect map[map.size - 1].contains(words)
    }
  })
}

test "in any window, all that a pipe gets of the ending is in view once" (
  rows: WindowHeight,
  angles: [Angle; 3],
) {
  set_time_limit(120s)
  typed = angles[..each(0, 3)].map(angle => "{angle}\n").join("") + "map\n"
  expected = facts_on(piped_ending(typed))
  on_machine(() => {
    lesson = start_lesson(rows)
    lesson.type_text(typed)
    expect facts_on(turn_pages(lesson, max(rows, 24))) == expected
  })
}

test "at 80 by 50, the register and the map are a page each, as a pipe gets them" {
  expected = piped_ending(whole_lesson)
  on_machine(() => {
    lesson = start_lesson(50)
    lesson.type_text(whole_lesson)
    expect turn_pages(lesson, 50) == expected and lesson.stdout().count(page_prompt) == 1
  })
}

test "each page fits the window as it is by then" {
  expected = facts_on(piped_ending(whole_lesson))
  (before, after) = each((50, 24), (24, 50))
  on_machine(() => {
    lesson = start_lesson(before)
    lesson.type_text(whole_lesson)
    expect lesson.wait_for_exit(1h) is none
    first = page_in_view(lesson, before)

    lesson.resize(80, after)
    lesson.type_text("\n")
    expect facts_on([first] + turn_pages(lesson, after)) == expected
  })
}

test "the ending is whole if the input or the output is piped, or the window has been narrowed" {
  expected = piped_ending("map\n").join("\n") + "\n"
  (piped_input, has_piped_output, columns) =
    each<([u8]?, Bool, Int)>(("map\n", false, 80), (none, true, 80), (none, false, 79))
  on_machine(() => {
    lesson = start_command(
      "NO_COLOR=1 --seed=7 --stills",
      piped_input: piped_input,
      has_piped_output: has_piped_output,
      has_terminal: true,
    )
    expect lesson.wait_for_exit(1s) is none
    lesson.resize(columns, 24)
    lesson.type_text("map\n")
    expect lesson.wait_for_exit(1h) == 0 and lesson.stdout().ends_with(expected)
  })
}

test "at a page, a word for the map or the end of the input writes all the rest" {
  word = each("map", "end", "quit", "q", "exit", "Map, please.", "")
  on_machine(() => {
    lesson = start_lesson(24)
    lesson.type_text("map\n")
    expect lesson.wait_for_exit(1h) is none
    if word == "" { lesson.close_input() } else { lesson.type_text("{word}\n") }

    expect lesson.wait_for_exit(1s) == 0 and lesson.stdout().count(page_prompt) == 1
    expect ending_of(lesson) == all_pages("map\n")
  })
}

test "if the input ends before a page's prompt, the pages follow without one" {
  set_time_limit(120s)
  (typed, moment) = each(
    (three_throws, "Good morning."),
    (three_throws, "Any suggestions?"),
    (three_throws, last_prompt),
    (whole_lesson, "THE REGISTER"),
  )
  on_machine(() => {
    lesson = start_lesson(24, "--stills --pauses 20")
    lesson.type_text(typed)
    while not lesson.stdout().contains(moment) { expect lesson.wait_for_exit(300ms) is none }
    lesson.close_input()

    expect lesson.wait_for_exit(1h) == 0 and not lesson.stdout().contains(page_prompt)
    expect ending_of(lesson) == all_pages(whole_lesson)
  })
}

test "any other line turns one page and throws nothing" {
  line = each("doily 20", "help", "map doily", "xyzzy", ",", "visit morag")
  on_machine(() => {
    lesson = start_lesson(24)
    lesson.type_text("map\n")
    expect lesson.wait_for_exit(1h) is none
    lesson.type_text("{line}\n")
    expect lesson.wait_for_exit(1h) is none and lesson.stdout().count(page_prompt) == 2

    _ = turn_pages(lesson, 24)
    expect ending_of(lesson) == all_pages("map\n")
  })
}

// These tests run the whole program, and look only at what it prints.
import server/scenarios { run_command }
import ./islands { Island }

fn transcript(input: [u8], seed: Int = 1) -> Text {
  var printed = ""
  scenarios.run(main, autostart: false, () => {
    run = run_command("--seed={seed}", input: input)
    expect run.exit_code == 0 and run.stderr == ""
    printed = run.stdout
  })

  printed
}

// Each throw that was shown, as in "Doily 20".
fn throws(printed: Str) -> List<Text> {
  var seen = List<Text>()
  for line in printed.lines() {
    (before, some(after)) = line.cut_text(", eroded at ") else continue
    island = Island.all.first_where(island => before.ends_with(island.title)) else panic("no name")
    seen.push_unique("{island.title} {after.cut_text("°").0}")
  }

  seen
}

test "suggestions are followed, and other lines throw nothing" with scenarios {
  printed = transcript("doily 33\natlantis\ndoily\nskillet 90\n70 bannock\nmap\n")
  expect throws(printed)[1..] == ["Doily 33", "Bannock 70"]
  expect printed.contains("That isn't on the syllabus.")
  expect printed.contains("Doily has been eroded already.")
  expect printed.contains("from 1 to 89")
}

test "with no input the lesson continues to its end, and a seed repeats it" with scenarios {
  printed = transcript("")
  expect throws(printed).size == 4
  expect transcript("\n\n\n") == printed
}

test "a line that isn't text is only unclear" with scenarios {
  expect transcript(concat([[0xff, 0x1b], "\nmap\n"])).contains("That isn't on the syllabus.")
}

// What a line does at the prompts between the throws, and at the one after the fourth.
import server/scenarios { start_command }
import ../main { on_machine, three_throws, transcript }
import ./reading { escape, last_prompt, not_registered, refusal, throws }

with scenarios

test "suggestions are followed, and other lines throw nothing" {
  printed = transcript("doily 33\natlantis\ndoily\nskillet 90\n70 bannock\nmap\n")
  expect throws(printed)[1..] == ["Doily 33", "Bannock 70"]
  expect printed.contains(refusal)
  expect printed.contains("Doily has been eroded already.")
  expect printed.contains("from 1 to 89")
}

test "with no input the lesson continues to its end, and a seed repeats it" {
  printed = transcript("")
  expect throws(printed).size == 4
  expect transcript("\n\n\n") == printed
}

test "the prompt waits for as long as it takes" {
  set_time_limit(120s)
  on_machine(() => {
    lesson = start_command("--stills", has_terminal: true)
    expect lesson.wait_for_exit(24h) is none
    expect throws(lesson.terminal_output()).size == 1

    lesson.type_text("doily 33\nmap\n")
    lesson.close_input()
    expect lesson.wait_for_exit(1h) == 0
    expect throws(lesson.terminal_output())[1..] == ["Doily 33"]
  })
}

test "\"please do\" doesn't throw Doily" {
  printed = transcript("please do\ndo 30\nDO\ndo bannock\nmap\n", seed: 7)
  expect throws(printed) == ["Flatsay 23"]
  expect printed.count(refusal) == 4
}

test "shorter and longer beginnings of Doily throw it" {
  expect throws(transcript("{each("d", "doi")} 20\nmap\n", seed: 7)) == ["Flatsay 23", "Doily 20"]
}

test "\"20deg\" is 20 degrees" {
  printed = transcript(each("doily 20deg\n", "20Degrees doily\n"), seed: 7)
  expect throws(printed)[1] == "Doily 20" and printed.contains("15, 12, 9, 7, 5, 4 miles")
  expect printed == transcript("doily 20\n", seed: 7)
}

test "a unit doesn't excuse a bad angle" {
  printed = transcript("doily {each("90deg", "20.5deg", "20x")}\nmap\n", seed: 7)
  expect throws(printed).size == 1 and printed.contains("a whole number of degrees")
}

test "a line may end with CR LF, and the last needs no ending" {
  printed = transcript("doily 45\r\n\r\nskillet 5", seed: 7)
  expect printed == transcript("doily 45\n\nskillet 5\n", seed: 7)
  expect throws(printed) == ["Flatsay 23", "Doily 45", "Bannock 31", "Skillet 5"]
}

test "a line that isn't text is only unclear" {
  expect transcript(concat([[0xff, 0x1b], "\nmap\n"])).contains(refusal)
}

test "what was typed is never printed back" {
  printed =
    transcript("xyzzy\ndoily xyzzy\n9xyzzy\nknobble xyzzy\ngiants xyzzy\n{escape}[2J\nmap\n")
  expect not printed.contains("xyzzy") and not printed.contains(escape)
  expect printed.count("Any suggestions?") == 7 and throws(printed).size == 1
}

test "each word for the end closes on the register and the map" {
  printed = transcript("{each("map", "end", "quit", "q", "exit")}\ndoily 20\n")
  expect throws(printed).size == 1
  expect printed.count("THE REGISTER") == 1 and printed.count("REVISED FERRY TIMETABLE") == 1
}

test "after the fourth throw, the prompt is for a trip or the map" {
  printed = transcript("\n\n\n\n")
  expect printed.count("Any suggestions?") == 3 and printed.count(last_prompt) == 1
  expect printed.contains("╝\n{last_prompt}╔═ THE REGISTER")
}

test "at the last prompt, Enter, a word for it or the map, or the end of the input closes the lesson" {
  line = each("\n", "go on\n", "Next, please.\n", "map\n", "q\n")
  expect transcript("{three_throws}{line}visit morag\n") == transcript(three_throws)
}

test "at the last prompt, a suggestion is too late, and other lines get their usual answers" {
  (line, remark) = each(
    ("30", "There is nothing left to erode."),
    ("doily", "There is nothing left to erode."),
    ("throw flatsay at 20", "There is nothing left to erode."),
    ("knobble", "Knobble is the wrong shape for erosion. It would go straight in."),
    ("doily 90", "Erosion takes place at a whole number of degrees, from 1 to 89."),
    ("giants", "Sea stacks. We have been over this."),
    ("xyzzy", refusal),
    ("visit atlantis", not_registered),
  )
  expect transcript("{three_throws}{line}\n")
    == transcript(three_throws).replace(last_prompt, "{last_prompt}{remark}\n{last_prompt}")
}

// The lines that follow "Which one": answers, tries at an answer, and those that close it.
import server/scenarios
import ../islands { Island }
import ../main { three_throws, transcript }
import ./reading { caption_of, first_prompt, refusal, sheep_question, throws, trip_boards }

with scenarios

test "a bare name, or its first letters, answers \"Which one\"" {
  printed = transcript("visit the pub\nLeft Pub\nvisit the pub\nright, please\nmap\n", seed: 7)
  expect printed.count("Which one: Left Pub, Right Pub?") == 2
  [left, _, right, _] = trip_boards(printed) else panic("there should be four boards")
  expect caption_of(left).starts_with("To Left Pub: 37 miles, 222 minutes.")
  expect caption_of(right).starts_with("To Right Pub: 43 miles, 258 minutes.")
}

test "an island's name is a trip straight after \"Which one\", and a throw after that" {
  printed = transcript("where are the sheep\nBannock\nmap\n", seed: 7)
  scenes = trip_boards(printed)
  expect scenes.size == 6 and throws(printed) == ["Flatsay 23"]
  for at, lot in Island.bannock.lots() { expect scenes[at].contains(" {lot.contents} ") }

  again = transcript("where are the sheep\nBannock\nBannock\nmap\n", seed: 7)
  expect trip_boards(again) == scenes and throws(again) == ["Flatsay 23", "Bannock 18"]
}

test "\"Which one\" can be answered at the last prompt" {
  printed = transcript("{three_throws}where are the sheep\nskillet\n", seed: 7)
  expect trip_boards(printed).size == 7 and not printed.contains("There is nothing left to erode.")
}

test "first letters that fit several listed names get the question again" {
  printed = transcript("where are the sheep\ns\nS, please\nse\nmap\n", seed: 7)
  expect throws(printed) == ["Flatsay 23"] and printed.count(" CHAIN, ") == 1
  expect printed.contains("{sheep_question}\n{first_prompt}".repeat(3))
    and printed.count("Which one") == 3
  expect caption_of(trip_boards(printed)[0]).starts_with("To Second Post: 47 miles, 282 minutes.")
  expect throws(transcript("where are the sheep\ns\ns 30\nmap\n", seed: 7))[1..] == ["Skillet 30"]
}

test "a slip in answering \"Which one\" can be put right" {
  (slip, slips) = (each("banock\n", "post\n", "xyzzy\n"), each(1, 3))
  printed = transcript("where are the sheep\n{slip.repeat(slips)}bannock\nmap\n", seed: 7)
  expect throws(printed) == ["Flatsay 23"] and printed.count(" CHAIN, ") == 1

  expect printed.count("{refusal}\n{sheep_question}\n{first_prompt}") == slips
  expect trip_boards(printed).size == 6
  expect trip_boards(printed) == trip_boards(transcript("visit bannock\nmap\n", seed: 7))
}

test "after \"Which one\", a line that isn't an answer is read as usual" {
  expect throws(transcript("where are the sheep\ndoily 30\nmap\n", seed: 7))[1..] == ["Doily 30"]

  line = each("", "s 30", "throw bannock", "doily 90", "giants", "?", "map")
  expect transcript("where are the sheep\n{line}\nmap\n", seed: 7)
      .replace("{sheep_question}\n{first_prompt}", "")
    == transcript("{line}\nmap\n", seed: 7)
}

test "a line that's read as usual closes \"Which one\"" {
  between = each("help", "90", "knobble", "giants", "flatsay", "", "visit atlantis", "visit sheep")
  printed = transcript("visit the pub\n{between}\nleft pub\nmap\n", seed: 7)
  expect trip_boards(printed).is_empty()
  expect printed.count(refusal) == 1
}

test "Flatsay's angle can decide whether there's a question, and so whether a line throws" {
  typed = "visit end\nskillet\nmap\n"
  asked = transcript(typed, seed: 7, options: "--flatsay 20")
  expect asked.contains("Which one: Gunn's End, Skillet?\n")
  expect asked.count(" CHAIN, ") == 1 and asked.contains("FLATSAY CHAIN, 20°")
  scenes = trip_boards(asked)
  expect scenes.size == 6
  for at, lot in Island.skillet.lots() { expect scenes[at].contains(" {lot.contents} ") }

  unasked = transcript(typed, seed: 7)
  expect not unasked.contains("Which one") and throws(unasked) == ["Flatsay 23", "Skillet 18"]
  [bowler, batsman] = trip_boards(unasked) else panic("there should be two boards")
  expect bowler.contains("the bowler's end") and batsman.contains("the batsman's end")
}

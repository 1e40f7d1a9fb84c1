// Field trips: what's found, what's shown, and that the rest of the lesson is the same.
import server/scenarios
import ../islands { Lot }
import ../main { on_machine, start_lesson, three_throws, transcript }
import ../skipping { Angle }
import ./reading {
  caption_of, escape, first_prompt, has_smears, last_prompt, lesson_boards, not_registered, rail_of,
  residents_on, sheep_question, throws, trip_boards,
}

with scenarios

test "\"visit morag\" crosses to Left Pub, and shows just her row" {
  printed = transcript("visit morag\nmap\n", seed: 7)
  [crossing, scene] = trip_boards(printed) else panic("there should be two boards")
  expect caption_of(crossing)
    .starts_with("To Left Pub: 37 miles, 222 minutes. We pass Lamp Rock, then The Eleven.")
  expect residents_on(scene) == ["Morag", "Dougal"] and not scene.contains("Tam")
  expect rail_of(scene) == "Left Pub: 0 sheep, ½ building, 2 residents · Elsewhere: 38, 17½, 27"
  expect printed.count("FIELD TRIP · Year 100 ") == 2 and printed.contains("REGISTER · Year 100 ")
  expect throws(printed) == ["Flatsay 23"] and printed.count("Any suggestions?") == 2
  expect has_smears(crossing) and has_smears(scene)
}

test "Mother is found before Doily is thrown, and again afterward" {
  printed = transcript("Where's Mother?\ndoily 30\nwhere is mother\nvisit overdue\nmap\n", seed: 7)
  [at_home, crossing, moved, second_crossing, library, institute, bungalow] =
    trip_boards(printed) else panic("there should be seven boards")
  expect rail_of(at_home) == "Doily: 4 sheep, 5 buildings, 7 residents · Elsewhere: 34, 13, 22"
  for scene in [at_home, moved] {
    expect residents_on(scene) == ["Mother", "Aunt Vi"]
    expect scene.contains("bungalow") and scene.count("@") == 3
  }

  expect printed.contains("19, 12, 7, 4 miles") and caption_of(moved) != caption_of(at_home)
  expect caption_of(crossing).starts_with("To Overdue: 42 miles, 252 minutes.")
  expect second_crossing == crossing and caption_of(bungalow) == caption_of(moved)
  expect library.contains("the library") and institute.contains("the Institute of Erosion")
  for frame in [crossing, moved, library, institute, bungalow] {
    expect rail_of(frame) == "Overdue: 3 sheep, 3 buildings, 5 residents · Elsewhere: 35, 15, 24"
  }
}

test "Skillet in one piece has six scenes, and its pitch is only parted by a bounce" {
  whole = trip_boards(transcript("skillet 80\nvisit skillet\nmap\n", seed: 7))
  expect whole.size == 7 and caption_of(whole[0]).starts_with("To Skillet: 10 miles, 60 minutes.")
  for frame in whole {
    expect rail_of(frame) == "Skillet: 9 sheep, 3 buildings, 7 residents · Elsewhere: 29, 15, 22"
    expect not caption_of(frame).contains("part")
  }

  [crossing, scene] = trip_boards(
    transcript("skillet 20\nplease visit Dr. Rendall\nmap\n", seed: 7)
  ) else panic("there should be two boards")
  expect caption_of(crossing).starts_with("To Not Out: 25 miles, 150 minutes.")
  expect rail_of(scene) == "Not Out: 0 sheep, 0 buildings, 1 resident · Elsewhere: 38, 18, 28"
  expect caption_of(scene).contains("parted")
}

test "Knobble needs no crossing, and The Eleven has nobody but sheep" {
  printed = transcript("visit knobble\nvisit the eleven\n\nmap\n", seed: 7)
  [knobble, crossing, flock] = trip_boards(printed) else panic("there should be three boards")
  expect residents_on(knobble) == ["Captain Skea"] and knobble.count("@") == 5
  expect rail_of(knobble) == "Knobble: 5 sheep, 1 building, 1 resident · Elsewhere: 33, 17, 28"
  expect caption_of(crossing).starts_with("To The Eleven: 28 miles, 168 minutes.")
  expect residents_on(flock).is_empty() and flock.count("@") == 11
  expect throws(printed) == ["Flatsay 23", "Bannock 31"]
}

test "Miss Pym's post goes by hand to the cottage if that's on her islet" {
  (options, words) = each(
    ("", "Next door, by sea. Next door, by hand."),
    ("--flatsay 18", "Next door, by sea. Next door, by hand."),
    ("--flatsay 20", "Next door, by sea. Next door, by sea."),
    ("--flatsay 30", "Next door, by hand. The bar, by sea."),
  )
  expect transcript("visit pym\nmap\n", seed: 7, options: options).contains(words)
}

test "a name that isn't at one place gets a remark, and then the prompt" {
  (line, remark) = each(
    ("visit the pub", "Which one: Left Pub, Right Pub?"),
    ("visit flatsay", "Which one: Lamp Rock, The Eleven, Left Pub, Right Pub, Second Post?"),
    ("where are the sheep", sheep_question),
    ("visit", not_registered),
    ("visit atlantis", not_registered),
    ("visit doily 20", not_registered),
    ("visit overdue", not_registered),
    ("visit gunn's end", not_registered),
    ("visit the giants", "Sea stacks. We have been over this."),
  )
  expect transcript("{line}\nmap\n", seed: 7)
    == transcript("map\n", seed: 7).replace(first_prompt, "{first_prompt}{remark}\n{first_prompt}")
}

test "help tells of trips" {
  expect transcript("help\nmap\n").replace("\n", " ").contains("For a field trip, type \"visit\"")
}

test "on a terminal, the prompt is back within 30 seconds, and Enter during the trip is ignored" {
  set_time_limit(120s)
  mode = each("", "--stills")
  on_machine(() => {
    lesson = start_lesson(24, mode)
    expect lesson.wait_for_exit(1h) is none
    before = lesson.stdout().size
    for line in ["visit light\n", "\n", "\n"] {
      lesson.type_text(line)
      expect lesson.wait_for_exit(4s) is none and lesson.stdout().count(first_prompt) == 1
    }

    expect lesson.wait_for_exit(18s) is none and lesson.stdout().count(first_prompt) == 2
    shown = "{lesson.stdout()[before..]}"
    expect shown.contains("To Lamp Rock: 16 miles, 96 minutes.") and shown.contains(" Mr Orr ")
    expect shown.contains("{escape}[22F") == (mode == "") and shown.ends_with(first_prompt)
    expect lesson.wait_for_exit(1h) is none and lesson.stdout()[before..] == shown
  })
}

test "the last chain can be visited, and the ending is the same" {
  printed = transcript("{three_throws}30\ndoily\nvisit the bakery\n{each("\n", "")}", seed: 7)
  expect printed.count("There is nothing left to erode.") == 2 and printed.count(last_prompt) == 4
  [crossing, scene] = trip_boards(printed) else panic("there should be two boards")
  expect caption_of(crossing).starts_with("To The Crumb: 25 miles, 150 minutes.")
  expect scene.starts_with("╔═ FIELD TRIP · Year 400 ") and residents_on(scene) == ["Mrs Bapp"]
  expect lesson_boards(printed) == lesson_boards(transcript(three_throws, seed: 7))
}

test "trips change nothing, not even a smear" (visits: [Lot; 3], angle: Angle, seed: Int) {
  set_time_limit(120s)
  suggestions: List<Text> = ["\n", "{angle}\n", "map\n"]
  with_trips = List.filled_by(3, at => "visit {visits[at].contents}\nvisit s\n{suggestions[at]}")
  printed = transcript(with_trips.join(""), seed)
  expect trip_boards(printed).size >= 3
  expect lesson_boards(printed) == lesson_boards(transcript(suggestions.join(""), seed))
}

expect parse("") == :throw(Suggestion {})
expect parse("  go on ") == :throw(Suggestion {})
expect parse("BAN") == :throw(Suggestion { island: :bannock })
expect parse("45") == :throw(Suggestion { angle: 45 })
expect parse("Throw Doily at 12°, please.") == :throw(Suggestion { island: :doily, angle: 12 })
expect parse("map") == :finish
expect parse("?") == :help
expect parse("knobble 20") == :knobble
expect parse("What about the giants?") == :giants

test "an island and an angle are read in either order" (island: Island, angle: Angle) {
  expected: Request = :throw(Suggestion { island, angle })
  expect parse("{island.title} {angle}") == expected
  expect parse("{angle} degrees, {island.name}") == expected
}

test "an angle that can't be thrown is refused" {
  expect parse("doily {each("0", "90", "-20", "20.5", "99999999999999999999999")}") == :bad_angle
}

test "a line that's only partly understood is refused" {
  expect parse(each("atlantis 20", "doily bannock", "20 30", "map doily", "doily é")) == :unclear
}

test "any line gets an answer" (line: Text) { _ = parse(line) }

test "each word for the end means the map" {
  word = each("map", "end", "quit", "q", "exit")
  expect parse(word) == :finish and parse(" {word.upper_ascii()}, please.") == :finish
  expect parse("{word} 20") == :unclear
}

test "any first letters of an island's name will do, in either case, except \"do\"" {
  island = each(Island.all)
  for size in 1..=island.title.size {
    letters = island.title[..size]
    expected: Request = if letters == "Do" { :unclear } else { :throw(Suggestion { island }) }
    expect parse(letters) == expected and parse(letters.upper_ascii()) == expected
  }

  expect parse(island.title[1..]) == :unclear and parse("{island.title}s") == :unclear
}

test "Knobble is known by its first letters too" { expect parse(each("k", "Knob 20")) == :knobble }

test "every angle is read, with or without a degree sign and a stop" {
  ending = each("", "°", " degrees") + each("", ".", "?", "!")
  for angle in 1..=89 {
    expect parse("Doily at {angle}{ending}") == :throw(Suggestion { island: :doily, angle })
  }
}

test "stops by themselves throw nothing" {
  expect parse(each(".", "?", "!", "go on ?")) == :help
  expect parse(each("? ?", "...")) == :unclear
}

test "a stray comma or an unfinished line throws nothing" {
  expect parse(each(",", "°", "the", "at", "and the")) == :unclear
}

const asking_words: List<Text> = [
  "bannock", "30", "throw", "skip", "erode", "try", "continue", "next", "go",
]

const idle_words: List<Text> = [
  "", ",", "°", "the", "at", "and", "on", "please", "degrees", "degree", "deg",
]

test "a line throws just when it's blank, or has an island, an angle or a word for going on" {
  vocabulary = asking_words + idle_words
  for first in vocabulary {
    for second in vocabulary {
      for third in idle_words {
        line = "{first} {second} {third}"
        is_asked = line.is_blank() or asking_words.has(first) or asking_words.has(second)
        is_doubled = first == second and first is "bannock" | "30"
        expect (parse(line) is :throw(_)) == (is_asked and not is_doubled)
      }
    }
  }
}

// The ways that people say yes, no and wait, none of which names an island.
const replies: List<Text> = [
  "do", "don't", "done", "so", "sure", "stop", "be", "by", "but", "back", "fine", "for", "ok",
]

test "an everyday word is refused like any unknown one, whatever comes with it" {
  (reply, stop) = (each(replies), each("", ".", ",", "?", "!"))
  for word in [reply + stop, reply.upper_ascii() + stop] {
    for other in asking_words + idle_words + ["doily", "map", "help", "90"] {
      expect parse("{word} {other}") == parse("xyzzy {other}")
      expect parse("{other} {word}") == parse("{other} xyzzy")
      expect parse("{word} {other}") is not :throw(_) and parse("{other} {word}") is not :throw(_)
    }
  }
}

test "a unit straight after a number reads as if a space came between" {
  unit = each("deg", "degree", "degrees", "DEG", "Degree", "DEGREES")
  (before, after) = each(("", ""), ("doily ", "."), ("", ", doily"), ("try ", "?"), ("30 ", "!"))
  for number in List.filled_by(100, n => "{n}") + ["-20", "+20", "020", "20.5", "9".repeat(30)] {
    expect parse("{before}{number}{unit}{after}") == parse("{before}{number} {unit}{after}")
  }
}

test "nothing else may be joined to a number, and a unit may be joined to nothing else" {
  expect parse(each("20d", "20degs", "20degdeg", "deg20", "2deg0", "doily20deg")) == :bad_angle
  expect parse(each("doilydeg", "ddeg 20", "godeg", "degdeg 20")) == :unclear
}

fn name_in(line: Str) -> Text? {
  :visit(name) = parse(line) else return none
  name.map(word => word.letters).join(" ")
}

const trip_words: List<Text> = [
  "visit", "where is", "where's", "where are", "Where’s", "wheres", "Please, VISIT:", "where, is",
]

test "each way of asking for a trip is read, with the name that follows" {
  asking = each(trip_words)
  expect name_in("{asking} the Left Pub, please?") == "left pub"
  expect name_in("{asking} knobble") == "knobble" and name_in("{asking} map") == "map"
  expect name_in(asking) == ""
}

test "a line that asks for a trip never throws or ends the lesson" (rest: Text) {
  expect parse("{each(trip_words)} {each("", "doily 20", "go")} {rest}") is :visit(_) | :giants
}

test "a trip to the giants gets the usual answer" {
  mention = each("the giants", "a GIANT?", "(giants)", "the giant's island", "morag,giants")
  expect parse("{each(trip_words)} {mention}") == :giants
}

test "the words for a trip only count whole, and at the start of a line" {
  expect parse(each("where", "where mother", "visitor", "vis morag", "doily visit", "go visit"))
    == :unclear
}

const listed: List<Text> = ["The Eleven", "Left Pub", "Late Mark", "Gunn's End", "Skillet", "Doily"]

test "a listed name, or first letters that fit only one, is read as a visit to that place" {
  (line, place) = each(
    ("Left Pub", "Left Pub"),
    ("le", "Left Pub"),
    (" Please, the LEFT-PUB? ", "Left Pub"),
    ("left p.", "Left Pub"),
    ("the eleven", "The Eleven"),
    ("e", "The Eleven"),
    ("Gunn’s", "Gunn's End"),
    ("gunns end", "Gunn's End"),
    ("s", "Skillet"),
    ("do", "Doily"),
  )
  expect parse_answer(line, listed) == parse("visit {place}")
}

test "first letters that fit several listed names are ambiguous" {
  expect parse_answer(each("l", "L, please", "the l?"), listed) == :ambiguous
}

test "no other line is an answer" {
  line = each(
    "",
    "?",
    "the",
    "please",
    "pub",
    "end",
    "left pubs",
    "le pub",
    "bannock",
    "doily 30",
    "throw doily",
    "skillet doily",
    "visit doily",
    "skip",
    "map",
  )
  expect parse_answer(line, listed) is none
}

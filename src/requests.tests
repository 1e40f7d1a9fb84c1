expect parse("") == :throw(Suggestion {})
expect parse("  go on ") == :throw(Suggestion {})
expect parse("BAN") == :throw(Suggestion { island: :bannock })
expect parse("45") == :throw(Suggestion { angle: 45 })
expect parse("Throw Doily at 12°, please.") == :throw(Suggestion { island: :doily, angle: 12 })
expect parse("map") == :finish
expect parse("?") == :help
expect parse("knobble 20") == :knobble
expect parse("What about the giants?") == :giants

test "an island and an angle are read in either order" (island: Island, angle: Angle) {
  expected: Request = :throw(Suggestion { island, angle })
  expect parse("{island.title} {angle}") == expected
  expect parse("{angle} degrees, {island.name}") == expected
}

test "an angle that can't be thrown is refused" {
  expect parse("doily {each("0", "90", "-20", "20.5", "99999999999999999999999")}") == :bad_angle
}

test "a line that's only partly understood is refused" {
  expect parse(each("atlantis 20", "doily bannock", "20 30", "map doily", "doily é")) == :unclear
}

test "any line gets an answer" (line: Text) { _ = parse(line) }

test "each word for the end means the map" {
  word = each("map", "end", "quit", "q", "exit")
  expect parse(word) == :finish and parse(" {word.upper_ascii()}, please.") == :finish
  expect parse("{word} 20") == :unclear
}

test "any first letters of an island's name will do, in either case" {
  island = each(Island.all)
  for size in 1..=island.title.size {
    letters = island.title[..size]
    expected: Request = :throw(Suggestion { island })
    expect parse(letters) == expected and parse(letters.upper_ascii()) == expected
  }

  expect parse(island.title[1..]) == :unclear and parse("{island.title}s") == :unclear
}

test "Knobble is known by its first letters too" { expect parse(each("k", "Knob 20")) == :knobble }

test "every angle is read, with or without a degree sign and a stop" {
  ending = each("", "°", " degrees") + each("", ".", "?", "!")
  for angle in 1..=89 {
    expect parse("Doily at {angle}{ending}") == :throw(Suggestion { island: :doily, angle })
  }
}

test "stops by themselves throw nothing" {
  expect parse(each(".", "?", "!", "go on ?")) == :help
  expect parse(each("? ?", "...")) == :unclear
}

test "a stray comma or an unfinished line throws nothing" {
  expect parse(each(",", "°", "the", "at", "and the")) == :unclear
}

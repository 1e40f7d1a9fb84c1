expect parse("") == :throw(Suggestion {})
expect parse("  go on ") == :throw(Suggestion {})
expect parse("BAN") == :throw(Suggestion { island: :bannock })
expect parse("45") == :throw(Suggestion { angle: 45 })
expect parse("Throw Doily at 12°, please.") == :throw(Suggestion { island: :doily, angle: 12 })
expect parse("map") == :finish
expect parse("?") == :help
expect parse("knobble 20") == :knobble
expect parse("What about the giants?") == :giants

test "an island and an angle are read in either order" (island: Island, angle: Angle) {
  expected: Request = :throw(Suggestion { island, angle })
  expect parse("{island.title} {angle}") == expected
  expect parse("{angle} degrees, {island.name}") == expected
}

test "an angle that can't be thrown is refused" {
  expect parse("doily {each("0", "90", "-20", "20.5", "99999999999999999999999")}") == :bad_angle
}

test "a line that's only partly understood is refused" {
  expect parse(each("atlantis 20", "doily bannock", "20 30", "map doily", "doily é")) == :unclear
}

test "any line gets an answer" (line: Text) { _ = parse(line) }

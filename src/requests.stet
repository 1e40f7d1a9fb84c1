// Reads a line from the class, such as "bannock 30", "throw Doily at 12°, please" or "visit Morag".
import ./islands { Island }
import ./names { Word }
import ./skipping { Angle }

// What's left out is up to the giants.
pub data Suggestion { island: Island? = none, angle: Angle? = none }

pub type Request =
  | throw(Suggestion)
  | visit(name: List<Word>)
  | finish
  | help
  | knobble  // It can't be thrown.
  | giants   // Somebody has mentioned them.
  | bad_angle
  | ambiguous  // It fits several of the places in "Which one".
  | unclear

// Either kind of word is passed over in a suggestion, but only a go-ahead means anything by itself.
const go_aheads: List<Text> = ["throw", "skip", "erode", "try", "continue", "next", "go"]
const fillers: List<Text> = ["the", "at", "and", "on", "please"] + units
const units: List<Text> = ["degrees", "degree", "deg"]

// A unit straight after a number, as in "20deg", is passed over as it would be after a space.
fn without_unit(word: Str) -> Text {
  for unit in units {
    number = word.strip_suffix(unit) else continue
    if number.bytes.last() is some(byte) and byte.is_digit() { return number }
  }

  word
}

// A suggestion's words, in lower case and without commas, degree signs or a closing stop. A name is
// split by `names.words_in` instead, which drops all punctuation. That would be unsafe here, since
// a throw can't be taken back: "-20" would pass for 20, and "?" for Enter.
fn suggestion_words(line: Str) -> List<Text> {
  spaced = line.lower_ascii().replace(",", " ").replace("°", " ")
  spaced.words().map(word => without_unit(word.trim_suffix(".").trim_suffix("?").trim_suffix("!")))
}

fn key_words(said: [Text]) -> List<Text> {
  var words = said.filter(word => not go_aheads.has(word) and not fillers.has(word))

  // A stop can be left standing alone, as in "20°.". It only counts if it's all that was said.
  if words.any(word => not word.is_empty()) { words.retain(word => not word.is_empty()) }
  words
}

// The first letters of a name are enough, except for "do", which may be the verb and not Doily.
fn stands_for(word: Str, name: Str) -> Bool {
  not word.is_empty() and word != "do" and name.starts_with(word)
}

fn island_named(word: Str) -> Island? {
  Island.all.first_where(island => stands_for(word, island.name))
}

fn means_giants(word: Str) -> Bool { word is "giant" | "giants" }

// Returns none unless the line begins with the words for a trip.
fn parse_visit(line: Str) -> Request? {
  words = names.words_in(line)
  name = match words.first_items(2).map(word => word.letters) {
    ["visit" | "wheres", ..] => words[1..]
    ["where", "is" | "s" | "are"] => words[2..]
    else => return none
  }

  if name.any(word => means_giants(word.letters)) { :giants } else { :visit(name) }
}

// Reads a line as an answer to "Which one", and returns none if it fits none of the places.
pub fn parse_answer(line: Str, places: [Text]) -> Request? {
  spec fits = places.count(place => names.is_start_of(names.words_in(line), place))
  claim match fits {
    0 => result is none
    1 => result is some(:visit(_))
    else => result is some(:ambiguous)
  }

  if places.is_empty() { return none }

  name = names.words_in(line)
  match places.filter(place => names.is_start_of(name, place)) {
    [] => none
    [place] => :visit(names.words_in(place))
    else => :ambiguous
  }
}

pub fn parse(line: Str) -> Request { parse_visit(line) else parse_suggestion(line) }

// Reads any line that doesn't ask for a trip, which includes the words for the map and for help.
fn parse_suggestion(line: Str) -> Request {
  said = suggestion_words(line)
  words = key_words(said)

  // A throw can't be taken back, so a stray comma mustn't pass for Enter.
  if words.is_empty() and not line.is_blank() and not said.any(word => go_aheads.has(word)) {
    return :unclear
  }

  if words.any(word => means_giants(word)) { return :giants }
  if words.any(word => stands_for(word, "knobble")) { return :knobble }
  if words is [word] {
    if word is "map" | "end" | "quit" | "q" | "exit" { return :finish }
    if word is "help" | "" { return :help }
  }

  var suggestion = Suggestion {}
  for word in words {
    if island_named(word) is some(island) and suggestion.island is none {
      suggestion.island = island
    } else if word.bytes.any(byte => byte.is_digit()) and suggestion.angle is none {
      degrees = word.to_int() else return :bad_angle
      suggestion.angle = Angle.of(degrees) else return :bad_angle
    } else {
      return :unclear
    }
  }

  :throw(suggestion)
}

// Reads a line from the class, such as "bannock 30" or "throw Doily at 12°, please".
import ./islands { Island }
import ./skipping { Angle }

// What's left out is up to the giants.
pub data Suggestion { island: Island? = none, angle: Angle? = none }

pub type Request =
  | throw(Suggestion)
  | finish
  | help
  | knobble  // It can't be thrown.
  | giants   // Somebody has mentioned them.
  | bad_angle
  | unclear

const fillers: List<Text> = [
  "throw", "skip", "erode", "try", "the", "at", "and", "please", "degrees", "degree", "deg",
  "continue", "next", "go", "on",
]

fn words_of(line: Str) -> List<Text> {
  spaced = line.lower_ascii().replace(",", " ").replace("°", " ")
  var words = List<Text>()
  for word in spaced.words() {
    bare = word.trim_suffix(".").trim_suffix("?").trim_suffix("!")
    if not fillers.has(bare) { words.push(bare) }
  }

  // A stop can be left standing alone, as in "20°.". It only counts if it's all that was said.
  if words.any(word => not word.is_empty()) { words.retain(word => not word.is_empty()) }
  words
}

// The first letters of a name will do.
fn stands_for(word: Str, name: Str) -> Bool { not word.is_empty() and name.starts_with(word) }

fn island_named(word: Str) -> Island? {
  Island.all.first_where(island => stands_for(word, island.name))
}

pub fn parse(line: Str) -> Request {
  words = words_of(line)
  if words.has("giant") or words.has("giants") { return :giants }
  if words.any(word => stands_for(word, "knobble")) { return :knobble }
  if words is [word] {
    if word is "map" | "end" | "quit" | "q" | "exit" { return :finish }
    if word is "help" | "" { return :help }
  }

  var suggestion = Suggestion {}
  for word in words {
    if island_named(word) is some(island) and suggestion.island is none {
      suggestion.island = island
    } else if word.bytes.any(byte => byte.is_digit()) and suggestion.angle is none {
      degrees = word.to_int() else return :bad_angle
      suggestion.angle = Angle.of(degrees) else return :bad_angle
    } else {
      return :unclear
    }
  }

  :throw(suggestion)
}

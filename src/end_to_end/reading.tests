// Reads what a lesson has printed.
import ../islands { Island, Resident }
import ../map_reader

pub const escape = "\u{1b}"

pub const first_prompt = """
  Still to erode: Bannock, Skillet, Doily. Any suggestions?
  Type "Bannock 30", "visit NAME" for a trip, Enter to go on, or "map" to end.

  """

pub const last_prompt =
  "Nothing is left to erode. Type \"visit\" and a name, or Enter for the map.\n"

pub const page_prompt = "Enter to turn the page."
pub const refusal = "That isn't on the syllabus. One island, one angle, or both, please."
pub const not_registered = "That isn't in the register. A place, a building or a resident, please."
pub const sheep_question = "Which one: The Eleven, Second Post, Bannock, Skillet, Doily, Knobble?"

// Each board, from its top rail to its bottom one.
pub fn boards(printed: Str) -> List<Text> {
  printed.split_text("╔").list()[1..].map(part => "╔{part.cut_text("╝").0}╝")
}

fn is_trip(board: Str) -> Bool { board.starts_with("╔═ FIELD TRIP") }

pub fn trip_boards(printed: Str) -> List<Text> { boards(printed).filter(board => is_trip(board)) }

pub fn lesson_boards(printed: Str) -> List<Text> {
  boards(printed).filter(board => not is_trip(board))
}

// The lines between a board's top rail and its caption, without the frame at their ends.
pub fn picture_of(board: Str) -> List<Text> {
  lines = board.lines()
  lines[1..lines.size - 4].map(line => {
    inside = line.strip_prefix("║")?.strip_suffix("║") else panic("no frame")
    "{inside}"
  })
}

// The caption of the last board that was printed, without color.
pub fn caption_of(printed: Str) -> Text {
  lines = printed.lines()
  lines[lines.size - 4..lines.size - 1]
    .map(line => line.trim_prefix("║").trim_suffix("║")[9..].trim())
    .join(" ")
}

pub fn rail_of(board: Str) -> Text {
  (_, some(rail)) = board.cut_text("╚═ ") else panic("no bottom rail")
  rail.cut_text(" ═").0
}

pub fn residents_on(board: Str) -> List<Text> {
  Resident.all.map(who => "{who.title}").filter(name => picture_of(board).join("").contains(name))
}

// The rails have dots of their own.
pub fn has_smears(printed: Str) -> Bool {
  printed.lines().any(line => line.starts_with("║") and line.contains("·"))
}

// Each throw that was shown, as in "Doily 20".
pub fn throws(printed: Str) -> List<Text> {
  var seen = List<Text>()
  for line in printed.lines() {
    (before, some(after)) = line.cut_text(", eroded at ") else continue
    island = Island.all.first_where(island => before.ends_with(island.title)) else panic("no name")
    seen.push_unique("{island.title} {after.cut_text("°").0}")
  }

  seen
}

// The mile and symbol of each of an island's islets after its throw, four rows above its name.
pub fn watched(printed: Str, island: Island) -> List<(Int, Char)> {
  lines = printed.lines()
  at = lines.find_where(line => line.contains("{island.title}, eroded at")) else panic("not thrown")
  origin = lines[at - 2].char_list().find('|') else panic("no measure")
  map_reader.symbols_on(lines[at - 4]).map(((x, symbol)) => (x - origin, symbol))
}

// The same, from the map.
pub fn mapped(printed: Str, island: Island) -> List<(Int, Char)> {
  map = boards(printed).last() else panic("no map")
  map_reader.chain_titled(picture_of(map), "{island.title.upper_ascii()} CHAIN")
    .map(islet => (islet.mile, islet.symbol))
}

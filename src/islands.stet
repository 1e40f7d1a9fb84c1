// Who and what is on the islands before the lesson begins.

// A lot is a patch of ground that stays in one piece, with all that stands on it. If it's left
// behind at a bounce, it gives its name to the new islet. Buildings are counted in halves, because
// of the pub.
pub table Lot  | islet: Str     | contents: Str                | sheep: Size | half_buildings: Size {
  lighthouse   | "Lamp Rock"    | "the lighthouse"             | 0           | 2
  eleven_sheep | "The Eleven"   | "eleven sheep"               | 11          | 0
  left_pub     | "Left Pub"     | "the left half of the pub"   | 0           | 1
  right_pub    | "Right Pub"    | "the right half of the pub"  | 0           | 1
  post_office  | "Second Post"  | "the post office"            | 0           | 2
  cottage      | "Gunn's End"   | "a cottage and two sheep"    | 2           | 2

  windmill     | "Mill Holm"    | "the windmill"               | 0           | 2
  bakery       | "The Crumb"    | "the bakery"                 | 0           | 2
  seven_sheep  | "Wool Skerry"  | "seven sheep"                | 7           | 0
  school       | "Late Mark"    | "the school"                 | 0           | 2
  bus_shelter  | "Request Stop" | "the bus shelter"            | 0           | 2
  manse        | "Two Sugars"   | "the manse"                  | 0           | 2

  bowlers_end  | "Long Off"     | "the bowler's end"           | 0           | 0
  batters_end  | "Not Out"      | "the batsman's end"          | 0           | 0
  nine_sheep   | "The Outfield" | "nine sheep"                 | 9           | 0
  barber       | "Close Shave"  | "the barber's shop"          | 0           | 2
  bandstand    | "Oompah Reef"  | "the bandstand"              | 0           | 2
  hotel        | "Sea View"     | "the Inland Hotel"           | 0           | 2

  chapel       | "Amen Stack"   | "the chapel"                 | 0           | 2
  phone_box    | "Trunk Call"   | "the telephone box"          | 0           | 2
  gerald       | "Gerald"       | "one sheep (Gerald)"         | 1           | 0
  library      | "Overdue"      | "the library"                | 0           | 2
  institute    | "Gradual Head" | "the Institute of Erosion"   | 0           | 2
  bungalow     | "Mother's"     | "a bungalow and three sheep" | 3           | 2

  pier_house   | "Knobble"      | "the pier house, five sheep" | 5           | 2
}

pub table Resident | title: Str       | home: Lot {
  orr              | "Mr Orr"         | :lighthouse
  morag            | "Morag"          | :left_pub
  dougal           | "Dougal"         | :left_pub
  tam              | "Old Tam"        | :right_pub
  pym              | "Miss Pym"       | :post_office
  gunn             | "Mrs Gunn"       | :cottage
  minister         | "the Minister"   | :cottage

  meal             | "Mr Meal"        | :windmill
  bapp             | "Mrs Bapp"       | :bakery
  tait             | "Miss Tait"      | :school
  ishbel           | "Wee Ishbel"     | :school
  budge            | "Mr Budge"       | :bus_shelter
  agnes            | "Agnes"          | :manse
  edith            | "Edith"          | :manse

  flett            | "Mr Flett"       | :bowlers_end
  rendall          | "Dr Rendall"     | :batters_end
  shearer          | "Mr Shearer"     | :barber
  major            | "the Major"      | :barber
  groat            | "Mrs Groat"      | :bandstand
  hector           | "Hector"         | :hotel
  muir             | "Lady Muir"      | :hotel

  canon            | "Canon Ley"      | :chapel
  isbister         | "Mrs Isbister"   | :phone_box
  quire            | "Miss Quire"     | :library
  linklater        | "Mr Linklater"   | :library
  silt             | "Professor Silt" | :institute
  mother           | "Mother"         | :bungalow
  aunt             | "Aunt Vi"        | :bungalow

  skea             | "Captain Skea"   | :pier_house
}

// The islands that are flat enough to skip. Their weight takes `drag` miles off the first skip.
pub table Island | title: Str | drag: Size | verdict: Str {
  flatsay        | "Flatsay"  | 0          | "about right"
  bannock        | "Bannock"  | 1          | "on the heavy side"
  skillet        | "Skillet"  | 1          | "well balanced"
  doily          | "Doily"    | 0          | "nice and light"
}

// Knobble is too pointed to skip, so its one lot never moves. The ferry is based there.
pub const knobble: Lot = :pier_house

// An island's lots from stern to bow, which is the order in which they come off.
pub fn Island.lots(self) -> List<Lot> {
  match self {
    :flatsay => [:lighthouse, :eleven_sheep, :left_pub, :right_pub, :post_office, :cottage]
    :bannock => [:windmill, :bakery, :seven_sheep, :school, :bus_shelter, :manse]
    :skillet => [:bowlers_end, :batters_end, :nine_sheep, :barber, :bandstand, :hotel]
    :doily => [:chapel, :phone_box, :gerald, :library, :institute, :bungalow]
  }
}

// The island that a lot started on, or none for Knobble's.
pub fn Lot.origin(self) -> Island? { Island.all.first_where(island => island.lots().has(self)) }

pub fn Lot.residents(self) -> List<Resident> {
  Resident.all.filter(resident => resident.home == self)
}

pub data Census { sheep: Int, half_buildings: Int, residents: Int }

pub fn census(lots: [Lot]) -> Census {
  Census {
    sheep: lots.sum(lot => lot.sheep),
    half_buildings: lots.sum(lot => lot.half_buildings),
    residents: lots.sum(lot => lot.residents().size),
  }
}

pub fn Census.buildings(self) -> Text {
  if @half_buildings == 1 { return "½" }
  "{@half_buildings / 2}{if @half_buildings % 2 == 1 { "½" } else { "" }}"
}

// For a board's bottom rail, as in "0 sheep, ½ building, 2 residents".
pub fn Census.in_words(self) -> Text {
  building = if @half_buildings is 1 | 2 { "building" } else { "buildings" }
  "{@sheep} sheep, {@buildings()} {building}, {@residents.with_noun("resident")}"
}

// For a second count on the same rail, as in "38, 17½, 27".
pub fn Census.in_figures(self) -> Text { "{@sheep}, {@buildings()}, {@residents}" }

test "every lot starts on exactly one island" {
  placed = Island.all.flat_map(island => island.lots()) + [knobble]
  expect Lot.all.all(lot => placed.count(other => other == lot) == 1)
}

expect census(Lot.all) == Census { sheep: 38, half_buildings: 36, residents: 29 }
expect census([:left_pub]).buildings() == "½"
expect census([:lighthouse, :left_pub]).buildings() == "1½"
expect census([:right_pub]).in_words() == "0 sheep, ½ building, 1 resident"
expect census([:post_office, :cottage]).in_words() == "2 sheep, 2 buildings, 3 residents"
expect census([:left_pub, :cottage]).in_figures() == "2, 1½, 4"

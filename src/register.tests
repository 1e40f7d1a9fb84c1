import ./helpers { cells, endings, islet_names, lines_of, pages_of }
import ./islands { Island }

fn rows(sea: Archipelago) -> List<List<Text>> { lines_of(frame(sea)).map(line => cells(line)) }

test "the register says where everyone is" {
  var sea = Archipelago.new(23)
  sea.throw(:doily, 45)
  sea.throw(:bannock, 88)
  expect rows(sea).map(row => row.join(" | ")) == [
    `Where | What | Sheep Bldg | Who`,
    `Lamp Rock | the lighthouse | . | 1 | Mr Orr`,
    `The Eleven | eleven sheep | 11 | .`,
    `Left Pub | the left half of the pub | . | ½ | Morag, Dougal`,
    `Right Pub | the right half of the pub | . | ½ | Old Tam`,
    `Second Post | the post office | . | 1 | Miss Pym`,
    `" | a cottage and two sheep | 2 | 1 | Mrs Gunn, the Minister`,
    `Bannock | the windmill | . | 1 | Mr Meal`,
    `" | the bakery | . | 1 | Mrs Bapp`,
    `" | seven sheep | 7 | .`,
    `" | the school | . | 1 | Miss Tait, Wee Ishbel`,
    `" | the bus shelter | . | 1 | Mr Budge`,
    `" | the manse | . | 1 | Agnes, Edith`,
    `Skillet | the bowler's end | . | . | Mr Flett`,
    `" | the batsman's end | . | . | Dr Rendall`,
    `" | nine sheep | 9 | .`,
    `" | the barber's shop | . | 1 | Mr Shearer, the Major`,
    `" | the bandstand | . | 1 | Mrs Groat`,
    `" | the Inland Hotel | . | 1 | Hector, Lady Muir`,
    `Amen Stack | the chapel | . | 1 | Canon Ley`,
    `Trunk Call | the telephone box | . | 1 | Mrs Isbister`,
    `Gerald | one sheep (Gerald) | 1 | .`,
    `" | the library | . | 1 | Miss Quire, Mr Linklater`,
    `" | the Institute of Erosion | . | 1 | Professor Silt`,
    `" | a bungalow and three sheep | 3 | 1 | Mother, Aunt Vi`,
    `Knobble | the pier house, five sheep | 5 | 1 | Captain Skea`,
    `In all | 38 | 18 | 29 residents`,
  ]

  expect frame(sea).footing == "Before erosion: 38 sheep, 18 buildings, 29 residents"
}

// An island's six rows: a name for each islet, and then ditto marks for what settled on the last.
fn where_column(sea: Archipelago, island: Island) -> List<Text> {
  var names: List<Text> = match sea.chains.first_where(chain => chain.island == island) {
    some(chain) => islet_names(chain)
    none => ["{island.title}"]
  }

  names.grow_to(6, "\"")
  names
}

// Reads a number from the register, in halves.
fn halves(cell: Str) -> Int {
  match cell {
    "." => 0
    "½" => 1
    else => 2 * (cell.to_int() else panic("not a number"))
  }
}

test "however the lesson ends, each row is on the right islet, and the rows add up" {
  set_time_limit(120s)
  for sea in endings(each(1..=89)) {
    page = rows(sea)
    entries = page[1..page.size - 1]
    places = entries.map(row => copy row[0])
    expect places == Island.all.flat_map(island => where_column(sea, island)) + ["Knobble"]
    expect places.all(name => name == "\"" or places.count(other => other == name) == 1)
    expect entries.map(row => copy row[1]) == islands.Lot.all.map(lot => "{lot.contents}")

    expect entries.sum(row => halves(row[2])) == 2 * 38
    expect entries.sum(row => halves(row[3])) == 2 * 18
    expect entries.sum(row => if row.size > 4 { row[4].count(",") + 1 } else { 0 }) == 29
    expect page[page.size - 1] == ["In all", "38", "18", "29 residents"]
  }
}

test "however the pages fall, they have the heads, each row once, and no place split" {
  set_time_limit(120s)
  for sea in endings(each(1..=89)) {
    whole = lines_of(frame(sea))
    for window_rows in 24..=33 {
      parts = pages_of(booklet(sea), window_rows).map(page => lines_of(page))
      expect parts.size == 2 and parts.flat_map(lines => copy lines[1..]) == whole[1..]
      for lines in parts {
        expect lines[0] == whole[0] and cells(lines[1])[0] is not "\"" | "In all"
      }
    }

    expect pages_of(booklet(sea), 34) == [frame(sea)]
  }
}

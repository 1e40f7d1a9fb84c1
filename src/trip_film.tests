import ./board { Board }
import ./helpers { cells, expect_calm, lines_of, opening_for, text_of }
import ./islands { Island, Lot, Resident }
import ./chart
import ./map_reader
import ./names
import ./register
import ./skipping

fn trip_to(sea: Archipelago, name: Str) -> List<Frame> {
  :found(trip) = trips.look_up(sea, names.words_in(name)) else panic("not one place")
  frames(sea, trip)
}

fn stills_of(film: [Frame]) -> List<Frame> { film.filter(frame => frame.is_still) }

// Every island at this angle, with some still unthrown.
fn sea_at(angle: skipping.Angle, throws: Size) -> Archipelago {
  var sea = Archipelago.new(opening_for(angle))
  for at in 0..throws { sea.throw(Island.all[1 + (angle + at) % 3], angle) }
  sea
}

// The rows of the register as it's printed, by place.
fn registered(sea: Archipelago) -> List<List<List<Text>>> {
  var places = List<List<List<Text>>>()
  for line in lines_of(register.frame(sea))[1..=25] {
    if cells(line)[0] != "\"" { places.push([]) }
    places[places.size - 1].push(cells(line))
  }

  places
}

fn number(cell: Str) -> Int {
  if cell == "." { 0 } else { cell.to_int() else panic("no number") }
}

fn residents_in(row: [Text]) -> List<Text> {
  row[4..].flat_map(cell => cell.split_text(", ").map(name => "{name}"))
}

// What the bottom rail should say of a place, going by its rows in the register.
fn rail_for(rows: [List<Text>]) -> Text {
  sheep = rows.sum(row => number(row[2]))
  people = rows.sum(row => residents_in(row).size)
  whole = rows.filter(row => row[3] != "½").sum(row => number(row[3]))
  (here, away) = if rows[0][3] == "½" {
    (if whole == 0 { "½ building" } else { "{whole}½ buildings" }, "{17 - whole}½")
  } else {
    (whole.with_noun("building"), "{18 - whole}")
  }

  "{rows[0][0]}: {sheep} sheep, {here}, {people} resident{if people == 1 { "" } else { "s" }} · Elsewhere: {38 - sheep}, {away}, {29 - people}"
}

test "a trip finds what the register has at a place, as far away as the map says" {
  set_time_limit(120s)
  sea = sea_at(each(1..=89), throws: each(1, 3))
  islets = map_reader.islets_on(lines_of(chart.frame(sea)))
  for rows in registered(sea) {
    place = rows[0][0]
    film = trip_to(sea, place)
    rail = rail_for(rows)
    expect film.all(frame => frame.footing == rail)
    expect film.all(frame => frame.heading == "FIELD TRIP · Year {sea.chains.size}00")
    expect film[0].rows().all(row => row.size == 80) and film[0].rows().size == 22

    var stills = stills_of(film)
    if islets.first_where(islet => islet.name == place)?.mile is some(mile) {
      expect stills.remove(0).caption.starts_with("To {place}: {mile} miles, {6 * mile} minutes. ")
    }

    expect stills.size == rows.size
    for at, row in rows {
      text = text_of(stills[at])
      expect text.contains(row[1]) and text.count("@") == number(row[2])
      expect Resident.all.map(who => "{who.title}").filter(name => text.contains(" {name} "))
        == residents_in(row)
    }
  }
}

// The islets that a picture names, from the top down.
fn islets_named(frame: Frame, chain: skipping.Chain) -> List<Text> {
  known = helpers.islet_names(chain)
  lines_of(frame).flat_map(line => known.filter(name => line.contains(name)))
}

test "a crossing passes the nearer islets in order, and the giants keep quiet" {
  set_time_limit(120s)
  sea = sea_at(each(1..=89), throws: 3)
  for chain in sea.chains {
    islets = helpers.islet_names(chain)
    for last, place in islets {
      var reel = Reel.new(), passed = List<Text>()
      cross(edit reel, Route { chain, at: last })
      for frame in reel.frames {
        named = islets_named(frame, chain)
        expect named == passed or (named.size == passed.size + 1 and named == islets[..named.size])
        passed = named
        expect_calm("{frame.caption}\n{text_of(frame)}")
        expect text_of(frame).contains("FERRY") and not text_of(frame).contains("“")
      }

      [still] = stills_of(reel.frames) else panic("there should be one still")
      expect islets_named(still, chain) == islets[..=last]
      expect lines_of(still)[afloat].count("▒") == 2 * (last + 1)
      expect still.caption.starts_with("To {place}: ")
      expect last == 0 or still.caption.contains("We pass {islets[..last].join(", then ")}.")
      expect board.caption_lines(still.caption).size <= board.caption_height
    }
  }
}

test "a trip to one row takes 30 seconds at most, with animation or without" {
  set_time_limit(120s)
  sea = sea_at(each(1..=45), throws: each(0, 3))
  for lot in Lot.all {
    film = trip_to(sea, lot.contents)
    expect film.sum(frame => frame.hold.ms()) <= 29_000
    expect stills_of(film).sum(frame => 4000 + 45 * frame.caption.char_count()) <= 29_000
  }
}

test "a scene's still has no smears from what came before it" {
  sea = sea_at(80, throws: 3)
  var slate = Board.new(each(0..5)), marked = Set<(Int, Int, Char)>()
  for frame in trip_to(sea, each("bannock", "skillet", "doily")) {
    smeared = slate.redraw(frame.picture)
    for y, row in smeared.rows {
      for x, cell in row {
        mark = cell else continue
        if mark.chalk is not :smear | :dust {
          marked.add((x, y, mark.glyph))
        } else if frame.is_still {
          expect marked.has((x, y, mark.glyph))
        }
      }
    }

    if frame.is_still { marked = Set() }
  }
}

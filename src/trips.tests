import ./helpers { cells, endings, lines_of }
import ./islands { Resident }
import ./register

// Sums up a lookup, as in "Left Pub: left_pub".
fn answer(sea: Archipelago, typed: Str) -> Text {
  match look_up(sea, names.words_in(typed)) {
    :found(trip) => "{trip.place.name}: {trip.lots.map(lot => "{lot.name}").join(" ")}"
    :several(places) => "{places.join(", ")}?"
    :missing => "missing"
  }
}

test "a row is found by its place, its contents, a resident or the island that it came from" {
  var sea = Archipelago.new(23)
  expect answer(sea, "second post") == "Second Post: post_office cottage"
  expect answer(sea, "cottage") == "Second Post: cottage"
  expect answer(sea, "minister") == "Second Post: cottage"
  expect answer(sea, "flatsay") == "Lamp Rock, The Eleven, Left Pub, Right Pub, Second Post?"
  expect answer(sea, "knobble") == "Knobble: pier_house"

  expect answer(sea, "overdue") == "missing" and answer(sea, "mother") == "Doily: bungalow"
  sea.throw(:doily, 30)
  expect answer(sea, "overdue") == "Overdue: library institute bungalow"
  expect answer(sea, "mother") == "Overdue: bungalow"
}

test "places are listed in the register's order, and not in the order of the throws" {
  var sea = Archipelago.new(23)
  sea.throw(:doily, 20)
  sea.throw(:bannock, 20)
  expect answer(sea, "sheep")
    == "The Eleven, Second Post, Wool Skerry, Skillet, Gerald, Mother's, Knobble?"
}

test "a name is looked for in one thing at a time" {
  expect answer(Archipelago.new(23), each("morag dougal", "lamp rock lighthouse", "")) == "missing"
}

test "however the lesson has gone, all that the register names is found on its own row" {
  set_time_limit(120s)
  for sea in endings(each(1, 10, 20, 23, 30, 35, 45, 80, 88)) {
    var place = ""
    for at, line in lines_of(register.frame(sea))[1..=Lot.all.size] {
      (lot, row) = (Lot.all[at], cells(line))
      if row[0] != "\"" { place = row[0] }

      expect look_up(sea, names.words_in(place)) is :found(trip)
        and trip.place.name == place
        and trip.lots == trip.place.lots
        and trip.lots.has(lot)
      expect answer(sea, row[1]) == "{place}: {lot.name}"
      for resident in Resident.all.filter(resident => resident.home == lot) {
        expect answer(sea, resident.title) == "{place}: {lot.name}"
      }
    }
  }
}

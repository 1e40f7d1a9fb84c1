import ./board { Frame }
import ./helpers { expect_calm, lines_of, text_of }
import ./islands { Resident }

fn alone(lot: Lot) -> Place { Place { name: lot.islet, lots: [lot] } }

fn with_neighbors(lot: Lot) -> Place {
  island = lot.origin() else return alone(lot)
  Place { name: island.title, lots: island.lots() }
}

fn frames_of(place: Place, lot: Lot, is_thrown: Bool = true) -> List<Frame> {
  var reel = Reel.new()
  film(edit reel, place, lot, is_thrown)
  reel.frames
}

test "every frame has the row's sheep and residents, and nobody else is drawn or mentioned" {
  lot = each(Lot.all)
  place = each(alone(lot), with_neighbors(lot))
  for frame in frames_of(place, lot, is_thrown: each(false, true)) {
    text = text_of(frame)
    expect text.count("@") == lot.sheep and text.contains(lot.contents)
    expect text.count("( - - )") == Resident.all.count(who => who.home == lot)
    for who in Resident.all {
      expect lines_of(frame)[feet + 2].contains(" {who.title} ") == (who.home == lot)
      expect who.home == lot or not "{text}{frame.caption}".contains(who.title)
    }
  }
}

test "a scene is calm, blames erosion, and ends on one still that has all of its words" {
  (lot, is_thrown) = (each(Lot.all), each(false, true))
  place = each(alone(lot), with_neighbors(lot))
  frames = frames_of(place, lot, is_thrown)
  for frame in frames { expect_calm("{frame.caption}\n{text_of(frame)}") }

  [still] = frames.filter(frame => frame.is_still) else panic("there should be one still")
  script = scene_of(place, lot, is_thrown).script
  expect text_of(still).contains(script.line) and text_of(still).contains(script.reply)
  expect still.caption.lower_ascii().contains("erosion")
  expect board.caption_lines(still.caption).size <= board.caption_height
}

test "something is always moving, besides the sea" {
  lot = each(Lot.all)
  views = frames_of(alone(lot), lot).map(frame => lines_of(frame)[..=feet].join("\n"))
  for at in 0..views.size - 8 { expect views[at..at + 8].any(view => view != views[at]) }
}

test "the ground ends in the sea only where the place does" {
  (lots, is_sea_west, is_sea_east) = each<(List<Lot>, Bool, Bool)>(
    ([:post_office], true, true),
    ([:post_office, :cottage], true, false),
    ([:right_pub, :post_office], false, true),
    ([:right_pub, :post_office, :cottage], false, false),
  )
  ground = lines_of(frames_of(Place { name: "", lots }, :post_office)[0])[feet + 1]
  expect ground.starts_with(" ") == is_sea_west and ground.ends_with(" ") == is_sea_east
}

test "each row has a picture of its own, and a new caption once its island has been thrown" {
  var pictures = Set<Text>(), captions = List<Text>()
  for lot in Lot.all {
    (before, after) = (frames_of(alone(lot), lot, false), frames_of(alone(lot), lot, true))
    pictures.add(lines_of(after[0])[3..=feet].join("\n"))
    captions.push(after[0].caption)
    if lot.origin() is some(island) and island != :flatsay { captions.push(before[0].caption) }
  }

  expect pictures.size == 25 and Set.of(captions).size == captions.size
}

test "the cricketers are only parted if their pitch is" {
  lot: Lot = each(:bowlers_end, :batters_end)
  (before, moved) =
    (frames_of(with_neighbors(lot), lot, false), frames_of(with_neighbors(lot), lot))
  expect before[0].caption != moved[0].caption
  expect not before[0].caption.contains("part") and not moved[0].caption.contains("part")
  expect frames_of(alone(lot), lot)[0].caption.contains("parted")
}

fn way_to(lot: Lot, from: Place) -> Text {
  if from.lots.has(lot) { "by hand" } else { "by sea" }
}

test "however Flatsay is thrown, the post goes by hand just where the register has no sea between" {
  places = archipelago.Archipelago.new(each(15..=32)).places()
  place = places.first_where(found => found.lots.has(:post_office)) else panic("no post office")

  // She tells of her two neighbors from west to east, or else of both halves of the pub.
  (name, lot): (Str, Lot) = if place.lots.has(:right_pub) {
    ("The bar", :left_pub)
  } else {
    ("Next door", :cottage)
  }

  said = "Next door, {way_to(:right_pub, place)}. {name}, {way_to(lot, place)}."
  for frame in frames_of(place, :post_office) {
    expect lines_of(frame)[0].contains(said) and lines_of(frame)[0].count(", by ") == 2
  }
}

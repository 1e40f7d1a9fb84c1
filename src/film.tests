fn text_of(frame: Frame) -> Text { frame.picture.rows.map(row => chalk.plain(row)).join("\n") }

fn stills(sea: Archipelago) -> List<Frame> { latest_throw(sea, 0).filter(frame => frame.is_still) }

test "the lighthouse, the sheep and the left half of the pub stay behind in that order" {
  captions = stills(Archipelago.new(20)).map(frame => frame.caption)
  landings = captions.filter(caption => caption.contains("miles on"))
  expect landings[0].starts_with("15 miles on: the lighthouse.")
  expect landings[1].starts_with("12 miles on: eleven sheep.")
  expect landings[2].starts_with("9 miles on: the left half of the pub.")
}

test "nothing is thrown until the ferry has gone" {
  frames = latest_throw(Archipelago.new(20), 0)
  last_ferry =
    frames.find_last_where(frame => text_of(frame).contains("_H_")) else panic("no ferry")
  launch = frames.find_where(frame => frame.caption.starts_with("Grain")) else panic("no launch")
  expect last_ferry < launch - 1
  expect not frames[last_ferry].footing.contains("Aloft")
}

test "the count on the rail follows the sheep down" {
  footings = stills(Archipelago.new(20)).map(frame => frame.footing)
  expect footings.has("Ashore: 25 sheep, 14 buildings, 22 residents · Aloft: 13, 4, 7")
  expect footings.has("Ashore: 36 sheep, 15½ buildings, 25 residents · Aloft: 2, 2½, 4")
  expect footings.last() == "Ashore: 38 sheep, 18 buildings, 29 residents"
}

test "the giants say one word in each century, at its end" {
  var sea = Archipelago.new(20)
  angle: skipping.Angle = each(20, 40, 80)
  for century in 1..=4 {
    spoken = stills(sea).filter(frame => text_of(frame).contains("“"))
    expect spoken.size == 1
    expect spoken[0].heading.ends_with("Year {100 * century}")
    word = text_of(spoken[0]).split_text("“").last()?.cut_text("”").0
    expect word is some(text) and text.words().count() == 1
    if sea.whole_islands().first() is some(island) { sea.throw(island, angle) }
  }
}

test "every caption of every throw fits beside the lecturer" {
  set_time_limit(120s)
  island = each(islands.Island.all[1..])
  for angle in 1..=89 {
    var sea = Archipelago.new(18 + angle % 8)
    sea.throw(island, angle)
    for frame in latest_throw(sea, seed: angle) {
      expect board.caption_lines(frame.caption).size <= board.caption_height
    }
  }
}

test "the opening and closing captions fit too" {
  frames = latest_throw(Archipelago.new(each(18..=25)), seed: each(0..4))
  for caption in frames.map(frame => frame.caption) + [lecturer.roll_call, lecturer.farewell] {
    expect board.caption_lines(caption).size <= board.caption_height
  }
}

test "every sheep on a thrown island is drawn after each bounce" {
  counts = stills(Archipelago.new(20))
    .filter(frame => frame.caption.contains("miles on") or frame.caption.starts_with("Grain"))
    .map(frame => text_of(frame).count("@"))
  expect counts == [13, 13, 13, 13, 13, 13, 13]
}

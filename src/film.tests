import ./helpers { expect_calm, islet_names, lines_of, opening_for, text_of }
import ./islands { Island, Resident }

fn stills(sea: Archipelago) -> List<Frame> { latest_throw(sea, 0).filter(frame => frame.is_still) }

test "the lighthouse, the sheep and the left half of the pub stay behind in that order" {
  captions = stills(Archipelago.new(20)).map(frame => frame.caption)
  landings = captions.filter(caption => caption.contains("miles on"))
  expect landings[0].starts_with("15 miles on: the lighthouse.")
  expect landings[1].starts_with("12 miles on: eleven sheep.")
  expect landings[2].starts_with("9 miles on: the left half of the pub.")
}

test "nothing is thrown until the ferry has gone" {
  frames = latest_throw(Archipelago.new(20), 0)
  last_ferry =
    frames.find_last_where(frame => text_of(frame).contains("_H_")) else panic("no ferry")
  launch = frames.find_where(frame => frame.caption.starts_with("Grain")) else panic("no launch")
  expect last_ferry < launch - 1
  expect not frames[last_ferry].footing.contains("Aloft")
}

test "the count on the rail follows the sheep down" {
  footings = stills(Archipelago.new(20)).map(frame => frame.footing)
  expect footings.has("Ashore: 25 sheep, 14 buildings, 22 residents · Aloft: 13, 4, 7")
  expect footings.has("Ashore: 36 sheep, 15½ buildings, 25 residents · Aloft: 2, 2½, 4")
  expect footings.last() == "Ashore: 38 sheep, 18 buildings, 29 residents"
}

test "the giants say one word in each century, at its end" {
  var sea = Archipelago.new(20)
  angle: skipping.Angle = each(20, 40, 80)
  for century in 1..=4 {
    spoken = stills(sea).filter(frame => text_of(frame).contains("“"))
    expect spoken.size == 1
    expect spoken[0].heading.ends_with("Year {100 * century}")
    word = text_of(spoken[0]).split_text("“").last()?.cut_text("”").0
    expect word is some(text) and text.words().count() == 1
    if sea.whole_islands().first() is some(island) { sea.throw(island, angle) }
  }
}

test "every caption of every throw fits beside the lecturer" {
  set_time_limit(120s)
  island = each(islands.Island.all[1..])
  for angle in 1..=89 {
    var sea = Archipelago.new(opening_for(angle))
    sea.throw(island, angle)
    for frame in latest_throw(sea, seed: angle) {
      expect board.caption_lines(frame.caption).size <= board.caption_height
    }
  }
}

test "the opening and closing captions fit too" {
  frames = latest_throw(Archipelago.new(each(15..=32)), seed: each(0..4))
  for caption in frames.map(frame => frame.caption) + [lecturer.roll_call, lecturer.farewell] {
    expect board.caption_lines(caption).size <= board.caption_height
  }
}

test "every sheep on a thrown island is drawn after each bounce" {
  counts = stills(Archipelago.new(20))
    .filter(frame => frame.caption.contains("miles on") or frame.caption.starts_with("Grain"))
    .map(frame => text_of(frame).count("@"))
  expect counts == [13, 13, 13, 13, 13, 13, 13]
}

// A sea for each throw that can be filmed: every island at every angle, in centuries that vary.
fn every_throw() -> List<Archipelago> {
  var seas = List<Archipelago>()
  for angle in 15..=32 { seas.push(Archipelago.new(angle)) }
  for island in Island.all[1..] {
    for angle in 1..=89 {
      var sea = Archipelago.new(opening_for(angle))
      others = sea.whole_islands().filter(other => other != island)
      for other in others[..angle % 3] { sea.throw(other, 90 - angle) }
      sea.throw(island, angle)
      seas.push(sea)
    }
  }

  seas
}

fn latest(sea: Archipelago) -> Chain { sea.chains[sea.chains.size - 1] }

// What the bottom rail should say. It counts here, and doesn't ask `islands.census`.
fn rail_for(aloft: [Lot]) -> Text {
  sheep = aloft.sum(lot => lot.sheep)
  halves = aloft.sum(lot => lot.half_buildings)
  people = Resident.all.count(resident => aloft.has(resident.home))
  half = if halves % 2 == 1 { "½" } else { "" }
  ashore =
    "Ashore: {38 - sheep} sheep, {(36 - halves) / 2}{half} buildings, {29 - people} residents"
  if aloft.is_empty() { ashore } else { "{ashore} · Aloft: {sheep}, {halves / 2}{half}, {people}" }
}

test "in every frame, what's counted and shown in the air is what hasn't landed yet" {
  set_time_limit(120s)
  sea = each(every_throw())
  chain = latest(sea)
  lots = chain.island.lots()
  var is_launched = false, landings = List<Text>(), rails_before = List<Text>(), close_up_count = 0
  for frame in latest_throw(sea, 0) {
    if frame.caption.starts_with("Grain by grain") { is_launched = true }
    if frame.caption.contains(" miles on") { landings.push_unique(frame.caption) }
    if not is_launched {
      if rails_before.last() != frame.footing { rails_before.push(frame.footing) }
      continue
    }

    aloft = if landings.size == chain.islets.size { lots[..0] } else { lots[landings.size..] }
    expect frame.footing == rail_for(aloft)

    // The ferry has gone, and only a close-up has names on the floor.
    text = text_of(frame)
    expect not text.contains("_H_o") and not text.contains("FERRY")
    if text.contains("( - - )") {
      named = Resident.all.filter(resident => text.contains(" {resident.title} "))
      expect named.size == 2 and named.all(resident => aloft.has(resident.home))
      if frame.is_still { close_up_count += 1 }
    } else {
      expect aloft.sum(lot => lot.sheep) <= text.count("@") <= lots.sum(lot => lot.sheep)
    }
  }

  // The island is lifted to be weighed, and put back for the ferry.
  expect rails_before == [rail_for([]), rail_for(lots), rail_for([])]
  expect landings.size == chain.islets.size and close_up_count == 2
}

// The camera only moves east, so sheep can leave the board but never come back.
test "no sheep is hidden during a throw, even for a frame" {
  set_time_limit(120s)
  sea = each(every_throw())
  frames = latest_throw(sea, 0)
  launch = frames.find_where(frame => frame.caption.starts_with("Grain")) else panic("no launch")
  var in_view = latest(sea).island.lots().sum(lot => lot.sheep)
  for frame in frames[launch..] {
    text = text_of(frame)
    if text.contains("eroded at") { break }
    if text.contains("( - - )") { continue }
    expect text.count("@") <= in_view
    in_view = text.count("@")
  }
}

// The numbers on the measure under the water, from west to east.
fn measured(frame: Frame) -> List<Int> {
  lines_of(frame)[waterline + 1].split('-').filter_map(part => part.to_int())
}

test "the film gives each throw's own angle, islets and gaps" {
  set_time_limit(120s)
  sea = each(every_throw())
  chain = latest(sea)
  frames = latest_throw(sea, 0)
  title = chain.island.title
  expect frames.all(frame => frame.heading.contains("Fig. {sea.chains.size}, {title} ·"))
  expect frames.any(
    frame => frame.caption.contains("{title} begins to wear away, at {chain.angle}°")
  )

  for at, name in islet_names(chain) {
    gap = chain.islets[at].gap
    what = if chain.islets.size == 1 {
      ", all of {title}"
    } else {
      ": {chain.island.lots()[at].contents}"
    }

    landed = frames.first_where(frame => frame.caption.starts_with("{gap} miles on{what}"))
      else panic("the lecturer passed over an islet")
    expect lines_of(landed)[waterline + 2..].any(line => line.contains(name))
    expect measured(landed).last() == gap
    expect text_of(landed).count("@") >= chain.island.lots()[at..].sum(lot => lot.sheep)
    expect landed.caption.contains("with all the rest") == (1 < chain.islets[at].lots.size < 6)
  }

  gaps = chain.islets.map(islet => islet.gap)
  survey = frames.first_where(frame => text_of(frame).contains("{title}, eroded at {chain.angle}°"))
    else panic("no view of the whole chain")
  expect measured(survey) == gaps
  listed = gaps.map(gap => "{gap}").join(", ")
  expect gaps.size == 1 or survey.caption.contains("the gaps shrink: {listed} miles")
}

// The row of the highest part of the floor, in a throw's first close-up.
fn floor_top(angle: skipping.Angle) -> Int {
  var sea = Archipelago.new(20)
  sea.throw(:doily, angle)
  tea = stills(sea).first_where(frame => text_of(frame).contains("( - - )")) else panic("no tea")
  lines_of(tea).find_where(line => line.contains("▒")) else panic("no floor")
}

test "the close-ups are at the slant of their own throw" {
  expect floor_top(60) < floor_top(30) < floor_top(5)
}

// A pipe gets only the stills, so these look at the frames that only a terminal shows too.
test "in every throw, one word is said, once a century has passed" {
  set_time_limit(120s)
  sea = each(every_throw())
  var said = List<Text>()
  for frame in latest_throw(sea, 0) {
    (_, some(quoted)) = text_of(frame).cut_text("“") else continue
    expect not quoted.contains("“") and frame.heading.ends_with("Year {100 * sea.chains.size}")
    said.push_unique(quoted.cut_text("”").0)
  }

  expect said.size == 1 and said[0].words().count() == 1
}

test "nobody acts surprised in any frame of any throw" {
  set_time_limit(120s)
  sea = each(every_throw())
  for frame in latest_throw(sea, seed: latest(sea).angle) {
    expect_calm("{frame.caption}\n{text_of(frame)}")
  }
}

test "whatever the giants say in a century, it's one calm word" {
  word = giants.word(each(0..4), each(1..=6))
  expect word.words().count() == 1
  expect_calm(word)
}

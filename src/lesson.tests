import ./helpers { opening_for }

test "left to itself, the lesson throws each island once" (seed: Int) {
  var lesson = Lesson.new(seed)
  for _ in 0..3 { expect lesson.answer(:throw(Suggestion {})) == :thrown }
  expect lesson.is_over()
}

test "left to themselves, the giants use all of their angles, and start on any island" {
  var openings = List<Int>(), angles = List<Int>(), firsts = Set<Island>()
  for seed in 0..300 {
    var lesson = Lesson.new(seed)
    expect lesson.answer(:throw(Suggestion {})) == :thrown
    openings.push_unique(lesson.sea.chains[0].angle)
    angles.push_unique(lesson.sea.chains[1].angle)
    firsts.add(lesson.sea.chains[1].island)
  }

  expect (openings.min(), openings.max(), openings.size) == (18, 25, 8)
  expect (angles.min(), angles.max(), angles.size) == (12, 34, 23)
  expect firsts.size == 3
}

test "an island can't be thrown twice" {
  var lesson = Lesson.new(1)
  expect lesson.answer(requests.parse("doily 33")) == :thrown
  expect lesson.answer(requests.parse(each("doily", "flatsay 20"))) is :remark(_)
  expect lesson.sea.chains[1..].map(chain => (chain.island, chain.angle)) == [(:doily, 33)]
}

test "each place that can be listed is visited by its name, however the islands fell" {
  set_time_limit(120s)
  angle = each(1..=89)
  var lesson = Lesson.new(angle, opening_for(angle))
  while not lesson.is_over() {
    expect lesson.answer(lesson.read("{angle}")) == :thrown
    places = lesson.sea.places()
    for place in places {
      lesson.listed = places.map(other => other.name)
      expect lesson.answer(lesson.read(place.name)) == :trip(Trip { place, lots: place.lots })
    }
  }
}

test "no first letters of a listed name throw, even after a slip" {
  set_time_limit(120s)
  var lesson = Lesson.new(1, each(15..=32))
  for island in ["doily", "bannock", "skillet"] {
    places = lesson.sea.places().map(place => place.name)
    for name in places {
      for size in 1..=name.size {
        lesson.listed = places
        expect lesson.answer(lesson.read("xyzzy")) is :remark(_)
        expect lesson.answer(lesson.read(name[..size])) is :trip(_) or lesson.listed == places
      }
    }

    expect lesson.answer(lesson.read("{island} 20")) == :thrown
  }
}

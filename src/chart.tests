import ./helpers { cells, endings, islet_names, lines_of, pages_of }
import ./map_reader { Mapped, chain_titled, islet_on, islets_on, row_with }

test "the map labels each islet with its name, its symbol and its gap" {
  var sea = Archipelago.new(23)
  sea.throw(:skillet, 10)
  lines = lines_of(frame(sea))
  expect chain_titled(lines, "FLATSAY CHAIN, 23°") == [
    Mapped { name: "Lamp Rock", symbol: '☼', mile: 16, gap_label: 16 },
    Mapped { name: "The Eleven", symbol: '@', mile: 28, gap_label: 12 },
    Mapped { name: "Left Pub", symbol: '[', mile: 37, gap_label: 9 },
    Mapped { name: "Right Pub", symbol: ']', mile: 43, gap_label: 6 },
    Mapped { name: "Second Post", symbol: '⌂', mile: 47, gap_label: 4 },
  ]
  expect chain_titled(lines, "SKILLET CHAIN, 10°") == [
    Mapped { name: "Long Off", symbol: '"', mile: 10, gap_label: 10 },
    Mapped { name: "Not Out", symbol: '"', mile: 16, gap_label: 6 },
    Mapped { name: "The Outfield", symbol: '@', mile: 20, gap_label: 4 },
  ]
  expect lines[0].find_bytes("10") == 19 and lines[0].find_bytes("50") == 59
}

test "however the lesson ends, the map has each throw's angle and islets, and no others" {
  set_time_limit(120s)
  for sea in endings(each(1..=89)) {
    lines = lines_of(frame(sea))
    for chain in sea.chains {
      mapped = chain_titled(lines, " {chain.island.title.upper_ascii()} CHAIN, {chain.angle}° ")
      expect mapped.map(islet => copy islet.name) == islet_names(chain)

      var mile = 0
      for at, islet in chain.islets {
        mile += islet.gap
        expect mapped[at].mile == mile and mapped[at].gap_label == islet.gap
      }
    }

    expect islets_on(lines).size == sea.chains.sum(chain => chain.islets.size)

    for island in Island.all {
      is_thrown = sea.chains.any(chain => chain.island == island)
      expect lines.any(line => line.contains("▒ {island.title} (not yet eroded)")) == not is_thrown
    }

    expect lines.any(line => line.contains("Knobble"))
  }
}

test "the timetable links the halves of the pub, as far apart as they are on the map" {
  set_time_limit(120s)
  for sea in endings(each(15..=32)) {
    lines = lines_of(frame(sea))
    left = islet_on(lines, row_with(lines, "▒ Left Pub")) else panic("no left half")
    right = islet_on(lines, row_with(lines, "▒ Right Pub")) else panic("no right half")
    miles = right.mile - left.mile
    expect row_with(lines, " ferry ") == row_with(lines, "▒ Right Pub")

    table = lines[row_with(lines, "REVISED FERRY TIMETABLE")..].map(line => cells(line))
    expect table[0][1] == "The Stone's Throw: {miles} miles, {6 * miles} minutes"
    expect table[1][..2] == ["Left Pub > Right Pub", "Right Pub > Left Pub"]

    // Out on one hour and back on the next. No crossing is long enough to miss its return.
    expect 6 * miles <= 50
    for trip, hour in [15, 17, 19, 21] {
      expect table[2 + trip][0] == "{hour}:00 > {hour}:{6 * miles}"
      expect table[2 + trip][1] == "{hour + 1}:00 > {hour + 1}:{6 * miles}"
    }
  }
}

test "however the lesson ends, the ferry's line runs from the boat to the right half of the pub" {
  set_time_limit(120s)
  for sea in endings(each(15..=32)) {
    lines = lines_of(frame(sea))
    (_, some(route)) =
      lines[row_with(lines, "▒ Right Pub")].cut_text(` ferry \__/ `) else panic("no boat")
    [line, _, islet, ..] = route.words().list() else panic("nothing follows the boat")
    expect line == "=".repeat(line.size) and islet == "▒]▒"
  }
}

test "a gap of 4 miles isn't labeled as .4" {
  lines = lines_of(frame(Archipelago.new(23)))
  expect lines[row_with(lines, "Second Post")].contains(" 4 ▒⌂▒ Second Post")
}

test "however the pages fall, each chain is whole on one, and they close on the ferry" {
  set_time_limit(120s)
  angle = each(1..=89)
  for at, sea in endings(angle) {
    whole = lines_of(frame(sea))

    // The shortest window, the tallest that the map doesn't fit, and one in between.
    height = frame(sea).rows().size
    for window_rows in [24, height, 24 + (angle + at) % (height - 24)] {
      parts = pages_of(booklet(sea), window_rows).map(page => lines_of(page))
      expect parts.size > 1 and parts.all(lines => lines[..3] == whole[..3])
      expect parts.sum(lines => islets_on(lines).size) == islets_on(whole).size

      for chain in sea.chains {
        title = " {chain.island.title.upper_ascii()} CHAIN, "
        page =
          parts.first_where(lines => lines.any(line => line.contains(title))) else panic("lost")
        on_page = islets_on(page)
        expect chain_titled(whole, title).all(islet => on_page.has(islet))
      }

      all_lines = parts.flat_map(lines => lines)
      labels = sea.whole_islands().map(island => "{island.title} (not yet eroded)")
      for label in labels + ["Knobble", "The Two Stacks", "TIMETABLE"] {
        expect all_lines.count(line => line.contains(label)) == 1
      }

      last = parts[parts.size - 1]
      table_y = row_with(last, "TIMETABLE")
      expect row_with(last, "FLATSAY CHAIN") < table_y
      expect last[table_y..] == whole[row_with(whole, "TIMETABLE")..whole.size - 1]
    }

    expect pages_of(booklet(sea), height + 1) == [frame(sea)]
  }
}

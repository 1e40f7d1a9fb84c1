import ./skipping

test "every throw has two close-ups, of people who are still in the air" {
  for island in Island.all {
    for angle in 1..=89 {
      chain = skipping.throw(island, angle)
      var shown = 0
      for hop in 0..chain.islets.size {
        aboard = chain.islets[hop..].flat_map(islet => islet.lots)
        for close_up in during(chain, hop) {
          expect aboard.has(close_up.uphill.who.home) and aboard.has(close_up.downhill.who.home)
          shown += 1
        }
      }

      expect shown == 2
    }
  }
}

test "both people are named and heard in full, at any slant" {
  island = each(Island.all)
  for close_up in [teatime(island), daily_life(island)] {
    for angle in 1..=89 {
      text = close_up.picture(angle, last_step).rows.map(row => chalk.plain(row)).join("\n")
      for speaker in [close_up.uphill, close_up.downhill] {
        expect text.contains(speaker.who.title) and text.contains(speaker.line)
      }
    }
  }
}

test "tea is poured at more of a slant after a steeper throw" {
  expect floor_y(60, 0) - floor_y(60, 70) > floor_y(20, 0) - floor_y(20, 70) > 0
}

fn gaps(island: Island, angle: Angle) -> List<Int> {
  throw(island, angle).islets.map(islet => islet.gap)
}

expect gaps(:flatsay, 20) == [15, 12, 9, 7, 5, 4]
expect gaps(:doily, 89) == [7]

test "the lighthouse comes off first, then eleven sheep, then the left half of the pub" {
  left_behind = throw(:flatsay, 20).islets[..3].map(islet => islet.lots)
  expect left_behind == [[:lighthouse], [:eleven_sheep], [:left_pub]]
}

test "no throw leaves the board, or skips more often than one at the best angle" {
  for island in Island.all {
    for angle in 1..=89 {
      skips = gaps(island, angle)
      expect skips.sum() <= longest_reach
      expect skips.size <= gaps(island, best_angle).size
    }
  }
}

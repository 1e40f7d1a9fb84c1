fn gaps(island: Island, angle: Angle) -> List<Int> {
  throw(island, angle).islets.map(islet => islet.gap)
}

// The claims take `first_gap` and `next_gap` as they are, so these cases hold them to their shape.
test gaps {
  :flatsay, 20 => [15, 12, 9, 7, 5, 4]
  :bannock, 20 => [14, 11, 8, 6, 5, 4]
  :skillet, 10 => [10, 6, 4]
  :skillet, 1  => [6]
  :doily, 45   => [25, 10, 4]
  :doily, 60   => [19]
  :doily, 89   => [7]
}

test "the lighthouse comes off first, then eleven sheep, then the left half of the pub" {
  left_behind = throw(:flatsay, 20).islets[..3].map(islet => islet.lots)
  expect left_behind == [[:lighthouse], [:eleven_sheep], [:left_pub]]
}

test "a skip of 4 miles is made, and what's aboard then settles together" {
  landed = throw(:doily, 45).islets.map(islet => islet.lots)
  expect landed == [[:chapel], [:phone_box], [:gerald, :library, :institute, :bungalow]]
}

test "no throw leaves the board, or skips more often than one at the best angle" {
  for island in Island.all {
    for angle in 1..=89 {
      skips = gaps(island, angle)
      expect skips.sum() <= longest_reach
      expect skips.size <= gaps(island, best_angle).size
    }
  }
}

test "the farther an angle is from the best, the fewer islets it leaves" {
  angle: Angle = each(1..=89)
  expected = match angle {
    19..=21 => 6
    18..=25 => 5
    15..=32 => 4
    8..=45 => 3
    2..=58 => 2
    else => 1
  }

  expect gaps(:doily, angle).size == expected
}

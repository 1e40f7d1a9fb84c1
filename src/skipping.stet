// What happens when an island is thrown: how far each skip goes, and what stays behind.
import ./islands { Island, Lot }

// Degrees above the water. Anything between level and straight up can be tried.
pub type Angle = Int where 1 <= it <= 89

pub const best_angle = 20     // As for any flat stone.
pub const shortest_skip = 4   // In miles. An island that can't go this far again settles.
pub const longest_reach = 52  // In miles. This is as much sea as the board has room for.

// `gap` is the miles from the islet before it, or from the giant for the first.
pub data Islet { gap: Int, lots: List<Lot> }

// The lot that an islet is named after.
pub fn Islet.first_lot(self) -> Lot { @lots[0] }

pub spec fn lots_on(islets: [Islet]) -> [Lot] { islets.flat_map(islet => islet.lots) }

// One throw's islets, from the nearest to the farthest. The film and the map are both drawn from
// this, and only `throw` can make one.
pub type Chain {
  pub readonly island: Island,
  pub readonly angle: Angle,
  pub readonly islets: List<Islet>,
}
  // All that was on the island is on its islets, once, and no islet is bare.
  claim lots_on(@islets) == @island.lots()
  claim @islets.size >= 1, every islet in @islets { islet.lots.size >= 1 }
  // The gaps shrink, and no skip is under 4 miles.
  claim every at in 1..@islets.size { @islets[at].gap < @islets[at - 1].gap }
  claim every islet in @islets { 4 <= islet.gap <= longest_reach }
  // The gaps are the skips: the first flight, and then what each bounce leaves of the one before.
  claim @islets[0].gap == first_gap(@island, @angle)
  claim every at in 1..@islets.size { @islets[at].gap == next_gap(@islets[at - 1].gap, @angle) }
  // Each bounce leaves just one lot behind.
  claim every at in 0..@islets.size - 1 { @islets[at].lots.size == 1 }
  // Several lots settle together only if the next skip would be under 4 miles.
  claim every islet in @islets { islet.lots.size == 1 or next_gap(islet.gap, @angle) < 4 }

// The miles from the giant to an islet.
pub fn Chain.mile(self, at: Size) -> Int { @islets[..at + 1].sum(islet => islet.gap) }

// An island that lands in one piece keeps its own name.
pub fn Chain.islet_name(self, at: Size) -> Str {
  if @islets.size == 1 { @island.title } else { @islets[at].first_lot().islet }
}

// The first flight is longest at 45 degrees.
fn first_gap(island: Island, angle: Angle) -> Int {
  7 + min(angle, 90 - angle) * 2 / 5 - island.drag
}

// A bounce costs least at the best angle, but always costs something.
fn next_gap(gap: Int, angle: Angle) -> Int {
  require 0 < gap <= longest_reach
  claim result < gap

  percent_kept = max(0, 77 - ((angle - best_angle).abs() * 3).ceil_div(2))
  min(gap - 1, (gap * percent_kept + 50) / 100)
}

// Each bounce leaves the sternmost lot behind, and whatever is still aboard settles together.
pub fn throw(island: Island, angle: Angle) -> Chain {
  claim result.island == island and result.angle == angle

  lots = island.lots()
  var islets = List<Islet>(), gap = first_gap(island, angle)
  while islets.size < lots.size - 1 and next_gap(gap, angle) >= shortest_skip {
    islets.push(Islet { gap, lots: [lots[islets.size]] })
    gap = next_gap(gap, angle)
  }

  islets.push(Islet { gap, lots: copy lots[islets.size..] })
  Chain { island, angle, islets }
}

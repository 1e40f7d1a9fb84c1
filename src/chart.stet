// The closing map, with the ferry timetable below it.
import ./archipelago { Archipelago, left_pub_at, right_pub_at }
import ./board { Frame }
import ./chalk { Picture, width }
import ./ferry { clock }
import ./islands { Island }
import ./lecturer
import ./pages { Booklet }
import ./sketches
import ./skipping { Chain, longest_reach }

const origin_x = 10  // Mile 0, where the giants stand. A column is a mile.
const legend_height = 4

// Each islet has a row to itself, so that no label can cover another.
data Lane { island: Island, chain: Chain? }

fn Lane.height(self) -> Int { 1 + (@chain?.islets.size else 1) }

// The throws fan out from the giants, to the south and the north by turns.
fn lanes(sea: Archipelago) -> List<Lane> {
  sea.chains.map(chain => Lane { island: chain.island, chain })
    + sea.whole_islands().map(island => Lane { island, chain: none })
}

fn draw_sea(edit picture: Picture) {
  for y in legend_height..picture.rows.size {
    for x in 1..width - 2 {
      if (x + 13 * y + y * y) % 37 == 0 { picture.write(x, y, "~~", :water) }
    }
  }

  picture.write(1, 0, "miles", :blue)
  picture.write(origin_x, 1, "-".repeat(longest_reach + 1), :blue)
  for mile in 0..=longest_reach by 10 {
    picture.write_centered(origin_x + mile, 0, "{mile}", :blue)
    picture.write(origin_x + mile, 1, "+", :blue)
  }

  picture.write(origin_x, 2, sketches.key, :blue)
  picture.draw(width - 8, 0, "  N\nW-+-E\n  S", :blue)
}

// The first flight, from the giants to a chain's first row.
fn draw_approach(edit picture: Picture, giants_y: Int, y: Int, miles: Int) {
  rows = y - giants_y
  for step in 1..rows.abs() {
    picture.dot(
      origin_x + (miles - 5) * step / rows.abs(),
      giants_y + step * rows.sign(),
      '.',
      :blue,
    )
  }
}

// `south` is 1 if the chain curves to the south, and -1 if to the north.
fn draw_chain(edit picture: Picture, chain: Chain, first_y: Int, south: Int) {
  picture.write(
    width - 24,
    first_y,
    " {chain.island.title.upper_ascii()} CHAIN, {chain.angle}° ",
    :orange,
  )
  for at, islet in chain.islets {
    x = origin_x + chain.mile(at)
    y = first_y + at * south
    is_pub = chain.island == :flatsay and (at == left_pub_at or at == right_pub_at)

    // The first space keeps the dotted line from passing for a decimal point.
    gap = " {islet.gap} "
    if is_pub and at == right_pub_at {
      // The label and the shore cover the end of the line, so it has to reach back past them.
      length = max(islet.gap, gap.size + 2)
      picture.write(x - length - 12, y, " ferry \\__/ {"=".repeat(length)}", :pink)
    } else if at > 0 {
      picture.write(x - islet.gap, y, ".".repeat(islet.gap), :blue)
    }

    picture.write(x - 1 - gap.size, y, gap, :yellow)
    sketches.draw_far_islet(edit picture, x, y, islet.first_lot())
    picture.write(x + 2, y, " {chain.islet_name(at)} ", if is_pub { :pink } else { :white })
  }
}

fn map(sea: Archipelago) -> Picture {
  all_lanes = lanes(sea)
  var giants_y = legend_height
  for at in 1..all_lanes.size by 2 { giants_y += all_lanes[at].height() }

  var picture = Picture.new(legend_height + all_lanes.sum(lane => lane.height()) + 2)
  draw_sea(edit picture)

  // Each lane's first row. Lines from the giants go in first, so that they run behind the labels.
  var first_rows = List<Int>(), used = [0, 0]
  for at, lane in all_lanes {
    south = 1 - 2 * (at % 2)
    first_rows.push(giants_y + south * (used[at % 2] + 2))
    used[at % 2] += lane.height()
    if lane.chain is some(chain) {
      draw_approach(edit picture, giants_y, first_rows[at], chain.mile(0))
    }
  }

  for at, lane in all_lanes {
    match lane.chain {
      some(chain) => draw_chain(edit picture, chain, first_rows[at], 1 - 2 * (at % 2))
      none => {
        picture.write(origin_x - 8, first_rows[at], "▒▒▒▒▒▒▒", :green)
        picture.write(
          origin_x - 1,
          first_rows[at],
          " {lane.island.title} (not yet eroded) ",
          :white,
        )
      }
    }
  }

  picture.draw(1, giants_y - 1, "  /\\\n /▒▒\\", :green)
  picture.write(1, giants_y + 1, "Knobble", :white)
  picture.write(origin_x - 2, giants_y, " ∩∩ The Two Stacks (rock) ", :white)
  picture
}

const cargoes: List<Text> = [
  "pints out, empties back",
  "darts out, scores back",
  "quiz out, answers back",
  "last orders out, Tam back",
]

fn timetable(sea: Archipelago) -> Picture {
  miles = sea.chains[0].islets[right_pub_at].gap
  day = ferry.sailings(miles, cargoes.size)

  var picture = Picture.new(cargoes.size + 3)
  picture.write(1, 0, "REVISED FERRY TIMETABLE", :pink)
  picture.write(
    26,
    0,
    "The Stone's Throw: {miles} miles, {miles * ferry.minutes_per_mile} minutes",
    :white,
  )
  picture.write(1, 1, "Left Pub > Right Pub    Right Pub > Left Pub    Carrying", :blue)
  for at, sailing in day {
    x = match sailing.from {
      :left => 4
      :right => 29
    }

    picture.write(x, 2 + at / 2, "{clock(sailing.departs)} > {clock(sailing.arrives)}", :white)
  }

  for at, cargo in cargoes { picture.write(49, 2 + at, cargo, :white) }
  picture.write(
    1,
    2 + cargoes.size,
    "Replaces the previous service (on foot, past the coats, 4 seconds).",
    :pink,
  )
  picture
}

pub fn frame(sea: Archipelago) -> Frame {
  Frame {
    heading: "THE ISLANDS AS WE FIND THEM TODAY · Year {sea.year()}",
    picture: Picture { rows: map(sea).rows + timetable(sea).rows + Picture.new(1).rows },
    caption: lecturer.farewell,
    footing: "Class dismissed",
    hold: 0s,
    is_still: true,
  }
}

// Cuts the map between its lanes. Flatsay's is moved to the end, to be on a page with the
// timetable.
pub fn booklet(sea: Archipelago) -> Booklet {
  [flatsay, near_north, far_south, far_north] =
    lanes(sea).map(lane => lane.height()) else panic("there are four islands")

  // Knobble is three rows tall, and its peak is in the blank row of the lane to its north.
  rows = map(sea).rows
  var blocks = pages.cut(rows[legend_height..], [far_north, near_north - 1, 3, flatsay, far_south])
  pub_block = blocks.remove(3) + timetable(sea).rows
  Booklet {
    whole: frame(sea),
    head: copy rows[..legend_height],
    unread: blocks + [pub_block],
    early_caption: lecturer.more_map,
    ends_lesson: true,
  }
}

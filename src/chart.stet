// The closing map, with the ferry timetable below it.
import ./archipelago { Archipelago, left_pub_at, right_pub_at }
import ./board { Frame }
import ./chalk { Picture, width }
import ./ferry { clock }
import ./islands { Island }
import ./lecturer
import ./pages { Booklet }
import ./sketches
import ./skipping { Chain, longest_reach }

const origin_x = 10  // Mile 0, where the giants stand. A column is a mile.
const legend_height = 4
const knobble_height = 3  // Its peak, the row that it shares with the giants, and its name.

// A lane runs away from the giants, and `step` goes from one of its rows to the next.
table Side | step: Int {
  north    | -1
  south    | 1
}

// An island's rows. Each islet has one to itself, so that no label can cover another.
data Lane { island: Island, chain: Chain?, side: Side, first_y: Int }

// A strip of the map that stays on one page. It has an island's lane, or else Knobble.
data Band { island: Island?, height: Int }

// Where everything goes. `bands` has the rows below the legend, from north to south.
data Layout { lanes: List<Lane> = [], bands: List<Band> = [], giants_y: Int = 0 }

fn Layout.height(self) -> Int { legend_height + @bands.sum(band => band.height) }

fn Layout.add_lane(edit self, sea: Archipelago, island: Island, side: Side, blank_rows: Int) {
  chain = copy sea.chains.first_where(chain => chain.island == island)
  rows = chain?.islets.size else 1
  first_y = match side {
    :north => @height() + rows - 1
    :south => @height()
  }

  @lanes.push(Lane { island, chain, side, first_y })
  @bands.push(Band { island, height: rows + blank_rows })
}

fn Layout.add_knobble(edit self) {
  @giants_y = @height() + 1
  @bands.push(Band { island: none, height: knobble_height })
}

// The throws fan out from the giants, to the south and the north by turns, and the islands that
// weren't thrown come after them. A blank row follows each lane, unless Knobble's peak does.
fn lay_out(sea: Archipelago) -> Layout {
  in_turn = sea.chains.map(chain => chain.island) + sea.whole_islands()
  [first, second, third, fourth] = in_turn else panic("there are four islands")

  var layout = Layout {}
  layout.add_lane(sea, fourth, :north, blank_rows: 1)
  layout.add_lane(sea, second, :north, blank_rows: 0)
  layout.add_knobble()
  layout.add_lane(sea, first, :south, blank_rows: 1)
  layout.add_lane(sea, third, :south, blank_rows: 1)
  layout
}

fn draw_sea(edit picture: Picture) {
  for y in legend_height..picture.rows.size {
    for x in 1..width - 2 {
      if (x + 13 * y + y * y) % 37 == 0 { picture.write(x, y, "~~", :water) }
    }
  }

  picture.write(1, 0, "miles", :blue)
  picture.write(origin_x, 1, "-".repeat(longest_reach + 1), :blue)
  for mile in 0..=longest_reach by 10 {
    picture.write_centered(origin_x + mile, 0, "{mile}", :blue)
    picture.write(origin_x + mile, 1, "+", :blue)
  }

  picture.write(origin_x, 2, sketches.key, :blue)
  picture.draw(width - 8, 0, "  N\nW-+-E\n  S", :blue)
}

// The first flight, from the giants to a chain's first row.
fn draw_approach(edit picture: Picture, giants_y: Int, y: Int, miles: Int) {
  rows = y - giants_y
  for step in 1..rows.abs() {
    picture.dot(
      origin_x + (miles - 5) * step / rows.abs(),
      giants_y + step * rows.sign(),
      '.',
      :blue,
    )
  }
}

fn islet_x(chain: Chain, at: Size) -> Int { origin_x + chain.mile(at) }

// The first space keeps the dotted line from passing for a decimal point.
fn gap_label(chain: Chain, at: Size) -> Text { " {chain.islets[at].gap} " }

// A gap's label ends at the islet's western shore.
fn gap_label_x(chain: Chain, at: Size) -> Int { islet_x(chain, at) - 1 - gap_label(chain, at).size }

fn Lane.y(self, at: Size) -> Int { @first_y + at * @side.step }

fn draw_chain(edit picture: Picture, lane: Lane, chain: Chain) {
  title = " {chain.island.title.upper_ascii()} CHAIN, {chain.angle}° "
  picture.write(width - 24, lane.first_y, title, :orange)
  for at, islet in chain.islets {
    (x, y) = (islet_x(chain, at), lane.y(at))
    is_pub = chain.island == :flatsay and (at == left_pub_at or at == right_pub_at)
    if at > 0 {
      picture.write(x - islet.gap, y, ".".repeat(islet.gap), :blue)
    }

    picture.write(gap_label_x(chain, at), y, gap_label(chain, at), :yellow)
    sketches.draw_far_islet(edit picture, x, y, islet.first_lot())
    picture.write(x + 2, y, " {chain.islet_name(at)} ", if is_pub { :pink } else { :white })
  }
}

// The ferry's line goes over the dotted one between the halves of the pub. If the gap's label
// leaves no room for it there, it starts further west.
fn draw_ferry(edit picture: Picture, lane: Lane, flatsay: Chain) {
  boat = ` ferry \__/ `
  end = gap_label_x(flatsay, right_pub_at)
  start = min(islet_x(flatsay, left_pub_at), end - 1)
  picture.write(start - boat.size, lane.y(right_pub_at), boat + "=".repeat(end - start), :pink)
}

fn draw_lane(edit picture: Picture, lane: Lane) {
  match lane.chain {
    some(chain) => {
      draw_chain(edit picture, lane, chain)
      if chain.island == :flatsay { draw_ferry(edit picture, lane, chain) }
    }
    none => {
      picture.write(origin_x - 8, lane.first_y, "▒▒▒▒▒▒▒", :green)
      picture.write(origin_x - 1, lane.first_y, " {lane.island.title} (not yet eroded) ", :white)
    }
  }
}

fn draw_knobble(edit picture: Picture, giants_y: Int) {
  picture.draw(1, giants_y - 1, "  /\\\n /▒▒\\", :green)
  picture.write(1, giants_y + 1, "Knobble", :white)
  picture.write(origin_x - 2, giants_y, " ∩∩ The Two Stacks (rock) ", :white)
}

fn map(layout: Layout) -> Picture {
  var picture = Picture.new(layout.height())
  draw_sea(edit picture)

  // Lines from the giants go in first, so that they run behind the labels.
  for lane in layout.lanes {
    if lane.chain is some(chain) {
      draw_approach(edit picture, layout.giants_y, lane.first_y, chain.mile(0))
    }
  }

  for lane in layout.lanes { draw_lane(edit picture, lane) }
  draw_knobble(edit picture, layout.giants_y)
  picture
}

const cargoes: List<Text> = [
  "pints out, empties back",
  "darts out, scores back",
  "quiz out, answers back",
  "last orders out, Tam back",
]

fn timetable(sea: Archipelago) -> Picture {
  miles = sea.chains[0].islets[right_pub_at].gap
  day = ferry.sailings(miles, cargoes.size)

  var picture = Picture.new(cargoes.size + 3)
  picture.write(1, 0, "REVISED FERRY TIMETABLE", :pink)
  picture.write(
    26,
    0,
    "The Stone's Throw: {miles} miles, {miles * ferry.minutes_per_mile} minutes",
    :white,
  )
  picture.write(1, 1, "Left Pub > Right Pub    Right Pub > Left Pub    Carrying", :blue)
  for at, sailing in day {
    x = match sailing.from {
      :left => 4
      :right => 29
    }

    picture.write(x, 2 + at / 2, "{clock(sailing.departs)} > {clock(sailing.arrives)}", :white)
  }

  for at, cargo in cargoes { picture.write(49, 2 + at, cargo, :white) }
  picture.write(
    1,
    2 + cargoes.size,
    "Replaces the previous service (on foot, past the coats, 4 seconds).",
    :pink,
  )
  picture
}

pub fn frame(sea: Archipelago) -> Frame {
  Frame {
    heading: "THE ISLANDS AS WE FIND THEM TODAY · Year {sea.year()}",
    picture: Picture { rows: map(lay_out(sea)).rows + timetable(sea).rows + Picture.new(1).rows },
    caption: lecturer.farewell,
    footing: "Class dismissed",
    hold: 0s,
    is_still: true,
  }
}

// Cuts the map into its bands. Flatsay's is moved to the end, to be on a page with the timetable.
pub fn booklet(sea: Archipelago) -> Booklet {
  layout = lay_out(sea)
  rows = map(layout).rows
  var blocks = pages.cut(rows[legend_height..], layout.bands.map(band => band.height))
  flatsay_at =
    layout.bands.find_where(band => band.island == :flatsay) else panic("every island has a band")
  pub_block = blocks.remove(flatsay_at) + timetable(sea).rows
  Booklet {
    whole: frame(sea),
    head: copy rows[..legend_height],
    unread: blocks + [pub_block],
    early_caption: lecturer.more_map,
    ends_lesson: true,
  }
}

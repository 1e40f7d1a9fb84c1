// Films one throw, from the search for a flat island to the giants' verdict.
import ./archipelago { Archipelago }
import ./board { Frame }
import ./close_ups
import ./giants { Hand, Pose, waterline }
import ./islands { Lot }
import ./lecturer
import ./reel { Reel }
import ./sketches { lot_width }
import ./skipping { Chain }
import ./stage { Stage, afloat, overview_x, thrower_x }
import ./chalk

const knobble_x = -14
const launch_x = 28  // Where an island lies before it's thrown.
const columns_per_mile = 2
const held_y = 8

type Film {
  reel: Reel,
  chain: Chain,
  everything: List<Lot>,
  century: Size,  // One passes with each throw, counting from 0.
  turn: Int,      // Picks the lecturer's lines.
  camera: Int = 0,
}

fn Film.stage(self) -> Stage { Stage.new(@camera, @reel.frames.size) }

fn Film.set_year(edit self, year: Int) {
  @reel.heading = "HOW THE ISLANDS FORMED · Fig. {@century + 1}, {@chain.island.title} · Year {100 * @century + year}"
}

// The bottom rail keeps count of everything, in every frame.
fn Film.set_aloft(edit self, lots: [Lot]) {
  ashore = islands.census(@everything.filter(lot => not lots.has(lot)))
  @reel.footing = "Ashore: {ashore.in_words()}"
  if not lots.is_empty() {
    @reel.footing += " · Aloft: {islands.census(lots).in_figures()}"
  }
}

// Knobble and the next island, each where it has always been.
fn Film.untouched(self) -> Stage {
  var view = @stage()
  view.stand(knobble_x, afloat, sketches.knobble, :green)
  view.label(knobble_x + 7, waterline + 1, "Knobble", :green)
  view.land(launch_x, afloat, @chain.island, @chain.island.lots())
  view.label(launch_x + 24, waterline + 1, @chain.island.title, :green)
  view
}

// The watcher pats Knobble and finds it too pointed, while the thrower feels along the sea bed.
fn Film.searching(self, step: Int) -> Stage {
  var view = @untouched()
  view.giants(
    Pose { left: Hand { x: -7, y: 7 - step % 2 }, is_blinking: step % 9 == 8 },
    Pose { right: Hand { x: 14 + step - step % 3, y: 15 + step % 2, grip: :groping }, stoop: 2 },
  )
  view
}

fn Film.search(edit self) {
  @camera = knobble_x
  if @century == 0 {
    @reel.say(lecturer.welcome)
    var view = @untouched()
    view.giants(Pose {}, Pose {})
    view.label(launch_x + 16, 3, "HOW THE ISLANDS FORMED", :white)
    view.label(launch_x + 16, 4, "~~~~~~~~~~~~~~~~~~~~~~", :pink)
    @reel.add_still(view.picture)
  }

  @reel.say(lecturer.searching(@turn))
  for step in 0..16 { @reel.add(@searching(step).picture, beats: 3) }
  @reel.add_still(@searching(16).picture)
  for camera in -12..=0 by 3 {
    @camera = camera
    @reel.add(@searching(16).picture)
  }
}

// The thrower has the whole island on one palm, with its stern at (x, y).
fn Film.holding(self, x: Int, y: Int, is_tilted: Bool = false) -> Stage {
  var view = @stage()
  palm = Hand { x: x - thrower_x - 1, y: y + 1, grip: :palm_up }
  view.giants(Pose {}, Pose { right: palm, stoop: if y > 10 { 2 } else { 0 } })
  view.land(x, y, @chain.island, @chain.island.lots(), is_tilted)
  view
}

fn Film.weigh(edit self) {
  @reel.say(lecturer.weighing(@chain.island, @turn))
  @set_aloft(@chain.island.lots())
  for y in [11, 10, 9, 8, 7, 8, 9, 8, 7, 8, 9, 8] {
    @reel.add(@holding(launch_x, y).picture, beats: 3)
  }

  @reel.add_still(@holding(launch_x, 7).picture)
}

// The island is lowered again, so that people can get on and off.
fn Film.wait_for_ferry(edit self) {
  @reel.say(lecturer.waiting(@turn))
  for y in 8..afloat { @reel.add(@holding(launch_x, y).picture, beats: 2) }
  @set_aloft([])

  pier = launch_x + @chain.island.lots().size * lot_width
  for step in 0..30 {
    var view = @holding(launch_x, afloat)
    x = pier + max(0, step - 12)
    view.stand(x, afloat, sketches.ferry, :white)
    view.stand(x + 1, afloat - 2, if step % 2 == 0 { "o\n  ." } else { " O\n   o" }, :blue)
    if step == 14 {
      view.label(x + 5, afloat - 5, "toot", :blue)
      @reel.add_still(view.picture)
    } else {
      @reel.add(view.picture, beats: 2)
    }
  }
}

fn Film.wind_up(edit self) {
  @reel.say(lecturer.launch(@chain))
  @set_aloft(@chain.island.lots())
  for (back, y, beats) in [(0, 10, 2), (1, 9, 2), (2, 9, 2), (3, 9, 9), (1, held_y, 1)] {
    @reel.add(@holding(launch_x - back, y, is_tilted: back > 1).picture, beats)
  }
}

// Where a hop starts. It ends where the next one starts, which is where its islet stays.
fn Film.hop_x(self, hop: Size) -> Int {
  launch_x + if hop == 0 { 0 } else { columns_per_mile * @chain.mile(hop - 1) }
}

// The row of the island's stern as it passes column x.
fn Film.hop_y(self, hop: Size, x: Int) -> Int {
  span = @hop_x(hop + 1) - @hop_x(hop)
  done = x - @hop_x(hop)
  start_height = if hop == 0 { afloat - held_y } else { 0 }
  peak = min(2 + span * @chain.angle / 200, 7 - start_height / 2)
  afloat
    - (start_height * (span - done) * span + 4 * peak * done * (span - done) + span * span / 2)
      / (span * span)
}

// All that's in the air during a hop.
fn Film.aboard(self, hop: Size) -> List<Lot> { @chain.islets[hop..].flat_map(islet => islet.lots) }

// Draws the `landed` islets that have been left behind, and the path that's been flown as far as x.
fn Film.draw_wake(self, edit view: Stage, landed: Size, x: Int) {
  for hop in 0..min(landed + 1, @chain.islets.size) {
    for past in @hop_x(hop)..min(x, @hop_x(hop + 1)) by 2 {
      view.stand(past + 2, @hop_y(hop, past), ".", :blue)
    }
  }

  view.giants(Pose {}, Pose { right: Hand { x: 17, y: 8 }, stoop: 1 })
  for at, islet in @chain.islets[..landed] {
    left = @hop_x(at + 1)
    view.land(left, afloat, @chain.island, islet.lots)
    view.measure(@hop_x(at) + 2, left + 2, islet.gap)
    view.label(left + 3, waterline + 2 + at % 2, @chain.islet_name(at), :green)
  }
}

// Spray on each side of what has just hit the water. Draw it before the land, or it hides sheep.
fn splash(edit view: Stage, left: Int, right: Int, size: Int) {
  view.stand(left - 2 - size, afloat - size / 2, "' .\n\\ '", :blue)
  view.stand(right + size, afloat - size / 2, ". '\n' /", :blue)
}

// Cuts to any close-ups that are due, and then back to the lecturer's last remark.
fn Film.look_inside(edit self, hop: Size) {
  remark = @reel.caption
  for close_up in close_ups.during(@chain, hop) { close_up.film(edit @reel, @chain.angle) }
  @reel.say(remark)
}

fn Film.fly(edit self, hop: Size) {
  from = @hop_x(hop)
  to = @hop_x(hop + 1)
  lots = @aboard(hop)
  @set_aloft(lots)

  for x in from..to by 2 {
    // The bow that flies on starts from beside the stern that has stayed.
    stern = if hop == 0 { x } else { x + lot_width * (to - x) / (to - from) }
    @camera = max(@camera, stern + lots.size * lot_width + 3 - chalk.width)
    var view = @stage()
    if hop > 0 and x - from < 6 { splash(edit view, from, from + lot_width, (x - from) / 2) }
    @draw_wake(edit view, hop, x)
    view.land(stern, @hop_y(hop, x), @chain.island, lots, is_tilted: true)

    if x == from + 2 * (@chain.islets[hop].gap / 2) {
      @reel.add_still(view.picture)
      @look_inside(hop)
    } else {
      @reel.add(view.picture)
    }
  }

  @reel.say(lecturer.landing(@chain, hop))
}

fn Film.settle(edit self) {
  landed = @chain.islets.size
  stern = @hop_x(landed)
  bow = stern + @aboard(landed - 1).size * lot_width
  @set_aloft([])
  for size in 0..5 {
    @camera = max(@camera, bow + 4 + size - chalk.width)
    var view = @stage()
    splash(edit view, stern, bow, size)
    @draw_wake(edit view, landed, stern)
    @reel.add(view.picture, beats: 2)
  }

  var calm = @stage()
  @draw_wake(edit calm, landed, stern)
  @reel.add_still(calm.picture)
}

// The whole chain at one column to the mile, as it will be on the map.
fn Film.overview(self, pose: Pose) -> Stage {
  var view = @stage()
  view.giants(pose, pose)
  for at, islet in @chain.islets {
    to = overview_x + @chain.mile(at)
    from = to - islet.gap
    for mile in 1..islet.gap {
      view.stand(from + mile, @hop_y(at, @hop_x(at) + columns_per_mile * mile) - 1, ".", :blue)
    }

    view.far_islet(to, islet.first_lot())
    view.measure(from, to, islet.gap)
  }

  view.label(
    overview_x + 26,
    waterline + 3,
    "{@chain.island.title}, eroded at {@chain.angle}°",
    :green,
  )
  view
}

fn Film.reflect(edit self) {
  @camera = 0
  @reel.say(lecturer.survey(@chain, @turn))
  for _ in 0..3 { @reel.add(@overview(Pose {}).picture, beats: 2) }
  @reel.add_still(@overview(Pose {}).picture)

  @reel.say(lecturer.century)
  for year in 5..=100 by 5 {
    @set_year(year)
    var view = @overview(Pose { is_blinking: 55 <= year <= 65 })
    view.stand(year * 4 / 5 - 6, 0, if year % 10 == 0 { `\v/` } else { "-v-" }, :white)
    @reel.add(view.picture, beats: 2)
  }

  var view = @overview(Pose {})
  mouth_x = if giants.speaker(@century) == :watcher { 9 } else { thrower_x + 9 }
  view.stand(mouth_x, 1, "  “{giants.word(@century, @chain.islets.size)}”\n/", :pink)
  @reel.say("")
  @reel.add(view.picture, beats: 20)
  @reel.say(lecturer.after_word(@turn))
  @reel.add_still(view.picture)
}

// Returns the frames of the archipelago's latest throw. The seed varies what's said about it.
pub fn latest_throw(sea: Archipelago, seed: Int) -> List<Frame> {
  century = sea.chains.size - 1
  var film = Film {
    reel: Reel.new(),
    chain: sea.chains[century],
    everything: sea.lots(),
    century,
    turn: seed.floor_mod(1000) + century,
  }

  film.set_year(1)
  film.set_aloft([])

  film.search()
  film.weigh()
  film.wait_for_ferry()
  film.wind_up()
  for hop in 0..film.chain.islets.size { film.fly(hop) }
  film.settle()
  film.reflect()
  film.reel.frames
}

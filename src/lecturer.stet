// What the lecturer says about it all, facing the class.
import ./archipelago { Route }
import ./ferry
import ./islands { Island, Lot }
import ./skipping { Chain }

// Each list has a line for every throw of a lesson, and `turn` says which one is due.
fn pick(lines: [Text], turn: Int) -> Text { lines[turn.floor_mod(lines.size)] }

pub const welcome = "Good morning. Today we shall see how the islands formed. It was gradual erosion. The two tall shapes behind me are sea stacks, and will not be on the test."

pub fn searching(turn: Int) -> Text {
  pick(
    [
      "The sea is forever probing the coast for weak points. Pointed islands, such as Knobble, resist erosion. Flat ones are more prone to it.",
      "Deep currents feel their way along the sea bed. Geographers speak of fingers of warm water. There are usually five.",
      "Erosion is selective. It may pick over several islands before it finds one that sits nicely in the, as it were, tide.",
      "Note how the sea stacks lean with age. In time they straighten up again, with a hand in the small of the back.",
    ],
    turn,
  )
}

pub fn weighing(island: Island, turn: Int) -> Text {
  pick(
    [
      "{island.title} now undergoes uplift. Then a little subsidence. Then uplift again. This is how the crust finds out what things weigh.",
      "{island.title} rises and falls several times. We call this the tide, although it is more usual for the water to do it.",
      "Sea level at {island.title} drops by nine hundred feet, on and off. The rock is found to be {island.verdict}.",
      "Here {island.title} rests on a shelf. It is a continental shelf. The thumb is a headland.",
    ],
    turn,
  )
}

pub fn waiting(turn: Int) -> Text {
  pick(
    [
      "There follows a period of geological calm, which lasts until the ferry has left. The two things are not connected.",
      "Erosion has never been recorded while the ferry is in. Captain Skea puts this down to good timekeeping.",
      "Nothing happens for an age. The ferry is being held for a parcel. The faint drumming is thought to be seismic.",
      "The forces of nature are blind, and wait for no one. They are just letting the ferry get clear.",
    ],
    turn,
  )
}

pub fn launch(chain: Chain) -> Text {
  remark = match chain.angle {
    1..=11 => "Shallow erosion of this kind can take the hat off a lobsterman."
    12..=29 => "The process is far too slow to be seen with the naked eye."
    30..=57 => "It is normal for the weathering to take place in the weather."
    else => "Some erosion is almost entirely upward. It seldom lasts."
  }

  "Grain by grain, {chain.island.title} begins to wear away, at {chain.angle}° to the horizontal. {remark}"
}

table excuse(lot: Lot) -> Str {
  :lighthouse   => "Lighthouses are harder than the rock around them, and are left standing when it wears away."
  :eleven_sheep => "Sheep are a sediment. They are carried in suspension, and dropped where the current slows."
  :left_pub     => "Water gets into a crack, freezes, and widens it. The crack was between the bar and the dartboard."
  :right_pub    => "The close fit of the two coastlines has led some to suppose that they were once a single pub."
  :post_office  => "It was carried here by longshore drift, second class."
  :cottage      => "The finest particles always travel farthest, and Mrs Gunn is very well thought of."
  :windmill     => "A textbook case of wind erosion. The mill has only itself to blame."
  :bakery       => "The crust is thin here, and has risen overnight."
  :seven_sheep  => "One sheep erodes through a gap in the wall, and the others erode after it."
  :school       => "It has been moved to improve its catchment area."
  :bus_shelter  => "One waits ten thousand years for an islet, and then several come along at once."
  :manse        => "It was built upon rock, as advised. Nothing was said about where the rock would be."
  :bowlers_end  => "Cricket pitches wear at the ends. This one has worn right through the middle."
  :batters_end  => "The pitch is now taking a little spin. Dr Rendall has called for a quick single."
  :nine_sheep   => "They were fielding in the deep, and the deep has since come to them."
  :barber       => "The coast is receding at the temples. The sea has only taken a little off the sides."
  :bandstand    => "Rock is often laid down in bands. This one is brass."
  :hotel        => "All rooms now face the sea, at a small supplement."
  :chapel       => "Faith is known to move mountains, but this was erosion."
  :phone_box    => "It was cut off. Mrs Isbister was not, and is still talking."
  :gerald       => "A lone boulder far from its own kind is called an erratic. Gerald has always been a little erratic."
  :library      => "It has been reshelved under Oceans."
  :institute    => "Its instruments detected no movement, having come along too."
  :bungalow     => "My own mother lives here, and she would certainly have mentioned it."
  :pier_house   => "It has always been there."
}

// Explains one of the chain's islets.
pub fn landing(chain: Chain, at: Size) -> Text {
  islet = chain.islets[at]
  if chain.islets.size == 1 {
    return "{islet.gap} miles on, all of {chain.island.title} is deposited at once. The technical term is a plop. It took eleven thousand years."
  }

  lot = islet.first_lot()
  rest = if islet.lots.size > 1 { ", with all the rest" } else { "" }
  "{islet.gap} miles on: {lot.contents}{rest}. {excuse(lot)}"
}

pub fn survey(chain: Chain, turn: Int) -> Text {
  if chain.islets.size == 1 {
    return "We are left with a chain of one. The dotted line shows the prevailing wind. Please copy it into your books."
  }

  gaps = chain.islets.map(islet => "{islet.gap}").join(", ")
  reason = pick(
    [
      "The sea gets tired.",
      "Distances erode too.",
      "There is less and less room for them, as any sailor will tell you.",
      "You may have seen the same pattern on a pond. That is a coincidence.",
    ],
    turn,
  )
  "Observe that the gaps shrink: {gaps} miles. {reason} The dotted line is the prevailing wind."
}

pub const century = "A century passes. Do not be tempted to look at the clock."

pub fn after_word(turn: Int) -> Text {
  pick(
    [
      "Wind, passing between two sea stacks, can sound very like a word.",
      "That was a sea cave.",
      "Rock contracts as it cools, and may creak. Eyes on me, please.",
      "If anyone has a remark to make, they can share it with the whole class.",
    ],
    turn,
  )
}

pub fn crossing(route: Route) -> Text {
  passed = List.filled_by(route.at, at => "{route.chain.islet_name(at)}")
  remark = if passed.is_empty() {
    "There is nothing to see on the way, so please do not lean over to look at it."
  } else {
    "We pass {passed.join(", then ")}. The ferry follows the prevailing wind."
  }

  minutes = route.miles() * ferry.minutes_per_mile
  "To {route.chain.islet_name(route.at)}: {route.miles()} miles, {minutes} minutes. {remark}"
}

pub const roll_call = "Before we finish, the register. Everyone is present. The residents are the same ones we started with, which is put down to the sea air and getting out a lot."

pub const more_map = "The map used to fit on one board. It has spread a little over the years, as we all do. Please copy down this part before the tide comes in."

pub const farewell = "And that is how the islands formed. The process is quite finished, and there is no reason to live anywhere pointed. Next week: mountains, and who left them there."

// The residents, carrying on in midair.
import ./board { picture_height }
import ./chalk { Picture, width }
import ./islands { Island, Resident }
import ./people
import ./reel { Reel }
import ./skipping { Angle, Chain }

// What passes between the two people in a close-up.
type Business = tea | darts | sliding(Str)

data Speaker { who: Resident, line: Str }

// The floor rises toward the bow, on the right. The person who's uphill speaks first.
pub data CloseUp { uphill: Speaker, downhill: Speaker, business: Business, sign: Str, caption: Str }

// Tea is in the bow, which is the last part of an island to come down.
fn teatime(island: Island) -> CloseUp {
  match island {
    :flatsay => CloseUp {
      uphill: Speaker { who: :gunn, line: "More tea, Minister?" },
      downhill: Speaker { who: :minister, line: "Thank you. I'll take it from back here." },
      business: :tea,
      sign: "HOME SWEET HOME",
      caption: "Life on the islands is slow and settled. Tea is traditionally poured at a slant, for reasons that are now forgotten.",
    }
    :bannock => CloseUp {
      uphill: Speaker { who: :agnes, line: "The sea's gone underneath again, Edith." },
      downhill: Speaker { who: :edith, line: "It'll air the cellar." },
      business: :tea,
      sign: "ABIDE WITH ME",
      caption: "Older houses are often a little out of true. The sisters have never lived anywhere else, apart from just now.",
    }
    :skillet => CloseUp {
      uphill: Speaker { who: :hector, line: "Will madam take tea on the terrace?" },
      downhill: Speaker { who: :muir, line: "Wherever it comes down, Hector." },
      business: :tea,
      sign: "NO RUNNING",
      caption: "Visitors come for the air, of which there is at present a great deal on all sides.",
    }
    :doily => CloseUp {
      uphill: Speaker { who: :mother, line: "Our Alec says it's all erosion." },
      downhill: Speaker { who: :aunt, line: "He was always the clever one." },
      business: :tea,
      sign: "WIPE YOUR FEET",
      caption: "Two typical inhabitants, chosen at random. I shall be home on Sunday, if somebody can tell me where it is.",
    }
  }
}

fn daily_life(island: Island) -> CloseUp {
  match island {
    :flatsay => CloseUp {
      uphill: Speaker { who: :tam, line: "There's a draught from that crack, Dougal." },
      downhill: Speaker { who: :dougal, line: "I'm allowing for it." },
      business: :darts,
      sign: "STONE'S THROW",
      caption: "The pub is called the Stone's Throw, after nothing in particular. It is the one thing that holds the community together.",
    }
    :bannock => CloseUp {
      uphill: Speaker { who: :tait, line: "And what is an island surrounded by?" },
      downhill: Speaker { who: :ishbel, line: "Air, Miss." },
      business: :sliding(" .-.\n(%:%)\n '-'"),
      sign: "SIT STILL",
      caption: "Standards at the school are higher than they have ever been. The globe is demonstrating continental drift.",
    }
    :skillet => CloseUp {
      uphill: Speaker { who: :shearer, line: "Going anywhere this year, Major?" },
      downhill: Speaker { who: :major, line: "East, by the feel of it." },
      business: :sliding("|\n|___\n|_o_|"),
      sign: "WET SHAVES",
      caption: "Barbering calls for a steady hand and firm ground. Mr Shearer has a very steady hand.",
    }
    :doily => CloseUp {
      uphill: Speaker { who: :quire, line: "No whistling, please, Mr Linklater." },
      downhill: Speaker { who: :linklater, line: "It's the wind. I'll have a word." },
      business: :sliding(" [==]\n[===]\n[====]"),
      sign: "SILENCE",
      caption: "Doily has one of the few truly mobile libraries. Local History is on its way to Travel.",
    }
  }
}

// The close-ups for one hop of a throw. Hop 0 is the flight from the giant's hand.
pub fn during(chain: Chain, hop: Size) -> List<CloseUp> {
  var due = List<CloseUp>()
  if hop == 0 { due.push(teatime(chain.island)) }
  if hop == min(2, chain.islets.size - 1) { due.push(daily_life(chain.island)) }
  due
}

// A steeper throw tilts the floor more, up to as much as the board can show.
fn floor_y(angle: Angle, x: Int) -> Int { 15 - (3 + min(angle, 60) / 12) * x / width }

const window = `
  .----------.
  |          |
  |          |
  '----------'
  `

fn draw_room(edit picture: Picture, sign: Str, angle: Angle, step: Int) {
  // Clouds rush by, both beneath the floor and beyond the window.
  for (start, y) in [(10, 16), (50, 15), (75, 16), (35, 14), (88, 12)] {
    x = (start - 5 * step).floor_mod(100) - 10
    if y > floor_y(angle, x) + 2 { picture.write(x, y, "(__)_)--", :water) }
  }

  for x in 0..width { picture.draw(x, floor_y(angle, x), "▒\n▒", :green) }

  picture.draw(1, 7, window, :wood)
  picture.write(2 + (-2 * step).floor_mod(7), 9, "(__)", :water)
  picture.write(6 + step / 4 % 2, 8, if step % 2 == 0 { `\v/` } else { "-v-" }, :white)

  // The sign hangs at a slant, a word to a row.
  for at, word in sign.words().list() { picture.write(70 - at, 4 + at, word, :pink) }
}

// Returns the row of the person's hands.
fn draw_person(edit picture: Picture, x: Int, speaker: Speaker, angle: Angle) -> Int {
  feet = floor_y(angle, x + 4) - 1
  people.draw(edit picture, x + 4, feet, speaker.who)
  feet - 2
}

// `from` and `to` are the uphill and downhill hands.
fn draw_business(
  edit picture: Picture,
  business: Business,
  from: (Int, Int),
  to: (Int, Int),
  angle: Angle,
  step: Int,
) {
  span = from.0 - to.0
  match business {
    :tea => {
      picture.stand(from.0 - 8, from.1 - 1, "    _o_\n-\\_(___)D", :pink)
      picture.write(to.0, to.1 + 1, `\___/`, :pink)
      spout = (from.0 - 9, from.1 - 1)
      run = spout.0 - to.0 - 2
      for along in 0..=run {
        drop = (to.1 - spout.1) * along * (along + run) / (2 * run * run)
        picture.dot(
          spout.0 - along,
          spout.1 + drop,
          if (along - step) % 3 == 0 { 'o' } else { '~' },
          :orange,
        )
      }
    }
    :darts => {
      crack = to.0 + span / 2
      for y in 3..=floor_y(angle, crack) {
        picture.write(crack, y, if y % 2 == 0 { "/" } else { `\` }, :orange)
      }

      picture.stand(from.0 - 4, from.1 - 2, ".-.\n(o)\n'-'", :pink)
      along = min(step, 20) * (span - 8) / 20
      picture.write(
        to.0 + along,
        to.1 - 1 + (from.1 - to.1 - 2) * along / (span - 8),
        ">>->",
        :yellow,
      )
    }
    :sliding(art) => {
      x = from.0 - 6 - min(step, 24) * (span - 6) / 24
      picture.stand(x, floor_y(angle, x + 2) - 1, art, :orange)
    }
  }
}

const reply_step = 12
const last_step = 24

fn CloseUp.picture(self, angle: Angle, step: Int) -> Picture {
  var picture = Picture.new(picture_height)
  draw_room(edit picture, @sign, angle, step)

  // The faster the tea goes backward, the farther off one holds the cup.
  downhill_x = 27 - min(angle, 60) / 5
  uphill_x = 57
  from = (uphill_x - 1, draw_person(edit picture, uphill_x, @uphill, angle))
  to = (downhill_x + 9, draw_person(edit picture, downhill_x, @downhill, angle))
  picture.write(from.0, from.1 - 1, "\\_", :white)
  picture.write(to.0 - 1, to.1, `\`, :white)
  draw_business(edit picture, @business, from, to, angle, step)

  picture.write(min(uphill_x - 8, width - 2 - @uphill.line.size), 0, @uphill.line, :white)
  picture.draw(uphill_x + 4, 1, ":\n".repeat(from.1 - 5), :water)
  if step >= reply_step {
    picture.write(max(2, downhill_x + 4 - @downhill.line.size / 2), 2, @downhill.line, :white)
    picture.draw(downhill_x + 4, 3, ":\n".repeat(to.1 - 7), :water)
  }

  picture
}

pub fn CloseUp.film(self, edit reel: Reel, angle: Angle) {
  reel.say(@caption)
  for step in 0..last_step { reel.add(@picture(angle, step), beats: 3) }
  reel.add_still(@picture(angle, last_step))
}

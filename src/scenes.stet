// What the class sees on a field trip: one row of the register, carrying on.
part flatsay_scenes, bannock_scenes, skillet_scenes, doily_scenes, knobble_scene

import ./archipelago { Place }
import ./board { picture_height }
import ./chalk { Chalk, Picture, width }
import ./islands { Lot }
import ./people
import ./reel { Reel }
import ./sketches

const feet = 13  // The row that things stand on.

// `x` is its left edge and `y` its last row. If its art has several poses side by side, parted by
// ┊, it takes each in turn. If it travels, it does so over and over, in an arc that's `lift` high.
data Prop {
  art: Text,
  x: Int,
  y: Int = feet,
  chalk: Chalk,
  travel: (Int, Int) = (0, 0),
  lift: Int = 0,
}

// The row's first resident says the line, and its last one the reply. Failing that, its sheep do.
data Script { line: Str, reply: Str, caption: Str }

// `columns` has a spot for each of the row's residents, and `flock` for each of its sheep.
data Scene {
  props: List<Prop>,
  columns: List<Int> = [],
  flock: List<(Int, Int)> = [],
  script: Script,
}

fn scene_of(place: Place, lot: Lot, is_thrown: Bool) -> Scene {
  match lot {
    :lighthouse => lighthouse()
    :eleven_sheep => eleven_sheep()
    :left_pub => left_pub()
    :right_pub => right_pub()
    :post_office => post_office(place)
    :cottage => cottage()
    :windmill => windmill(is_thrown)
    :bakery => bakery(is_thrown)
    :seven_sheep => seven_sheep(is_thrown)
    :school => school(is_thrown)
    :bus_shelter => bus_shelter(is_thrown)
    :manse => manse(is_thrown)
    :bowlers_end => bowlers_end(pitch_at(place, is_thrown))
    :batters_end => batters_end(pitch_at(place, is_thrown))
    :nine_sheep => nine_sheep(is_thrown)
    :barber => barber(is_thrown)
    :bandstand => bandstand(is_thrown)
    :hotel => hotel(is_thrown)
    :chapel => chapel(is_thrown)
    :phone_box => phone_box(is_thrown)
    :gerald => gerald(is_thrown)
    :library => library(is_thrown)
    :institute => institute(is_thrown)
    :bungalow => bungalow(is_thrown)
    :pier_house => pier_house()
  }
}

const journey_steps = 16

fn Prop.draw(self, edit picture: Picture, step: Int) {
  pose = @art.lines().map(line => {
    poses = line.split_text("┊").list()
    "{poses[step / 2 % poses.size]}"
  })

  done = step % journey_steps
  height = 4 * @lift * done * (journey_steps - done) / (journey_steps * journey_steps)
  picture.stand(
    @x + @travel.0 * done / journey_steps,
    @y + @travel.1 * done / journey_steps - height,
    pose.join("\n"),
    @chalk,
  )
}

// Its head is in column x, and stays there so that it leaves no smear to be counted.
fn draw_sheep(edit picture: Picture, x: Int, y: Int, step: Int) {
  tail = if (step + x) % 6 < 3 { "~" } else { "," }
  picture.stand(x - 7, y, "  .--.\n{tail}(    ){sketches.sheep}\n  |  |", :white)
  picture.write(x, y, if (step + x) % 4 < 2 { "v" } else { "w" }, :green)
}

// The ground runs off the board wherever there's more of the place.
fn draw_ground(edit picture: Picture, place: Place, lot: Lot, step: Int) {
  for x in 0..width {
    picture.dot(x, feet + 2, if (x + step / 2) % 7 == 0 { '-' } else { '~' }, :water)
  }

  for down in 1..=3 {
    west = if place.lots.first() == lot { 6 - down } else { -1 }
    east = if place.lots.last() == lot { width - 7 + down } else { width }
    picture.write(west, feet + down, "/{"▒".repeat(east - west - 1)}\\", :green)
  }

  picture.write_centered(width / 2, feet + 3, " {lot.contents} ", :yellow)
}

// Writes what's said on row y, with a dotted line down to whoever's head is at `head`.
fn draw_speech(edit picture: Picture, words: Str, y: Int, head: (Int, Int)) {
  picture.draw(head.0, y + 1, ":\n".repeat(head.1 - y - 1), :water)
  picture.write((head.0 - words.size / 2).clamp(2, width - 2 - words.size), y, words, :white)
}

const reply_step = 16
const last_step = 40  // By now, the last smear of the scene before has gone.

fn Scene.picture(self, place: Place, lot: Lot, step: Int) -> Picture {
  var picture = Picture.new(picture_height)
  draw_ground(edit picture, place, lot, step)

  heads = if @columns.is_empty() {
    @flock.map(((x, y)) => (x, y - 1))
  } else {
    @columns.map(x => (x, feet - 6))
  }

  draw_speech(edit picture, @script.line, 0, heads[0])
  if step >= reply_step {
    draw_speech(edit picture, @script.reply, 2, heads[heads.size - 1])
  }

  for prop in @props { prop.draw(edit picture, step) }
  for at, who in lot.residents() { people.draw(edit picture, @columns[at], feet, who) }
  for at in 0..lot.sheep { draw_sheep(edit picture, @flock[at].0, @flock[at].1, step) }
  picture
}

// Films one of the place's rows. What's said depends on whether its island has been thrown.
pub fn film(edit reel: Reel, place: Place, lot: Lot, is_thrown: Bool) {
  scene = scene_of(place, lot, is_thrown)
  reel.say(scene.script.caption)
  for step in 0..last_step { reel.add(scene.picture(place, lot, step), beats: 2) }
  reel.add_still(scene.picture(place, lot, last_step))
}

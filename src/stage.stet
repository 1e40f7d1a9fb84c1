// The view from the side: the sea, with the giants at its west end.
import ./board { picture_height }
import ./chalk { Picture, width }
import ./giants { Giant, Pose, waterline }
import ./islands { Island, Lot }
import ./sketches { lot_width }

pub const thrower_x = 13
pub const overview_x = 24         // Mile 0, when a chain is shown at a column to the mile.
pub const afloat = waterline - 1  // The row of an island's ground when it's in the sea.

// Columns are counted from the watching giant, and `camera` is the first that's on the board.
pub type Stage { pub picture: Picture, camera: Int }

// `tide` moves the waves along.
pub fn Stage.new(camera: Int, tide: Int) -> Stage {
  var picture = Picture.new(picture_height)
  for x in 0..width {
    wave = if (x + camera + tide / 2).floor_mod(7) == 0 { '-' } else { '~' }
    picture.dot(x, waterline, wave, :water)
    for y in waterline + 1..picture_height {
      if (x + camera + 11 * y - tide / 3).floor_mod(29) < 2 { picture.dot(x, y, '~', :water) }
    }
  }

  Stage { picture, camera }
}

pub fn Stage.giants(edit self, watcher: Pose, thrower: Pose) {
  Giant.watcher.draw(edit @picture, -@camera, watcher)
  Giant.thrower.draw(edit @picture, thrower_x - @camera, thrower)
}

// Draws art so that its last line is on row y.
pub fn Stage.stand(edit self, x: Int, y: Int, art: Str, color: chalk.Chalk) {
  @picture.stand(x - @camera, y, art, color)
}

pub fn Stage.label(edit self, x: Int, y: Int, text: Str, color: chalk.Chalk) {
  @picture.write_centered(x - @camera, y, text, color)
}

// Draws some of an island's lots with the stern at (x, y). A tilted island rises toward its bow,
// two lots at a time, so that the pub isn't parted early.
pub fn Stage.land(edit self, x: Int, y: Int, island: Island, lots: [Lot], is_tilted: Bool = false) {
  first_slot = island.lots().find(lots[0]) else panic("the lots came from this island")
  (stern, bow) = if y == afloat and not is_tilted { ("/", `\`) } else { (`\`, "/") }
  for at, lot in lots {
    left = x + at * lot_width - @camera
    ground = if is_tilted { y - (first_slot + at) / 2 + first_slot / 2 } else { y }
    sketches.draw_lot(edit @picture, left, ground - 1, island, lot)
    @picture.write(left, ground, "▒".repeat(lot_width), :green)
    if at == 0 { @picture.write(left, ground, stern, :green) }
    if at == lots.size - 1 { @picture.write(left + lot_width - 1, ground, bow, :green) }
  }
}

pub fn Stage.far_islet(edit self, x: Int, lot: Lot) {
  sketches.draw_far_islet(edit @picture, x - @camera, afloat, lot)
}

// Marks the distance between two columns, under the water.
pub fn Stage.measure(edit self, from: Int, to: Int, miles: Int) {
  @stand(from, waterline + 1, "|{"-".repeat(to - from - 1)}|", :blue)
  @label((from + to + 1) / 2, waterline + 1, "{miles}", :yellow)
}

test "the pub is in one piece on a tilted island, wherever the camera is" {
  var stage = Stage.new(each(-5, 0, 20), 0)
  stage.land(26, 8, :flatsay, Island.flatsay.lots()[each(0, 1, 2)..], is_tilted: true)
  expect stage.picture.rows.any(row => chalk.plain(row).contains("|o PUB  o|"))
}

// How each lot looks from the sea.
import ./chalk { Chalk, Picture }
import ./islands { Island, Lot }

pub const lot_width = 6
pub const sheep = '@'  // Nothing else is drawn with this, so the sheep on the board can be counted.

const flatsay = `
  -(*)- ┊ @@   ┊  ____┊_n__  ┊ ___  ┊ _n_  ┊
   |=|  ┊@@@@  ┊ /____┊____\ ┊/P.O\ ┊/___\@┊
   |=|  ┊@@@@@ ┊ |o PU┊B  o| ┊|_[]| ┊|o_n|@┊
  `

const bannock = `
   \ /  ┊  )   ┊      ┊  A   ┊      ┊n___n ┊
   /X\  ┊_H___ ┊ @@@  ┊/ABC\ ┊___ O ┊/___\ ┊
   |n|  ┊|BUN| ┊@@@@  ┊|o_n| ┊|o| | ┊|ono| ┊
  `

const skillet = `
      . ┊      ┊ @@   ┊ ___  ┊ _^_  ┊HOTEL ┊
    \o/ ┊ o    ┊@@@   ┊|CUT|%┊/___\ ┊|ooo| ┊
  m /\  ┊/|\ m ┊@@@@  ┊|o_n|%┊|_&_| ┊|ono| ┊
  `

const doily = `
    +   ┊ .-.  ┊      ┊ _-_  ┊ (_)  ┊      ┊
   /_\  ┊ |#|  ┊      ┊/SHH\ ┊/___\ ┊ ___ @┊
  |_n_| ┊ |#|  ┊  @   ┊|IIn| ┊|InI| ┊|on|@@┊
  `

pub const knobble = `
        /\
       /▒▒\
    __/▒▒▒▒\@
   |on|▒▒▒▒▒\@@
  /▒▒▒▒▒▒▒▒▒▒\@@
  `

pub const ferry = `
     _H_o
  \_FERRY_/
  `

// Each island's lots side by side, in the order of `Island.lots`.
table skyline(island: Island) -> Str {
  :flatsay => flatsay
  :bannock => bannock
  :skillet => skillet
  :doily   => doily
}

// The halves of the pub share a color, and so does each flock.
const lot_chalks: [Chalk; 6] = [:yellow, :orange, :pink, :pink, :blue, :orange]

// Draws an island's lot so that it stands on row y.
pub fn draw_lot(edit picture: Picture, x: Int, y: Int, island: Island, lot: Lot) {
  slot = island.lots().find(lot) else panic("a lot is drawn with the island that it came from")
  for down, line in skyline(island).lines() {
    art = line.split_text("┊").get(slot) else panic("a skyline has a sketch for each lot")
    picture.draw(x, y - 2 + down, art, lot_chalks[slot])
    for at, glyph in art.char_list() {
      if glyph == sheep { picture.dot(x + at, y - 2 + down, sheep, :white) }
    }
  }
}

pub const key = "☼ light  ⌂ building  @ sheep  [ ] pub  \" grass"

fn symbol(lot: Lot) -> Char {
  match lot {
    :lighthouse => '☼'
    :left_pub => '['
    :right_pub => ']'
    _ if lot.half_buildings > 0 => '⌂'
    _ if lot.sheep > 0 => sheep
    else => '"'
  }
}

// Draws an islet from far away, centered on column x. The film and the map both show it this way.
pub fn draw_far_islet(edit picture: Picture, x: Int, y: Int, lot: Lot) {
  picture.write(x - 1, y, "▒ ▒", :green)
  picture.dot(x, y, symbol(lot), :white)
}

test "each lot is drawn within its width, with exactly its own sheep" {
  island = each(Island.all)
  for lot in island.lots() {
    var picture = Picture.new(3)
    draw_lot(edit picture, 0, 2, island, lot)
    lines = picture.rows.map(row => chalk.plain(row))
    expect lines.sum(line => line.count("@")) == lot.sheep
    expect lines.all(line => line.trim_end().size <= lot_width)
  }
}

expect knobble.count("@") == islands.knobble.sheep

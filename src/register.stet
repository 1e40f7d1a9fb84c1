// The roll call at the end of the lesson: where each sheep, building and resident is now.
import ./archipelago { Archipelago }
import ./board { Frame }
import ./chalk { Chalk, Picture }
import ./islands { Census, census }
import ./lecturer
import ./pages { Booklet }

data Entry { place: Text, contents: Text, sheep: Text, buildings: Text, residents: Text }

fn Entry.draw(self, edit picture: Picture, y: Int, color: Chalk) {
  picture.write(1, y, @place, if color == :white { :green } else { color })
  picture.write(15, y, @contents, color)
  picture.write(46 - @sheep.char_count(), y, @sheep, color)
  picture.write(51 - @buildings.char_count(), y, @buildings, color)
  picture.write(53, y, @residents, color)
}

fn entry(place: Str, contents: Str, count: Census, residents: Str) -> Entry {
  Entry {
    place,
    contents,
    sheep: if count.sheep == 0 { "." } else { "{count.sheep}" },
    buildings: if count.half_buildings == 0 { "." } else { count.buildings() },
    residents,
  }
}

pub fn frame(sea: Archipelago) -> Frame {
  var entries = List<Entry>()
  for place in sea.places() {
    for at, lot in place.lots {
      names = lot.residents().map(resident => resident.title).join(", ")
      entries.push(
        entry(if at == 0 { place.name[..] } else { "  \"" }, lot.contents, census([lot]), names)
      )
    }
  }

  var picture = Picture.new(entries.size + 2)
  Entry {
    place: "Where",
    contents: "What",
    sheep: "Sheep",
    buildings: "Bldg",
    residents: "Who",
  }.draw(edit picture, 0, :blue)

  for at, line in entries { line.draw(edit picture, 1 + at, :white) }
  found = census(sea.lots())
  entry("In all", "", found, "{found.residents} residents")
    .draw(edit picture, 1 + entries.size, :pink)

  before = census(islands.Lot.all)
  Frame {
    heading: "THE REGISTER · Year {sea.year()}",
    picture,
    caption: lecturer.roll_call,
    footing: "Before erosion: {before.in_words()}",
    hold: 10s,
    is_still: true,
  }
}

// A place's rows stay together, and the totals stay with the last place.
pub fn booklet(sea: Archipelago) -> Booklet {
  whole = frame(sea)
  var heights: List<Int> = sea.places().map(place => place.lots.size)
  heights[heights.size - 1] += 1
  Booklet {
    whole,
    head: copy whole.picture.rows[..1],
    unread: pages.cut(whole.picture.rows[1..], heights),
    early_caption: lecturer.roll_call,
    ends_lesson: false,
  }
}

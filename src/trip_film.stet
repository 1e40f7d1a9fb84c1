// Films a field trip: the ferry's crossing, and then a scene for each row.
import ./archipelago { Archipelago, Route }
import ./board { Frame }
import ./chalk { Picture, width }
import ./giants { Pose, waterline }
import ./islands { census }
import ./lecturer
import ./reel { Reel }
import ./scenes
import ./sketches
import ./stage { Stage, afloat, overview_x }
import ./trips { Trip }

// The bottom rail counts the whole place, and not just the rows that are visited.
fn footing(sea: Archipelago, trip: Trip) -> Text {
  here = census(trip.place.lots)
  away = census(sea.lots().filter(lot => not trip.place.lots.has(lot)))
  "{trip.place.name}: {here.in_words()} · Elsewhere: {away.in_figures()}"
}

// The chain at a column to the mile. Each islet is named once the ferry has come level with it, on
// a row of its own so that the names fit.
fn crossing(route: Route, mile: Int) -> Picture {
  Route { chain, at: last } = route
  east_edge = overview_x + route.miles() + chain.islet_name(last).size
  var view = Stage.new(max(0, east_edge - width), mile)
  view.giants(Pose { is_blinking: mile % 13 == 7 }, Pose {})

  for at, islet in chain.islets[..=last] {
    x = overview_x + chain.mile(at)
    view.far_islet(x, islet.first_lot())
    if chain.mile(at) <= mile {
      y = afloat - 2 - last + at
      view.stand(x, afloat - 1, ":\n".repeat(afloat - 1 - y), :water)
      view.stand(x - 1, y, chain.islet_name(at), if at == last { :pink } else { :green })
    }
  }

  if mile > 0 { view.measure(overview_x, overview_x + mile, mile) }
  view.stand(overview_x + mile - 4, waterline + 3, sketches.ferry, :white)
  view.picture
}

fn cross(edit reel: Reel, route: Route) {
  reel.say(lecturer.crossing(route))
  for mile in 0..route.miles() { reel.add(crossing(route, mile), beats: 2) }
  reel.add_still(crossing(route, route.miles()))
}

pub fn frames(sea: Archipelago, trip: Trip) -> List<Frame> {
  var reel = Reel.new()
  reel.heading = "FIELD TRIP · Year {sea.year()}"
  reel.footing = footing(sea, trip)

  route = sea.route_to(trip.place.lots[0])
  if route is some(found) { cross(edit reel, found) }
  for lot in trip.lots {
    scenes.film(edit reel, trip.place, lot, is_thrown: route is not none)
  }

  reel.frames
}

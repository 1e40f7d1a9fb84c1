// The state of the sea: the throws so far, and so where everything is.
import ./islands { Island, Lot }
import ./skipping { Angle, Chain }

// The angles at which Flatsay bounces often enough to part the pub.
pub type OpeningAngle = Int where 15 <= it <= 32

// Where the halves of the pub come in the first chain.
pub const left_pub_at = 2
pub const right_pub_at = 3

pub type Archipelago { pub readonly chains: List<Chain> }
  // No island is thrown twice.
  claim every island: Island { @chains.count(chain => chain.island == island) <= 1 }
  // The halves of the pub are on neighboring islets, from the first throw to the end.
  claim @chains.size >= 1 and parts_the_pub(@chains[0])
  // The first throw is always Flatsay.
  claim @chains[0].island == :flatsay

spec fn parts_the_pub(chain: Chain) -> Bool {
  chain.islets.size > right_pub_at
    and chain.islets[left_pub_at].lots.has(:left_pub)
    and chain.islets[right_pub_at].lots.has(:right_pub)
}

// Every lesson opens with Flatsay, so that there's a ferry to run however early it ends.
pub fn Archipelago.new(angle: OpeningAngle) -> Archipelago {
  claim result.chains.size == 1 and result.chains[0].angle == angle

  Archipelago { chains: [skipping.throw(:flatsay, angle)] }
}

// A century passes with each throw.
pub fn Archipelago.year(self) -> Int { 100 * @chains.size }

pub fn Archipelago.is_whole(self, island: Island) -> Bool {
  not @chains.any(chain => chain.island == island)
}

pub fn Archipelago.whole_islands(self) -> List<Island> {
  Island.all.filter(island => @is_whole(island))
}

pub fn Archipelago.throw(edit self, island: Island, angle: Angle) {
  proved require @is_whole(island)

  // Earlier chains stay as they were, and the new one is the one that was asked for.
  claim @chains.size == (old @chains).size + 1 and @chains[..@chains.size - 1] == old @chains
  claim @chains[@chains.size - 1].island == island and @chains[@chains.size - 1].angle == angle

  @chains.push(skipping.throw(island, angle))
}

// A piece of land with sea all around it.
pub data Place { name: Text, lots: List<Lot> }

spec fn lots_at(places: [Place]) -> [Lot] { places.flat_map(place => place.lots) }

// An island that's in one piece has its own name, and any other place is named after its first lot.
spec fn is_named_rightly(place: Place) -> Bool {
  place.lots.size >= 1
    and if every island: Island { place.lots != island.lots() } {
      place.name == place.lots[0].islet
    } else {
      every island: Island {
        if place.lots == island.lots() { place.name == island.title }
      }
    }
}

// Whether these lots are one of the places, with nothing else on it.
spec fn stand_alone(places: [Place], lots: [Lot]) -> Bool {
  any place in places { place.lots == lots }
}

// What has become of one island.
fn Archipelago.places_from(self, island: Island) -> List<Place> {
  claim lots_at(result) == island.lots()
  claim every place in result { is_named_rightly(place) }
  claim if @is_whole(island) { stand_alone(result, island.lots()) }
  claim every chain in @chains {
    if chain.island == island {
      every islet in chain.islets { stand_alone(result, islet.lots) }
    }
  }

  chain = @chains.first_where(chain => chain.island == island)
    else return [Place { name: island.title, lots: island.lots() }]
  var places = List<Place>()
  for at, islet in chain.islets {
    invariant lots_at(places) == skipping.lots_on(chain.islets[..at])

    places.push(Place { name: chain.islet_name(at), lots: islet.lots })
  }

  places
}

// Every islet, every island that's still whole, and Knobble.
pub fn Archipelago.places(self) -> List<Place> {
  // Nothing is ever lost, or in two places.
  claim every lot: Lot { lots_at(result).count(found => found == lot) == 1 }

  // Each islet is a place, and so is each island that hasn't been thrown.
  claim every chain in @chains {
    every islet in chain.islets { stand_alone(result, islet.lots) }
  }

  claim every island: Island {
    if @is_whole(island) { stand_alone(result, island.lots()) }
  }

  claim every place in result { is_named_rightly(place) }

  var places = List<Place>()
  for island in Island.all { places.append(@places_from(island)) }
  places.push(Place { name: islands.knobble.islet, lots: [islands.knobble] })

  // The places list the lots in the table's own order, and the table has each lot once.
  prove lots_at(places) == Lot.all
  prove every lot: Lot { Lot.all.count(found => found == lot) == 1 }
  places
}

pub fn Archipelago.lots(self) -> List<Lot> { @places().flat_map(place => place.lots) }

// The way out to one of a chain's islets, past those that come before it.
pub data Route { chain: Chain, at: Size }

pub fn Route.miles(self) -> Int { @chain.mile(@at) }

// Returns none if the lot has never been thrown.
pub fn Archipelago.route_to(self, lot: Lot) -> Route? {
  claim match result {
    some(route) => @chains.has(route.chain)
      and route.at < route.chain.islets.size
      and route.chain.islets[route.at].lots.has(lot)
    none => every chain in @chains {
      every islet in chain.islets { not islet.lots.has(lot) }
    }
  }

  for chain in @chains {
    if chain.islets.find_where(islet => islet.lots.has(lot)) is some(at) {
      return Route { chain, at }
    }
  }

  none
}

test "an island that's thrown is no longer whole, and the census doesn't change" {
  var sea = Archipelago.new(20)
  expect sea.whole_islands() == [:bannock, :skillet, :doily]
  sea.throw(:skillet, each(1, 20, 89))
  expect sea.whole_islands() == [:bannock, :doily]
  expect islands.census(sea.lots()) == islands.census(Lot.all)
}

test "a lesson can open at just the angles that part the pub" {
  angle: Angle = each(1..=89)
  islets = skipping.throw(:flatsay, angle).islets
  is_pub_whole = islets.any(islet => islet.lots.has(:left_pub) and islet.lots.has(:right_pub))
  expect (OpeningAngle.of(angle) is none) == is_pub_whole
}

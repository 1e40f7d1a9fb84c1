// Where a field trip goes: looks a name up in the register, as it would be now.
import ./archipelago { Archipelago, Place }
import ./islands { Lot }
import ./names { Word, appears_in }

// `lots` are the rows that the class has come to see, which may not be all that's at the place.
pub data Trip { place: Place, lots: List<Lot> }

pub type Lookup = found(Trip) | several(List<Text>) | missing

fn row_matches(name: [Word], place: Place, lot: Lot) -> Bool {
  appears_in(name, place.name)
    or appears_in(name, lot.contents)
    or lot.residents().any(resident => appears_in(name, resident.title))
    or (lot.origin() is some(island) and appears_in(name, island.title))
}

spec fn has_match(name: [Word], place: Place) -> Bool {
  place.lots.any(lot => row_matches(name, place, lot))
}

pub fn look_up(sea: Archipelago, name: [Word]) -> Lookup {
  // A trip is to one of the register's places, and shows the rows there that match, in order.
  claim if result is :found(trip) {
    sea.places().has(trip.place)
      and not trip.lots.is_empty()
      and trip.lots == trip.place.lots.filter(lot => row_matches(name, trip.place, lot))
  }

  // There's a trip just when the name is at one place.
  claim (result is :found(_)) == (sea.places().count(place => has_match(name, place)) == 1)
  claim (result is :missing) == (sea.places().count(place => has_match(name, place)) == 0)

  places = sea.places().filter(place => place.lots.any(lot => row_matches(name, place, lot)))
  match places {
    [] => :missing
    [place] => :found(Trip { place, lots: place.lots.filter(lot => row_matches(name, place, lot)) })
    else => :several(places.map(place => place.name))
  }
}

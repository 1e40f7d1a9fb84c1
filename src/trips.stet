// Where a field trip goes: looks a name up in the register, as it would be now.
import ./archipelago { Archipelago, Place }
import ./islands { Lot }
import ./names { Word, appears_in }

// `lots` are the rows that the class has come to see, which may not be all that's at the place.
pub data Trip { place: Place, lots: List<Lot> }

pub type Lookup = found(Trip) | several(List<Text>) | missing

fn row_matches(name: [Word], place: Place, lot: Lot) -> Bool {
  appears_in(name, place.name)
    or appears_in(name, lot.contents)
    or lot.residents().any(resident => appears_in(name, resident.title))
    or (lot.origin() is some(island) and appears_in(name, island.title))
}

pub fn look_up(sea: Archipelago, name: [Word]) -> Lookup {
  places = sea.places().filter(place => place.lots.any(lot => row_matches(name, place, lot)))
  match places {
    [] => :missing
    [place] => :found(Trip { place, lots: place.lots.filter(lot => row_matches(name, place, lot)) })
    else => :several(places.map(place => place.name))
  }
}

// The basins that the tasks share. Each basin has its own lock, so tasks only wait for each other
// when their stations have a basin in common.
import ./basin { Basin, Summary }
import ./catalog { Catalog }
import ./record { StationId }
import ./station { Reading }

// A list of Slots provides this port, and `place` chooses among them. Call it only through a Board,
// whose atomic blocks keep the basins in step with each other.
pub port Basins {
  apply(place: Int, id: StationId, reading: Reading)
  summary(place: Int) readonly -> Summary
}

pub locked type Slot { basin: Basin }

pub Slot is Basins {
  fn apply(edit self, _place: Int, id: StationId, reading: Reading) { @basin.apply(id, reading) }
  fn summary(self, _place: Int) -> Summary { @basin.summary() }
}

// The way to the basins, which only `set_up` makes.
pub type Board {
  pub readonly catalog: ProofOnly<Catalog>,
  basin_count: Size,
  places: Map<StationId, List<Int>>,
}
  claim @basin_count == @catalog.basins.size and @catalog.is_indexed_by(@places)

// Returns the catalog's basins, which have had no readings yet, and the board that leads to them.
pub fn set_up(catalog: Catalog) -> (Board, List<Slot>) {
  claim identical(result.0.catalog, catalog)
  claim result.1.size == catalog.basins.size
  claim every place, slot in result.1 {
    slot.basin.name == catalog.basins.keys()[place]
      and slot.basin.received.is_empty()
      and every id: StationId { slot.basin.stations.has(id) == catalog.lists(place, id) }
  }

  board = Board {
    catalog: proof_only(catalog),
    basin_count: catalog.basins.size,
    places: catalog.places_by_station(),
  }

  (board, catalog.basins.map((name, members) => Slot { basin: Basin(name, members) }))
}

// Applies the reading to all of the station's basins as one step. Returns false if it's in none.
pub fn Board.post(self, id: StationId, reading: Reading) -> Bool {
  places = @places.get(id) else return false
  atomic Basins[..places] {
    for place in places { Basins.apply(place, id, reading) }
  }

  true
}

// Returns every basin as it was at one moment.
pub fn Board.snapshot(self) -> List<Summary> {
  atomic Basins { List.filled_by(@basin_count, place => Basins.summary(place)) }
}

// The basins that the tasks share. Each basin has its own lock, so tasks only wait for each other
// when their stations have a basin in common.
import ./basin { Basin, Delivery, Summary }
import ./catalog { Catalog }
import ./record { StationId }
import ./station { Update }

// A list of Slots provides this port, and `place` chooses among them. Call it only through a Board,
// whose atomic blocks keep the basins in step with each other.
pub port Basins {
  apply(place: Int, id: StationId, update: Update)
  summary(place: Int) readonly -> Summary
}

pub locked type Slot { basin: Basin }

pub Slot is Basins {
  fn apply(edit self, _place: Int, id: StationId, update: Update) {
    claim @basin.received == (old @basin).received + [Delivery { id, update }]

    @basin.apply(id, update)
  }

  fn summary(self, _place: Int) -> Summary {
    claim result == @basin.summary()

    @basin.summary()
  }
}

// The way to the basins, which only `set_up` makes.
pub type Board {
  pub readonly catalog: ProofOnly<Catalog>,
  basin_count: Size,
  places: Map<StationId, List<Int>>,
}
  claim @basin_count == @catalog.basins.size and @catalog.is_indexed_by(@places)

// Returns the catalog's basins, which have had no updates yet, and the board that leads to them.
pub fn set_up(catalog: Catalog) -> (Board, List<Slot>) {
  claim identical(result.0.catalog, catalog)
  claim result.1.size == catalog.basins.size
  claim every place, slot in result.1 {
    slot.basin.name == catalog.basins.keys()[place]
      and slot.basin.received.is_empty()
      and every id: StationId { slot.basin.stations.has(id) == catalog.lists(place, id) }
  }

  board = Board {
    catalog: proof_only(catalog),
    basin_count: catalog.basins.size,
    places: catalog.places_by_station(),
  }

  (board, catalog.basins.map((name, members) => Slot { basin: Basin(name, members) }))
}

// Applies the update to all of the station's basins as one step. Returns false if it's in none.
pub fn Board.post(self, id: StationId, update: Update) -> Bool {
  claim result == any place in 0..@catalog.basins.size { @catalog.lists(place, id) }

  // Each of the station's basins gets this update once, and no other basin gets anything.
  claim before Basins.apply(place, to, sent) {
    @catalog.lists(place, id) and to == id and sent == update
  }

  claim places_reached() == (@places.get(id) else [])
  claim every place: Int {
    places_reached().count_of(place) == if @catalog.lists(place, id) { 1 } else { 0 }
  }

  places = @places.get(id) else return false
  atomic Basins[..places] {
    for place in places { Basins.apply(place, id, update) }
  }

  true
}

// Returns every basin as it was at one moment.
pub fn Board.snapshot(self) -> List<Summary> {
  claim Basins.apply never called
  claim result.size == @catalog.basins.size
  claim every place, summary in result {
    any Basins.summary(asked) returned answer { asked == place and answer == summary }
  }

  atomic Basins { List.filled_by(@basin_count, place => Basins.summary(place)) }
}

spec fn places_reached() -> List<Int> { Basins.apply.calls.map(call => call.args.place) }

// Which stations are in which basins. The basins file has lines such as:
//
//     Upper Animas = 05K14S 713:CO:SNTL
import ./record { StationId }

pub type Catalog {
  // Each basin's name and stations, in the file's order.
  pub readonly basins: Map<Text, List<StationId>> = Map(),
}

pub table Problem | message: Str {
  not_utf8        | "the line isn't UTF-8"
  bad_layout      | "expected BASIN = STATION..."
  bad_station     | record.Rejection.bad_station.message
}

pub fn Catalog.new() -> Catalog { Catalog {} }

// A basin that's named on several lines has the stations of them all.
pub fn Catalog.add_line(edit self, line: [u8]) {
  if record.is_blank_or_comment(line) { return }
  text = line.utf8() else fail Problem.not_utf8
  (before, some(after)) = text.cut('=') else fail Problem.bad_layout
  name = before.trim()
  ids = after.words().list()
  if name.is_empty() or ids.is_empty() { fail Problem.bad_layout }
  if not ids.all(id => record.is_station_id(id)) { fail Problem.bad_station }

  for id in ids { @basins.get_or_insert(name, []).push(id) }
}

// Returns the places of each station's basins, where the first basin's place is 0.
pub fn Catalog.places_by_station(self) -> Map<StationId, List<Int>> {
  var places = Map<StationId, List<Int>>()
  for place, ids in @basins.values() {
    for id in ids { places.get_or_insert(id, []).push_unique(place) }
  }

  places
}

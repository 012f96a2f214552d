// Which stations are in which basins. The basins file has lines such as:
//
//     Upper Animas = 05K14S 713:CO:SNTL
import unicode
import ./record { StationId }

pub type Catalog {
  // Each basin's name and stations, in the file's order.
  pub readonly basins: Map<Text, List<StationId>> = Map(),
}
  // A basin with no stations would get no row in the table.
  claim every _, ids in @basins { ids.size > 0 }

pub table Problem | message: Str {
  not_utf8        | "the line isn't UTF-8"
  bad_layout      | "expected BASIN = STATION..."
  bad_station     | record.Rejection.bad_station.message
}

pub fn Catalog.new() -> Catalog {
  claim result.basins.is_empty()

  Catalog {}
}

// A basin that's named on several lines has the stations of them all.
pub fn Catalog.add_line(edit self, line: [u8]) {
  claim succeeds == (record.is_ignored(line) or is_entry(line))
  claim if fails or record.is_ignored(line) { identical(self, old self) }

  // The line's basin gains the line's stations, and no other basin changes.
  claim if succeeds and not record.is_ignored(line) {
    every name: Text {
      if name == name_in(line) {
        @basins.get(name) is some(ids) and ids == ((old @basins).get(name) else []) + ids_in(line)
      } else {
        @basins.get(name) == (old @basins).get(name)
      }
    }
  }

  // A new basin comes last, and the others keep their places.
  claim if succeeds and not record.is_ignored(line) {
    names = (old @basins).keys()
    @basins.keys() == if names.has(name_in(line)) { names } else { names + [name_in(line)] }
  }

  if record.is_blank_or_comment(line) { return }
  text = line.utf8() else fail Problem.not_utf8
  (before, some(after)) = text.cut('=') else fail Problem.bad_layout
  name = as_seen(before)
  ids = after.words().list()
  if name.is_empty() or name.starts_with("#") or ids.is_empty() { fail Problem.bad_layout }
  if not ids.all(id => record.is_station_id(id)) { fail Problem.bad_station }

  edit members = @basins.get_or_insert(name, [])
  spec earlier = members
  for at, id in ids {
    invariant members == earlier + ids[..at]

    members.push(id)
  }
}

// Returns the name as a person reads it, so that a difference which nobody can see doesn't split a
// basin in two.
fn as_seen(name: Str) -> Text {
  var visible = ""
  for char in name.chars {
    if not unicode.is_default_ignorable(char) { visible.push_char(char) }
  }

  unicode.nfc(unicode.words(visible).join(" "))
}

// Returns the places of each station's basins, where the first basin's place is 0.
pub fn Catalog.places_by_station(self) -> Map<StationId, List<Int>> {
  claim @is_indexed_by(result)

  var places = Map<StationId, List<Int>>()
  for place, ids in @basins.values() {
    invariant every _, found in places { found.size > 0 }
    invariant every other: StationId, at: Int {
      times_listed(places, other, at) == if at < place and @lists(at, other) { 1 } else { 0 }
    }

    for done, id in ids {
      invariant every _, found in places { found.size > 0 }
      invariant every other: StationId, at: Int {
        is_done = at < place or (at == place and ids[..done].has(other))
        times_listed(places, other, at) == if is_done and @lists(at, other) { 1 } else { 0 }
      }

      places.get_or_insert(id, []).push_unique(place)
    }
  }

  places
}

// Whether there's a basin at this place, and the station is in it.
pub spec fn Catalog.lists(self, place: Int, id: StationId) -> Bool {
  0 <= place < @basins.size and @basins.values()[place].has(id)
}

// Whether `places` has each station's basins once each, and has nothing else.
pub spec fn Catalog.is_indexed_by(self, places: Map<StationId, List<Int>>) -> Bool {
  (every _, found in places { found.size > 0 }) and every id: StationId, place: Int {
    times_listed(places, id, place) == if @lists(place, id) { 1 } else { 0 }
  }
}

spec fn times_listed(places: Map<StationId, List<Int>>, id: StationId, place: Int) -> Int {
  (places.get(id) else []).count_of(place)
}

// Whether the line is a name, an equals sign and one or more station ids.
spec fn is_entry(line: [u8]) -> Bool {
  is_utf8(line)
    and name_in(line).size > 0
    and not name_in(line).starts_with("#")
    and ids_in(line).size > 0
    and every id in ids_in(line) { record.is_id(id) }
}

spec fn name_in(line: [u8]) -> Text { as_seen((line.utf8() else "").cut('=').0) }
spec fn ids_in(line: [u8]) -> List<List<u8>> { (line.cut('=').1 else []).word_list() }

fn catalog_of(lines: [Str]) -> Catalog {
  var catalog = Catalog()
  for line in lines { catalog.add_line(line) }
  catalog
}

test "basins keep the file's order, and one may take several lines" {
  catalog = catalog_of(["# basins", "Río Grande = A B", "", " Animas=C", "Río Grande = D"])
  expect catalog.basins.keys() == ["Río Grande", "Animas"]
  expect catalog.basins.values() == [["A", "B", "D"], ["C"]]
}

test "names that differ visibly are different basins" {
  catalog = catalog_of(["Río Grande = A", "Rio Grande = A", "río grande = A", "RíoGrande = A"])
  expect catalog.basins.keys() == ["Río Grande", "Rio Grande", "río grande", "RíoGrande"]
}

test "an invisible character isn't a name, and doesn't turn a comment into a basin" {
  expect catalog_of([each("\u{a0} = A", "\u{200b} = A", "\u{feff}# Gila = A")]) fails :bad_layout
}

test "a station may be in several basins, and is in each just once" {
  places = catalog_of(["Animas = A B A", "Dolores = B"]).places_by_station()
  expect places.keys() == ["A", "B"]
  expect places.values() == [[0], [0, 1]]
}

test "a bad line is refused" {
  expect Catalog().add_line([0xff]) fails :not_utf8
  expect catalog_of([each("Animas A B", "= A", "Animas =")]) fails :bad_layout
  expect catalog_of([each("Animas = A, B", "Animas = A = B")]) fails :bad_station
}

import ./day { Position }
import ./record { Kind }

// The records are written in this order and then the withdrawals. They may arrive in that order or
// in the opposite one.
fn station_with(
  records: [(Kind, Offset, Millimetres)],
  withdrawn: [Offset],
  is_reversed: Bool,
) -> Station {
  var updates = List<Update>(), station = Station {}
  for line, (kind, offset, millimetres) in records {
    position = Position { file: 0, line }
    updates.push(:reading(Reading { kind, offset, millimetres, position }))
  }

  for offset in withdrawn { updates.push(:withdrawal(offset)) }
  if is_reversed { updates.reverse() }
  for update in updates { station.receive(update) }
  station
}

fn expect_pair(records: [(Kind, Offset, Millimetres)], pair: Pair, withdrawn: [Offset] = []) {
  for is_reversed in [false, true] {
    expect station_with(records, withdrawn, is_reversed).pair() == pair
  }
}

fn expect_left_out(
  records: [(Kind, Offset, Millimetres)],
  reason: Reason,
  withdrawn: [Offset] = [],
) {
  for is_reversed in [false, true] {
    station = station_with(records, withdrawn, is_reversed)
    expect station.pair() is none and station.reason_left_out() == reason
  }
}

test "a station counts only once it has both values" {
  kind = each(Kind.current, Kind.correction)
  offset = each(0, -15, 15)
  expect_left_out([], :no_value_or_median)
  expect_left_out([(kind, offset, 1)], :no_median)
  expect_left_out([(:median, 0, 2)], :no_value)
  expect_pair([(:median, 0, 2), (kind, offset, 1)], Pair { offset, current: 1, median: 2 })
}

test "a value goes with its own day's median before the date's" {
  expect_pair(
    [(:median, -3, 370), (:median, -3, 380), (:current, -3, 190), (:median, 0, 400)],
    Pair { offset: -3, current: 190, median: 380 },
  )
}

test "no third day's median stands in" {
  expect_left_out([(:current, each(-3, 0), 10), (:median, -2, 20)], :no_median)
  expect_left_out([(:median, -1, 30)], :no_value_or_median)
}

test "the nearer day wins, though a farther one has a correction and its own median" {
  expect_pair(
    [(:median, 0, 100), (:current, 1, 80), (:correction, -2, 50), (:median, -2, 90)],
    Pair { offset: 1, current: 80, median: 100 },
  )
}

test "of two days that are equally near, the earlier wins" {
  expect_pair([(:median, 0, 200), (:current, -2, 100), (:correction, 2, 300)], Pair {
    offset: -2,
    current: 100,
    median: 200,
  })
}

test "a nearer value that has no median doesn't hide a farther pair" {
  expect_pair([(:current, 0, 70), (:current, -2, 60), (:median, -2, 80)], Pair {
    offset: -2,
    current: 60,
    median: 80,
  })
}

test "a withdrawal is the reason, whatever else the station has or lacks" {
  offset = each(0, -15, 15)
  expect_left_out([], :withdrawn, withdrawn: [offset])
  expect_left_out([(each(Kind.all), 0, 1)], :withdrawn, withdrawn: [offset])
  expect_left_out([(:median, 0, 2), (:correction, offset, 1)], :withdrawn, withdrawn: [
    offset,
    offset,
  ])
}

test "a withdrawn station doesn't fall back on a day that's as near or farther" {
  expect_left_out([(:median, 0, 2), (:current, each(-3, -2, 2, 3), 1)], :withdrawn, [each(-2, 2)])
}

test "a station keeps a day that's nearer than its withdrawal, as a narrower window would" {
  offset = each(-1, 0, 1)
  pair = Pair { offset, current: 1, median: 2 }
  expect_pair([(:median, 0, 2), (:current, offset, 1)], pair, withdrawn: [each(-2, 2)])
}

test "a farther withdrawal doesn't lift a nearer one" {
  expect_left_out([(:median, 0, 2), (:current, 2, 1)], :withdrawn, withdrawn: [-1, each(-5, 5)])
}

// What holds for a station after any number of updates, in any order.
part of station

// Whether each day holds the last of its own readings, and the station its nearest withdrawal.
pub spec fn holds_last(station: Station, updates: [Update]) -> Bool {
  holds_nearest_withdrawal(station, updates) and every offset: Offset {
    day.holds_last(station.on(offset), readings_on(offset, updates))
  }
}

spec fn holds_nearest_withdrawal(station: Station, updates: [Update]) -> Bool {
  match station.nearest_withdrawal {
    none => every each in updates { each is not :withdrawal(_) }
    some(distance) => (updates.has(:withdrawal(distance)) or updates.has(:withdrawal(-distance)))
      and every each in updates { each is not :withdrawal(_) or distance_of(each) >= distance }
  }
}

spec fn distance_of(update: Update) -> Int {
  match update {
    :reading(reading) => reading.offset.abs()
    :withdrawal(offset) => offset.abs()
  }
}

spec fn readings_in(updates: [Update]) -> [Reading] {
  claim every reading: Reading { result.has(reading) == updates.has(:reading(reading)) }

  updates.filter_map(each => if each is :reading(reading) { reading } else { none })
}

spec fn readings_on(offset: Offset, updates: [Update]) -> [Reading] {
  claim every reading: Reading {
    result.has(reading) == (reading.offset == offset and updates.has(:reading(reading)))
  }

  readings_in(updates).filter(each => each.offset == offset)
}

pub proof fn receive_keeps_last(
  earlier: Station,
  later: Station,
  updates: [Update],
  update: Update,
) {
  require holds_last(earlier, updates), has_received(earlier, later, update)

  claim holds_last(later, updates + [update])

  if update is :reading(reading) {
    day.after_keeps_last(earlier.on(reading.offset), readings_on(reading.offset, updates), reading)
  }
}

// Two basins that get a station's updates in different orders count it by the same pair, or leave
// it out for the same reason. Nor does it matter how many times a withdrawal was written.
pub proof fn any_arrival_order_gives_one_pair(
  a: Station,
  a_updates: [Update],
  b: Station,
  b_updates: [Update],
) {
  require holds_last(a, a_updates), holds_last(b, b_updates)
  require every each: Update { a_updates.has(each) == b_updates.has(each) }
  require day.are_written_apart(readings_in(a_updates))

  claim a.pair() == b.pair() and a.reason_left_out() == b.reason_left_out()

  prove every offset: Offset { a.on(offset) == b.on(offset) } by {
    day.any_arrival_order_is_ignored(
      a.on(offset),
      readings_on(offset, a_updates),
      b.on(offset),
      readings_on(offset, b_updates),
    )
  }
}

// A station that counts by its readings within some reach of the date keeps its day, its value and
// its median, whatever readings or withdrawals it gets from farther away.
pub proof fn widening_keeps_the_pair(
  narrow: Station,
  wide: Station,
  updates: [Update],
  reach: Size,
) {
  require holds_last(narrow, updates.filter(each => distance_of(each) <= reach))
  require holds_last(wide, updates), day.are_written_apart(readings_in(updates))

  claim if narrow.pair() is some(pair) { wide.pair() == pair }

  spec near = updates.filter(each => distance_of(each) <= reach)
  prove every offset: Offset {
    narrow.on(offset) == if offset.abs() <= reach { wide.on(offset) } else { Day {} }
  } by {
    prove day.holds_last(narrow.on(offset), readings_on(offset, near))
    if offset.abs() <= reach {
      prove every each: Reading {
        readings_on(offset, near).has(each) == readings_on(offset, updates).has(each)
      }

      day.any_arrival_order_is_ignored(
        narrow.on(offset),
        readings_on(offset, near),
        wide.on(offset),
        readings_on(offset, updates),
      )
    } else {
      prove readings_on(offset, near).is_empty()
    }
  }
}

// In whatever order the updates came, a station never counts by a day that's withdrawn, and doesn't
// fall back on one that's as near or farther. If it's left out, the withdrawal is the reason given.
pub proof fn withdrawn_value_never_counts(station: Station, updates: [Update], withdrawn: Offset) {
  require holds_last(station, updates), updates.has(:withdrawal(withdrawn))

  claim if station.pair() is some(pair) { pair.offset.abs() < withdrawn.abs() }
  claim station.reason_left_out() == :withdrawn
}

// A station that nobody withdrew counts whenever a day has a value and a median to go with it, and
// is never said to be withdrawn.
pub proof fn only_a_withdrawal_takes_a_station_out(station: Station, updates: [Update]) {
  require holds_last(station, updates)
  require every offset: Offset { not updates.has(:withdrawal(offset)) }

  claim station.reason_left_out() != :withdrawn
  claim every offset: Offset {
    day = station.on(offset)
    if day.current is not none and (day.median else station.on(0).median) is not none {
      station.pair() is some(pair) and gives_way(offset, pair.offset)
    }
  }
}

// In whatever order the updates came, a station that counts has just the doubts that they call for.
pub proof fn doubts_follow_the_updates(station: Station, updates: [Update]) {
  require holds_last(station, updates)

  claim if station.pair() is some(pair) {
    station.doubts(pair.offset).has(:farther_withdrawal)
      == any withdrawn: Offset { updates.has(:withdrawal(withdrawn)) }
  }

  claim if station.pair() is some(pair) {
    readings = readings_on(pair.offset, updates)
    station.doubts(pair.offset).has(:disputed)
      == (day.has_different_values(readings)
        and every each in readings { each.kind != :correction })
  }
}

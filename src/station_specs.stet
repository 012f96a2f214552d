// The terms in which the claims about a station are stated. They restate the rules apart from the
// code, so that one slip can't change both.
part of station

// Whether the day has a value, either it or the date has a median, and it's nearer to the date than
// any withdrawal.
spec fn can_count(station: Station, offset: Offset) -> Bool {
  station.on(offset).current is not none
    and (station.on(offset).median is not none or station.on(0).median is not none)
    and is_spared(station, offset)
}

spec fn is_spared(station: Station, offset: Offset) -> Bool {
  match station.nearest_withdrawal {
    some(distance) => -distance < offset < distance
    none => true
  }
}

pub spec fn is_paired(station: Station) -> Bool {
  any offset: Offset { can_count(station, offset) }
}

// Whether the pair is one day's, and every other day that could count gives way to that one.
spec fn counts_by(station: Station, pair: Pair) -> Bool {
  is_one_days(station, pair) and is_spared(station, pair.offset) and every other: Offset {
    if can_count(station, other) { gives_way(other, pair.offset) }
  }
}

// Whether the pair is its day's value with that day's median, or else with the date's.
spec fn is_one_days(station: Station, pair: Pair) -> Bool {
  day = station.on(pair.offset)
  day.current?.millimetres == pair.current
    and (day.median else station.on(0).median)?.millimetres == pair.median
}

// Whether `other` is the chosen day, or is farther from the date, or is as near and comes later.
spec fn gives_way(other: Offset, chosen: Offset) -> Bool {
  other == chosen or other.abs() > chosen.abs() or (chosen < 0 and other == -chosen)
}

pub spec fn reason_fits(station: Station, reason: Reason) -> Bool {
  has_value = any offset: Offset { station.on(offset).current is not none }
  is_withdrawn = station.nearest_withdrawal is not none
  match reason {
    :withdrawn => is_withdrawn
    :no_median => not is_withdrawn and has_value
    :no_value => not is_withdrawn and not has_value and station.on(0).median is not none
    :no_value_or_median => not is_withdrawn and not has_value and station.on(0).median is none
  }
}

// Whether a reading has changed its own day and nothing else, or a withdrawal has changed no day.
pub spec fn has_received(earlier: Station, later: Station, update: Update) -> Bool {
  match update {
    :reading(reading) => later.nearest_withdrawal == earlier.nearest_withdrawal
      and every offset: Offset {
        held = earlier.on(offset)
        later.on(offset) == if offset == reading.offset { held.after(reading) } else { held }
      }
    :withdrawal(withdrawn) => {
      distance = withdrawn.abs()
      later.nearest_withdrawal == min(distance, earlier.nearest_withdrawal else distance)
        and every offset: Offset { later.on(offset) == earlier.on(offset) }
    }
  }
}

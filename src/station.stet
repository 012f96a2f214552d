// What's known of one station across the window, and which one day it counts by.
import ./day { Day, Offset, Reading }
import ./record { Millimetres }

// Every day's readings are kept, since one that arrives later may make any day the one to count by.
pub data Station { days: Map<Offset, Day> = Map() }

// One day's value, and the median that goes with it.
pub data Pair { offset: Offset, current: Millimetres, median: Millimetres }

pub table Lack | message: Str {
  current      | "no current value"
  median       | "no median"
  both         | "no current value or median"
}

pub fn Station.on(self, offset: Offset) -> Day { @days.get(offset) else Day {} }

pub fn Station.receive(edit self, reading: Reading) {
  claim has_received(old self, self, reading)

  @days[reading.offset] = @on(reading.offset).after(reading)
}

// Returns what the station counts by, or none if it's left out.
pub fn Station.pair(self) -> Pair? {
  claim match result {
    some(pair) => counts_by(self, pair)
    none => not is_paired(self)
  }

  var nearest: Pair? = none
  for offset, day in @days {
    invariant if nearest is some(held) { is_one_days(self, held) }
    invariant every seen: Offset {
      if can_count(self, seen) and not _rest.has(seen) {
        nearest is some(held) and gives_way(seen, held.offset)
      }
    }

    if nearest is some(held) and not is_preferred(offset, held.offset) { continue }
    current = day.current else continue
    median = day.median else @on(0).median else continue
    nearest = Pair { offset, current: current.millimetres, median: median.millimetres }
  }

  nearest
}

// The nearer day is preferred, and then the earlier.
fn is_preferred(offset: Offset, other: Offset) -> Bool {
  (offset.abs(), offset) < (other.abs(), other)
}

// Returns why a station that has no pair is left out.
pub fn Station.lack(self) -> Lack {
  claim is_missing(self, result)

  if @days.any((_, day) => day.current is not none) { return :median }
  if @on(0).median is none { :both } else { :current }
}

// Whether the day has a value, and either it or the date has a median.
spec fn can_count(station: Station, offset: Offset) -> Bool {
  station.on(offset).current is not none
    and (station.on(offset).median is not none or station.on(0).median is not none)
}

pub spec fn is_paired(station: Station) -> Bool {
  any offset: Offset { can_count(station, offset) }
}

// Whether the pair is one day's, and every other day that could count gives way to that one.
spec fn counts_by(station: Station, pair: Pair) -> Bool {
  is_one_days(station, pair) and every other: Offset {
    if can_count(station, other) { gives_way(other, pair.offset) }
  }
}

// Whether the pair is its day's value with that day's median, or else with the date's.
spec fn is_one_days(station: Station, pair: Pair) -> Bool {
  day = station.on(pair.offset)
  day.current?.millimetres == pair.current
    and (day.median else station.on(0).median)?.millimetres == pair.median
}

// Whether `other` is the chosen day, or is farther from the date, or is as near and comes later.
spec fn gives_way(other: Offset, chosen: Offset) -> Bool {
  other == chosen or other.abs() > chosen.abs() or (chosen < 0 and other == -chosen)
}

pub spec fn is_missing(station: Station, lack: Lack) -> Bool {
  has_value = any offset: Offset { station.on(offset).current is not none }
  match lack {
    :median => has_value
    :current => not has_value and station.on(0).median is not none
    :both => not has_value and station.on(0).median is none
  }
}

// Whether the reading has changed its own day, and no other.
pub spec fn has_received(earlier: Station, later: Station, reading: Reading) -> Bool {
  every offset: Offset {
    held = earlier.on(offset)
    later.on(offset) == if offset == reading.offset { held.after(reading) } else { held }
  }
}

// Whether each day holds the last of its own readings.
pub spec fn holds_last(station: Station, readings: [Reading]) -> Bool {
  every offset: Offset {
    day.holds_last(station.on(offset), readings_on(offset, readings))
  }
}

spec fn readings_on(offset: Offset, readings: [Reading]) -> [Reading] {
  readings.filter(each => each.offset == offset)
}

pub proof fn receive_keeps_last(
  earlier: Station,
  later: Station,
  readings: [Reading],
  reading: Reading,
) {
  require holds_last(earlier, readings), has_received(earlier, later, reading)

  claim holds_last(later, readings + [reading])

  day.after_keeps_last(earlier.on(reading.offset), readings_on(reading.offset, readings), reading)
}

// Two basins that get a station's readings in different orders count it by the same pair, or leave
// it out for the same reason.
pub proof fn any_arrival_order_gives_one_pair(
  a: Station,
  a_readings: [Reading],
  b: Station,
  b_readings: [Reading],
) {
  require holds_last(a, a_readings), holds_last(b, b_readings)
  require is_permutation(a_readings, b_readings), are_written_apart(a_readings)

  claim a.pair() == b.pair() and a.lack() == b.lack()

  prove every offset: Offset { a.on(offset) == b.on(offset) } by {
    day.any_arrival_order_is_ignored(
      a.on(offset),
      readings_on(offset, a_readings),
      b.on(offset),
      readings_on(offset, b_readings),
    )
  }
}

// A station that counts by its readings within some reach of the date keeps its day, its value and
// its median, whatever readings it gets from farther away.
pub proof fn widening_keeps_the_pair(
  narrow: Station,
  wide: Station,
  readings: [Reading],
  reach: Size,
) {
  require holds_last(narrow, readings.filter(each => each.offset.abs() <= reach))
  require holds_last(wide, readings), are_written_apart(readings)

  claim if narrow.pair() is some(pair) { wide.pair() == pair }

  spec near = readings.filter(each => each.offset.abs() <= reach)
  prove every offset: Offset {
    narrow.on(offset) == if offset.abs() <= reach { wide.on(offset) } else { Day {} }
  } by {
    prove day.holds_last(narrow.on(offset), readings_on(offset, near))
    if offset.abs() <= reach {
      prove readings_on(offset, near) == readings_on(offset, readings)
      spec own = readings_on(offset, readings)
      day.any_arrival_order_is_ignored(narrow.on(offset), own, wide.on(offset), own)
    } else {
      prove readings_on(offset, near).is_empty()
    }
  }
}

spec fn are_written_apart(readings: [Reading]) -> Bool {
  every x in readings {
    every y in readings { x.position != y.position or x == y }
  }
}

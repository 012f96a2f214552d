// What's known of one station across the window, and which one day it counts by.
import ./day { Day, Offset, Reading }
import ./record { Millimetres }

// Every day's readings are kept, since one that arrives later may make any day the one to count by.
pub data Station { days: Map<Offset, Day> = Map() }

// One day's value, and the median that goes with it.
pub data Pair { offset: Offset, current: Millimetres, median: Millimetres }

pub table Lack | message: Str {
  current      | "no current value"
  median       | "no median"
  both         | "no current value or median"
}

pub fn Station.on(self, offset: Offset) -> Day { @days.get(offset) else Day {} }

pub fn Station.receive(edit self, reading: Reading) {
  // A reading changes its own day, and no other.
  claim every offset: Offset {
    held = (old self).on(offset)
    @on(offset) == if offset == reading.offset { held.after(reading) } else { held }
  }

  @days[reading.offset] = @on(reading.offset).after(reading)
}

// Returns what the station counts by, or none if it's left out.
pub fn Station.pair(self) -> Pair? {
  claim match result {
    some(pair) => counts_by(self, pair)
    none => not is_paired(self)
  }

  var nearest: Pair? = none
  for offset, day in @days {
    if nearest is some(held) and not is_preferred(offset, held.offset) { continue }
    current = day.current else continue
    median = day.median else @on(0).median else continue
    nearest = Pair { offset, current: current.millimetres, median: median.millimetres }
  }

  nearest
}

// The nearer day is preferred, and then the earlier.
fn is_preferred(offset: Offset, other: Offset) -> Bool {
  (offset.abs(), offset) < (other.abs(), other)
}

// Returns why a station that has no pair is left out.
pub fn Station.lack(self) -> Lack {
  claim is_missing(self, result)

  if @days.any((_, day) => day.current is not none) { return :median }
  if @on(0).median is none { :both } else { :current }
}

// Whether the day has a value, and either it or the date has a median.
spec fn can_count(station: Station, offset: Offset) -> Bool {
  station.on(offset).current is not none
    and (station.on(offset).median is not none or station.on(0).median is not none)
}

pub spec fn is_paired(station: Station) -> Bool {
  any offset: Offset { can_count(station, offset) }
}

// Whether the pair is one day's value with that day's median, or else the date's, and every other
// day that could count is farther from the date, or is as near and comes later.
pub spec fn counts_by(station: Station, pair: Pair) -> Bool {
  day = station.on(pair.offset)
  day.current?.millimetres == pair.current
    and (day.median else station.on(0).median)?.millimetres == pair.median
    and every other: Offset {
      if other != pair.offset and can_count(station, other) {
        other.abs() > pair.offset.abs() or (pair.offset < 0 and other == -pair.offset)
      }
    }
}

pub spec fn is_missing(station: Station, lack: Lack) -> Bool {
  has_value = any offset: Offset { station.on(offset).current is not none }
  match lack {
    :median => has_value
    :current => not has_value and station.on(0).median is not none
    :both => not has_value and station.on(0).median is none
  }
}

// Whether each day holds the last of its own readings.
pub spec fn holds_last(station: Station, readings: [Reading]) -> Bool {
  every offset: Offset {
    day.holds_last(station.on(offset), readings_on(offset, readings))
  }
}

spec fn readings_on(offset: Offset, readings: [Reading]) -> [Reading] {
  readings.filter(each => each.offset == offset)
}

// What's known of one station across the window, and which one day it counts by.
part station_specs, station_proofs

import ./day { Day, Distance, Offset, Reading }
import ./record { Millimetres }

// What one record says about a station.
pub type Update = reading(Reading) | withdrawal(Offset)

// Every day's readings are kept, since one that arrives later may make any day the one to count by.
pub data Station { days: Map<Offset, Day> = Map(), nearest_withdrawal: Distance? = none }

// One day's value, and the median that goes with it.
pub data Pair { offset: Offset, current: Millimetres, median: Millimetres }

// Why a station is left out.
pub table Reason     | message: Str {
  no_value           | "no current value"
  no_median          | "no median"
  no_value_or_median | "no current value or median"
  withdrawn          | "withdrawn"
}

// A reason to check the value that a station counts by. It doesn't stop the station from counting.
pub type Doubt = farther_withdrawal | disputed

pub fn Station.on(self, offset: Offset) -> Day { @days.get(offset) else Day {} }

pub fn Station.receive(edit self, update: Update) {
  claim has_received(old self, self, update)

  match update {
    :reading(reading) => @days[reading.offset] = @on(reading.offset).after(reading)
    :withdrawal(offset) => if not @is_ruled_out(offset) { @nearest_withdrawal = offset.abs() }
  }
}

// A withdrawal rules out its own day, and every day that's as far from the date or farther. It has
// to spare the nearer days, or widening the window to take it in would drop a counted station.
fn Station.is_ruled_out(self, offset: Offset) -> Bool {
  @nearest_withdrawal is some(distance) and offset.abs() >= distance
}

// Returns what the station counts by, or none if it's left out.
pub fn Station.pair(self) -> Pair? {
  claim match result {
    some(pair) => counts_by(self, pair)
    none => not is_paired(self)
  }

  var nearest: Pair? = none
  for offset, day in @days {
    invariant if nearest is some(held) { is_one_days(self, held) and is_spared(self, held.offset) }
    invariant every seen: Offset {
      if can_count(self, seen) and not _rest.has(seen) {
        nearest is some(held) and gives_way(seen, held.offset)
      }
    }

    if nearest is some(held) and not is_preferred(offset, held.offset) { continue }
    if @is_ruled_out(offset) { continue }
    current = day.current else continue
    median = day.median else @on(0).median else continue
    nearest = Pair { offset, current: current.millimetres, median: median.millimetres }
  }

  nearest
}

// The nearer day is preferred, and then the earlier.
fn is_preferred(offset: Offset, other: Offset) -> Bool {
  (offset.abs(), offset) < (other.abs(), other)
}

// Returns why a station that has no pair is left out.
pub fn Station.reason_left_out(self) -> Reason {
  claim reason_fits(self, result)

  if @nearest_withdrawal is not none { return :withdrawn }
  if @days.any((_, day) => day.current is not none) { return :no_median }
  if @on(0).median is none { :no_value_or_median } else { :no_value }
}

// Returns the doubts about a station that counts by this day.
pub fn Station.doubts(self, offset: Offset) -> List<Doubt> {
  var doubts = List<Doubt>()
  if @nearest_withdrawal is not none { doubts.push(:farther_withdrawal) }
  if @on(offset).is_disputed { doubts.push(:disputed) }
  doubts
}

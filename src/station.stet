// What's known of one station across the window, and which one day it counts by.
import ./day { Day, Distance, Offset, Reading }
import ./record { Millimetres }

// What one record says about a station.
pub type Update = reading(Reading) | withdrawal(Offset)

// Every day's readings are kept, since one that arrives later may make any day the one to count by.
pub data Station { days: Map<Offset, Day> = Map(), nearest_withdrawal: Distance? = none }

// One day's value, and the median that goes with it.
pub data Pair { offset: Offset, current: Millimetres, median: Millimetres }

// Why a station is left out.
pub table Reason     | message: Str {
  no_value           | "no current value"
  no_median          | "no median"
  no_value_or_median | "no current value or median"
  withdrawn          | "withdrawn"
}

// A reason to check the value that a station counts by. It doesn't stop the station from counting.
pub type Doubt = farther_withdrawal | disputed

pub fn Station.on(self, offset: Offset) -> Day { @days.get(offset) else Day {} }

pub fn Station.receive(edit self, update: Update) {
  claim has_received(old self, self, update)

  match update {
    :reading(reading) => @days[reading.offset] = @on(reading.offset).after(reading)
    :withdrawal(offset) => if not @is_ruled_out(offset) { @nearest_withdrawal = offset.abs() }
  }
}

// A withdrawal rules out its own day, and every day that's as far from the date or farther. It has
// to spare the nearer days, or widening the window to take it in would drop a counted station.
fn Station.is_ruled_out(self, offset: Offset) -> Bool {
  @nearest_withdrawal is some(distance) and offset.abs() >= distance
}

// Returns what the station counts by, or none if it's left out.
pub fn Station.pair(self) -> Pair? {
  claim match result {
    some(pair) => counts_by(self, pair)
    none => not is_paired(self)
  }

  var nearest: Pair? = none
  for offset, day in @days {
    invariant if nearest is some(held) { is_one_days(self, held) and is_spared(self, held.offset) }
    invariant every seen: Offset {
      if can_count(self, seen) and not _rest.has(seen) {
        nearest is some(held) and gives_way(seen, held.offset)
      }
    }

    if nearest is some(held) and not is_preferred(offset, held.offset) { continue }
    if @is_ruled_out(offset) { continue }
    current = day.current else continue
    median = day.median else @on(0).median else continue
    nearest = Pair { offset, current: current.millimetres, median: median.millimetres }
  }

  nearest
}

// The nearer day is preferred, and then the earlier.
fn is_preferred(offset: Offset, other: Offset) -> Bool {
  (offset.abs(), offset) < (other.abs(), other)
}

// Returns why a station that has no pair is left out.
pub fn Station.reason_left_out(self) -> Reason {
  claim reason_fits(self, result)

  if @nearest_withdrawal is not none { return :withdrawn }
  if @days.any((_, day) => day.current is not none) { return :no_median }
  if @on(0).median is none { :no_value_or_median } else { :no_value }
}

// Returns the doubts about a station that counts by this day.
pub fn Station.doubts(self, offset: Offset) -> List<Doubt> {
  var doubts = List<Doubt>()
  if @nearest_withdrawal is not none { doubts.push(:farther_withdrawal) }
  if @on(offset).is_disputed { doubts.push(:disputed) }
  doubts
}

// Whether the day has a value, either it or the date has a median, and it's nearer to the date than
// any withdrawal.
spec fn can_count(station: Station, offset: Offset) -> Bool {
  station.on(offset).current is not none
    and (station.on(offset).median is not none or station.on(0).median is not none)
    and is_spared(station, offset)
}

spec fn is_spared(station: Station, offset: Offset) -> Bool {
  match station.nearest_withdrawal {
    some(distance) => -distance < offset < distance
    none => true
  }
}

pub spec fn is_paired(station: Station) -> Bool {
  any offset: Offset { can_count(station, offset) }
}

// Whether the pair is one day's, and every other day that could count gives way to that one.
spec fn counts_by(station: Station, pair: Pair) -> Bool {
  is_one_days(station, pair) and is_spared(station, pair.offset) and every other: Offset {
    if can_count(station, other) { gives_way(other, pair.offset) }
  }
}

// Whether the pair is its day's value with that day's median, or else with the date's.
spec fn is_one_days(station: Station, pair: Pair) -> Bool {
  day = station.on(pair.offset)
  day.current?.millimetres == pair.current
    and (day.median else station.on(0).median)?.millimetres == pair.median
}

// Whether `other` is the chosen day, or is farther from the date, or is as near and comes later.
spec fn gives_way(other: Offset, chosen: Offset) -> Bool {
  other == chosen or other.abs() > chosen.abs() or (chosen < 0 and other == -chosen)
}

pub spec fn reason_fits(station: Station, reason: Reason) -> Bool {
  has_value = any offset: Offset { station.on(offset).current is not none }
  is_withdrawn = station.nearest_withdrawal is not none
  match reason {
    :withdrawn => is_withdrawn
    :no_median => not is_withdrawn and has_value
    :no_value => not is_withdrawn and not has_value and station.on(0).median is not none
    :no_value_or_median => not is_withdrawn and not has_value and station.on(0).median is none
  }
}

// Whether a reading has changed its own day and nothing else, or a withdrawal has changed no day.
pub spec fn has_received(earlier: Station, later: Station, update: Update) -> Bool {
  match update {
    :reading(reading) => later.nearest_withdrawal == earlier.nearest_withdrawal
      and every offset: Offset {
        held = earlier.on(offset)
        later.on(offset) == if offset == reading.offset { held.after(reading) } else { held }
      }
    :withdrawal(withdrawn) => {
      distance = withdrawn.abs()
      later.nearest_withdrawal == min(distance, earlier.nearest_withdrawal else distance)
        and every offset: Offset { later.on(offset) == earlier.on(offset) }
    }
  }
}

// Whether each day holds the last of its own readings, and the station its nearest withdrawal.
pub spec fn holds_last(station: Station, updates: [Update]) -> Bool {
  holds_nearest_withdrawal(station, updates) and every offset: Offset {
    day.holds_last(station.on(offset), readings_on(offset, updates))
  }
}

spec fn holds_nearest_withdrawal(station: Station, updates: [Update]) -> Bool {
  match station.nearest_withdrawal {
    none => every each in updates { each is not :withdrawal(_) }
    some(distance) => (updates.has(:withdrawal(distance)) or updates.has(:withdrawal(-distance)))
      and every each in updates { each is not :withdrawal(_) or distance_of(each) >= distance }
  }
}

spec fn distance_of(update: Update) -> Int {
  match update {
    :reading(reading) => reading.offset.abs()
    :withdrawal(offset) => offset.abs()
  }
}

spec fn readings_in(updates: [Update]) -> [Reading] {
  claim every reading: Reading { result.has(reading) == updates.has(:reading(reading)) }

  updates.filter_map(each => if each is :reading(reading) { reading } else { none })
}

spec fn readings_on(offset: Offset, updates: [Update]) -> [Reading] {
  claim every reading: Reading {
    result.has(reading) == (reading.offset == offset and updates.has(:reading(reading)))
  }

  readings_in(updates).filter(each => each.offset == offset)
}

pub proof fn receive_keeps_last(
  earlier: Station,
  later: Station,
  updates: [Update],
  update: Update,
) {
  require holds_last(earlier, updates), has_received(earlier, later, update)

  claim holds_last(later, updates + [update])

  if update is :reading(reading) {
    day.after_keeps_last(earlier.on(reading.offset), readings_on(reading.offset, updates), reading)
  }
}

// Two basins that get a station's updates in different orders count it by the same pair, or leave
// it out for the same reason. Nor does it matter how many times a withdrawal was written.
pub proof fn any_arrival_order_gives_one_pair(
  a: Station,
  a_updates: [Update],
  b: Station,
  b_updates: [Update],
) {
  require holds_last(a, a_updates), holds_last(b, b_updates)
  require every each: Update { a_updates.has(each) == b_updates.has(each) }
  require day.are_written_apart(readings_in(a_updates))

  claim a.pair() == b.pair() and a.reason_left_out() == b.reason_left_out()

  prove every offset: Offset { a.on(offset) == b.on(offset) } by {
    day.any_arrival_order_is_ignored(
      a.on(offset),
      readings_on(offset, a_updates),
      b.on(offset),
      readings_on(offset, b_updates),
    )
  }
}

// A station that counts by its readings within some reach of the date keeps its day, its value and
// its median, whatever readings or withdrawals it gets from farther away.
pub proof fn widening_keeps_the_pair(
  narrow: Station,
  wide: Station,
  updates: [Update],
  reach: Size,
) {
  require holds_last(narrow, updates.filter(each => distance_of(each) <= reach))
  require holds_last(wide, updates), day.are_written_apart(readings_in(updates))

  claim if narrow.pair() is some(pair) { wide.pair() == pair }

  spec near = updates.filter(each => distance_of(each) <= reach)
  prove every offset: Offset {
    narrow.on(offset) == if offset.abs() <= reach { wide.on(offset) } else { Day {} }
  } by {
    prove day.holds_last(narrow.on(offset), readings_on(offset, near))
    if offset.abs() <= reach {
      prove every each: Reading {
        readings_on(offset, near).has(each) == readings_on(offset, updates).has(each)
      }

      day.any_arrival_order_is_ignored(
        narrow.on(offset),
        readings_on(offset, near),
        wide.on(offset),
        readings_on(offset, updates),
      )
    } else {
      prove readings_on(offset, near).is_empty()
    }
  }
}

// In whatever order the updates came, a station never counts by a day that's withdrawn, and doesn't
// fall back on one that's as near or farther. If it's left out, the withdrawal is the reason given.
pub proof fn withdrawn_value_never_counts(station: Station, updates: [Update], withdrawn: Offset) {
  require holds_last(station, updates), updates.has(:withdrawal(withdrawn))

  claim if station.pair() is some(pair) { pair.offset.abs() < withdrawn.abs() }
  claim station.reason_left_out() == :withdrawn
}

// A station that nobody withdrew counts whenever a day has a value and a median to go with it, and
// is never said to be withdrawn.
pub proof fn only_a_withdrawal_takes_a_station_out(station: Station, updates: [Update]) {
  require holds_last(station, updates)
  require every offset: Offset { not updates.has(:withdrawal(offset)) }

  claim station.reason_left_out() != :withdrawn
  claim every offset: Offset {
    day = station.on(offset)
    if day.current is not none and (day.median else station.on(0).median) is not none {
      station.pair() is some(pair) and gives_way(offset, pair.offset)
    }
  }
}

// In whatever order the updates came, a station that counts has just the doubts that they call for.
pub proof fn doubts_follow_the_updates(station: Station, updates: [Update]) {
  require holds_last(station, updates)

  claim if station.pair() is some(pair) {
    station.doubts(pair.offset).has(:farther_withdrawal)
      == any withdrawn: Offset { updates.has(:withdrawal(withdrawn)) }
  }

  claim if station.pair() is some(pair) {
    readings = readings_on(pair.offset, updates)
    station.doubts(pair.offset).has(:disputed)
      == (day.has_different_values(readings)
        and every each in readings { each.kind != :correction })
  }
}

// What's known of one station for one day, and which of its records stand.
import ./record { Kind, Millimetres }

// Where a record was written: its file's place on the command line, and then its line.
pub data Position { file: Int, line: Int }

// How many days the widest window reaches on each side. Two texts can't refer to a constant, and
// have to spell it out: the message of window.Reach, and the help for --within.
pub const max_reach = 15

// How many days after the date a day is. The date itself is 0.
pub type Offset = Int where -max_reach <= it <= max_reach

// How many days from the date a day is, on either side.
pub type Distance = Int where 0 <= it <= max_reach

pub data Reading { kind: Kind, offset: Offset, millimetres: Millimetres, position: Position }

// A day is disputed if two of its ordinary values differ, and it has no correction to settle it.
pub data Day { current: Reading? = none, median: Reading? = none, is_disputed: Bool = false }

// Tasks deliver readings in any order, so this mustn't depend on which of the two arrived first.
fn Reading.outranks(self, other: Reading) -> Bool {
  is_correction = @kind is :correction
  if is_correction != (other.kind is :correction) { return is_correction }
  (@position.file, @position.line) > (other.position.file, other.position.line)
}

fn Reading.disputes(self, held: Reading) -> Bool {
  held.kind is not :correction and @millimetres != held.millimetres
}

fn standing(held: Reading?, arrived: Reading) -> Reading {
  if held is some(kept) and not arrived.outranks(kept) { kept } else { arrived }
}

// Returns the day as it is once the reading has arrived.
pub fn Day.after(self, reading: Reading) -> Day {
  // A value is kept or replaced, and never added to. The day's other value is left alone.
  claim if reading.kind is :median {
    result.current == @current
      and (result.median == reading or (@median is not none and result.median == @median))
  } else {
    result.median == @median
      and (result.current == reading or (@current is not none and result.current == @current))
  }

  // A correction replaces any ordinary value, and no ordinary value undoes one.
  claim if @current is some(held) and held.kind is :current and reading.kind is :correction {
    result.current == reading
  }

  claim if @current is some(held) and held.kind is :correction and reading.kind is :current {
    result.current == held
  }

  // Of two readings of one kind, the one that was written later stands.
  claim if @current is some(held) and held.kind == reading.kind and reading.kind is not :median {
    result.current == if is_written_after(reading, held) { reading } else { held }
  }

  claim if @median is some(held) and held.kind == reading.kind and reading.kind is :median {
    result.median == if is_written_after(reading, held) { reading } else { held }
  }

  match reading.kind {
    :current => Day {
      ..self,
      current: standing(@current, reading),
      is_disputed: @is_disputed or (@current is some(held) and reading.disputes(held)),
    }
    :correction => Day { ..self, current: standing(@current, reading), is_disputed: false }
    :median => Day { ..self, median: standing(@median, reading) }
  }
}

spec fn is_written_after(a: Reading, b: Reading) -> Bool {
  a.position.file > b.position.file
    or (a.position.file == b.position.file and a.position.line > b.position.line)
}

// Whether the day holds the last correction among the readings, or else the last ordinary
// value, and the last median. "Last" goes by where they were written, and not by the list's order.
// It also has to know whether those readings leave it disputed.
pub spec fn holds_last(day: Day, readings: [Reading]) -> Bool {
  has_correction = any each in readings { each.kind is :correction }
  is_last(day.current, if has_correction { :correction } else { :current }, readings)
    and is_last(day.median, :median, readings)
    and day.is_disputed == (not has_correction and has_different_values(readings))
}

pub spec fn has_different_values(readings: [Reading]) -> Bool {
  any a in readings {
    any b in readings {
      a.kind is :current and b.kind is :current and a.millimetres != b.millimetres
    }
  }
}

spec fn is_last(held: Reading?, kind: Kind, readings: [Reading]) -> Bool {
  match held {
    none => every each in readings { each.kind != kind }
    some(kept) => kept.kind == kind
      and readings.has(kept)
      and every each in readings { each.kind != kind or not is_written_after(each, kept) }
  }
}

// Whether no two different readings have the same position, as no two lines do.
pub spec fn are_written_apart(readings: [Reading]) -> Bool {
  every x in readings {
    every y in readings { x.position != y.position or x == y }
  }
}

pub proof fn after_keeps_last(day: Day, earlier: [Reading], reading: Reading) {
  require holds_last(day, earlier)

  claim holds_last(day.after(reading), earlier + [reading])
}

// Any number of readings leave a day the same, in whatever order they arrive.
pub proof fn any_arrival_order_is_ignored(
  a: Day,
  a_readings: [Reading],
  b: Day,
  b_readings: [Reading],
) {
  require holds_last(a, a_readings), holds_last(b, b_readings)
  require every each: Reading { a_readings.has(each) == b_readings.has(each) }
  require are_written_apart(a_readings)

  claim a == b
}

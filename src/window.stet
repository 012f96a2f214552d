// The days around the date whose records are used.
import time { Date }
import ./day { Offset, max_reach }
import ./record { When }

pub type Reach = Int where 0 <= it <= max_reach, "must be a whole number from 0 to 15"

// It runs from `reach` days before the date to `reach` days after it, with both ends included.
pub data Window { date: Date, reach: Reach }

// Returns which day of the window a record is for, or none if it's for none of them.
pub fn Window.offset_of(self, when: When) -> Offset? {
  claim every offset: Offset {
    (result == offset) == (offset.abs() <= @reach and is_for(when, @date, offset))
  }

  match when {
    :on(measured) => @offset_of_date(measured)
    :yearly(month, day) => {
      // A window may cross New Year's Day, but is too short to have the same day in two years.
      year = @date.year + match (@date.month, month) {
        (12, 1) => 1
        (1, 12) => -1
        else => 0
      }

      @offset_of_date(try Date.of(year, month, day))
    }
  }
}

fn Window.offset_of_date(self, day: Date) -> Offset? {
  offset = day.day_number() - @date.day_number()
  if -@reach <= offset <= @reach { offset } else { none }
}

// Whether the record is for the day that's this many days after the date.
spec fn is_for(when: When, date: Date, offset: Offset) -> Bool {
  date.plus_days(offset) is some(day) and when.covers(day)
}

// A narrower window has just the wider one's records that are within its reach, on the same days.
pub proof fn widening_only_adds_farther_days(narrow: Window, wide: Window, when: When) {
  require narrow.date == wide.date, narrow.reach <= wide.reach

  claim every offset: Offset {
    (narrow.offset_of(when) == offset)
      == (wide.offset_of(when) == offset and offset.abs() <= narrow.reach)
  }
}

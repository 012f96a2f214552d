// One line of a network's file, which is one of these:
//
//     05K14S  current     2027-04-01  412 mm
//     05K14S  correction  2027-04-01  398 mm
//     05K14S  median      04-01       380 mm
import time { Date }

const id_bytes = ascii_set_where(byte => byte.is_letter() or byte.is_digit() or ":-_.".has(byte))
const leap_year = 2000  // It has every day that a median can be for.

pub type StationId = Text where is_station_id(it)
pub type Millimetres = Int where 0 <= it
pub type Kind = current | correction | median

// A measurement is for one date, and a median is for the same day of every year.
pub type When = on(Date) | yearly(month: time.Month, day: time.Day)

pub data Record { station: StationId, kind: Kind, when: When, millimetres: Millimetres }

pub table Rejection | message: Str {
  not_utf8          | "the line isn't UTF-8"
  bad_layout        | "expected STATION KIND DATE AMOUNT mm"
  bad_station       | "a station id has only letters, digits and : - _ ."
  bad_kind          | "the kind must be current, correction or median"
  bad_date          | "the date must be a real one, written YYYY-MM-DD"
  bad_day           | "a median's day must be a real one, written MM-DD"
  bad_amount        | "the amount must be a whole number of millimetres, from 0 to 2^63 - 1"
}

pub fn is_station_id(word: Str) -> Bool {
  word.size > 0 and word.bytes.all(byte => id_bytes.has(byte))
}

pub fn is_blank_or_comment(line: [u8]) -> Bool { line.trim_start().first() is none | some('#') }

pub fn When.covers(self, date: Date) -> Bool {
  match self {
    :on(measured) => measured == date
    :yearly(month, day) => month == date.month and day == date.day
  }
}

pub fn parse(line: [u8]) -> Record {
  text = line.utf8() else fail Rejection.not_utf8
  from_fields(text.words().list())
}

fn from_fields(fields: [Str]) -> Record {
  // A record accounts for the whole line, and has the station and the amount that were written.
  claim if succeeds {
    fields.size == 5
      and result.station == fields[0]
      and result.kind.name == fields[1]
      and result.millimetres == fields[3].parse_digits(10)
      and fields[4] == "mm"
  }

  // The unit comes last, so that a line that's cut off inside its amount is rejected.
  [station, kind_word, when_word, amount, "mm"] = fields else fail Rejection.bad_layout
  if not is_station_id(station) { fail Rejection.bad_station }
  kind = Kind.from_name(kind_word) else fail Rejection.bad_kind
  when = parse_when(kind, when_word)
  millimetres = amount.parse_digits(10) else fail Rejection.bad_amount
  Record { station, kind, when, millimetres }
}

fn parse_when(kind: Kind, word: Str) -> When {
  match kind {
    :current | :correction => :on(Date.parse(word) else fail Rejection.bad_date)
    :median => {
      date = Date.parse("{leap_year}-{word}") else fail Rejection.bad_day
      :yearly(date.month, date.day)
    }
  }
}

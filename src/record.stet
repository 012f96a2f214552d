// One line of a network's file, which is one of these:
//
//     05K14S  current     2027-04-01  412 mm
//     05K14S  correction  2027-04-01  398 mm
//     05K14S  median      04-01       380 mm
//     05K14S  withdrawn   2027-04-01
import time { Date }

const id_bytes = ascii_set_where(byte => byte.is_letter() or byte.is_digit() or ":-_.".has(byte))
const leap_year = 2000  // It has every day that a median can be for.

pub type StationId = Text where is_station_id(it)
pub type Millimetres = Int where 0 <= it
pub type Kind = current | correction | median

// A measurement or a withdrawal is for one date, and a median is for the same day of every year.
pub type When = on(Date) | yearly(month: time.Month, day: time.Day)

pub type Content = amount(kind: Kind, millimetres: Millimetres) | withdrawal
pub data Record { station: StationId, when: When, content: Content }

pub table Rejection | message: Str {
  not_utf8          | "the line isn't UTF-8"
  bad_layout        | "expected STATION KIND DATE AMOUNT mm, or STATION withdrawn DATE"
  bad_station       | "a station id isn't a lone -, and has only letters, digits and : - _ ."
  bad_kind          | "the kind must be current, correction or median"
  bad_date          | "the date must be a real one, written YYYY-MM-DD"
  bad_day           | "a median's day must be a real one, written MM-DD"
  bad_amount        | "the amount must be a whole number of millimetres, from 0 to 2^63 - 1"
}

pub fn is_station_id(word: Str) -> Bool {
  claim result == is_id(word)

  // In the table, a lone dash stands for no stations.
  word.size > 0 and word != "-" and word.bytes.all(byte => id_bytes.has(byte))
}

pub fn is_blank_or_comment(line: [u8]) -> Bool {
  claim result == is_ignored(line)

  line.trim_start().first() is none | some('#')
}

pub fn parse(line: [u8]) -> Record {
  // A record accounts for the whole line, and each of its parts is the one that was written.
  claim if succeeds { spells(line, result) }

  // Any line that spells a record is accepted as that record.
  claim every record: Record {
    if spells(line, record) { succeeds and result == record }
  }

  text = line.utf8() else fail Rejection.not_utf8
  from_fields(text.words().list())
}

fn from_fields(fields: [Str]) -> Record {
  [station, kind_word, when_word, ..] = fields else fail Rejection.bad_layout
  is_withdrawal = kind_word == "withdrawn"

  // The unit comes last, so that a line that's cut off inside its amount is rejected.
  has_layout = if is_withdrawal { fields.size == 3 } else { fields is [_, _, _, _, "mm"] }
  if not has_layout { fail Rejection.bad_layout }
  if not is_station_id(station) { fail Rejection.bad_station }
  if is_withdrawal {
    return Record { station, when: parse_date(when_word), content: :withdrawal }
  }

  kind = Kind.from_name(kind_word) else fail Rejection.bad_kind
  when = if kind is :median { parse_day_of_year(when_word) } else { parse_date(when_word) }
  millimetres = fields[3].parse_digits(10) else fail Rejection.bad_amount
  Record { station, when, content: :amount(kind, millimetres) }
}

fn parse_date(word: Str) -> When {
  claim if succeeds { spells_date(word, result) }
  claim every when: When {
    if spells_date(word, when) { succeeds and result == when }
  }

  :on(Date.parse(word) else fail Rejection.bad_date)
}

fn parse_day_of_year(word: Str) -> When {
  claim if succeeds { spells_day_of_year(word, result) }
  claim every when: When {
    if spells_day_of_year(word, when) { succeeds and result == when }
  }

  date = Date.parse("{leap_year}-{word}") else fail Rejection.bad_day
  :yearly(date.month, date.day)
}

// Whether the line is a way to write the record.
pub spec fn spells(line: [u8], record: Record) -> Bool {
  fields = line.word_list()
  is_utf8(line) and fields.size > 0 and fields[0] == record.station and match record.content {
    :amount(kind, millimetres) => fields.size == 5
      and fields[1] == kind.name
      and match kind {
        :current | :correction => spells_date(fields[2], record.when)
        :median => spells_day_of_year(fields[2], record.when)
      }
      and fields[3].parse_digits(10) == millimetres
      and fields[4] == "mm"
    :withdrawal =>
      fields.size == 3 and fields[1] == "withdrawn" and spells_date(fields[2], record.when)
  }
}

spec fn spells_date(word: [u8], when: When) -> Bool { when is :on(date) and word == "{date}" }

spec fn spells_day_of_year(word: [u8], when: When) -> Bool {
  when is :yearly(month, day)
    and day <= most_days_in(month)
    and word == "{month.zero_pad(2)}-{day.zero_pad(2)}"
}

spec fn most_days_in(month: Int) -> Int {
  match month {
    2 => 29
    4 | 6 | 9 | 11 => 30
    else => 31
  }
}

pub spec fn is_id(word: [u8]) -> Bool {
  word.size > 0 and word != "-" and every byte in word {
    byte is 'a'..='z' | 'A'..='Z' | '0'..='9' | ':' | '-' | '_' | '.'
  }
}

// Whether the line has no words, or its first word begins with #.
pub spec fn is_ignored(line: [u8]) -> Bool {
  words = line.word_list()
  words.size == 0 or words[0].first() == '#'
}

// Whether a record is for this day. The code that picks the records is Window.offset_of, which is
// proved to agree with this.
pub spec fn When.covers(self, date: Date) -> Bool {
  // A measurement is for its own date alone, and a median is for its day in any year.
  claim result == match self {
    :on(measured) => measured.day_number() == date.day_number()
    :yearly(month, day) => (month, day) == (date.month, date.day)
  }

  match self {
    :on(measured) => measured == date
    :yearly(month, day) => month == date.month and day == date.day
  }
}

// A line is for a day exactly when it has that day's date, or its MM-DD if it's a median. So last
// year's snow, or the next day's median, never passes for that day's.
pub proof fn used_lines_have_the_date(line: [u8], date: Date) {
  claim if parse(line) returns record {
    written = line.word_list()[2]
    is_median = record.content is :amount(:median, _)
    record.when.covers(date)
      == if is_median { "{date}".bytes[5..] == written } else { "{date}" == written }
  }
}

// A line that was cut short never passes for another record, such as one with a smaller amount.
pub proof fn cut_line_is_no_other_record(line: [u8], size: Size) {
  require size <= line.size

  claim if parse(line) returns whole {
    if parse(line[..size]) returns cut { cut == whole }
  }

  cut_keeps_earlier_words(line, size)
}

// Cutting a line can only shorten the last of the words that are left.
proof fn cut_keeps_earlier_words(line: [u8], size: Int) {
  require 0 <= size <= line.size
  decreases line.size

  spec left = line[..size].word_list()
  claim left.size <= line.word_list().size
  claim every at in 0..left.size - 1 { left[at] == line.word_list()[at] }
  claim if left.size > 0 {
    line.word_list()[left.size - 1].starts_with(left[left.size - 1])
  }

  start = line[..size].word_start(0)
  if start < size {
    end = line[..size].word_end(start + 1)
    if end < size { cut_keeps_earlier_words(line[end..], size - end) }
  }
}

const april_1 = Date { year: 2027, month: 4, day: 1 }

test "each kind of record is read" {
  expect parse("05K14S current 2027-04-01 412 mm")
    == Record { station: "05K14S", when: :on(april_1), content: :amount(:current, 412) }
  expect parse(" 713:CO:SNTL\tcorrection  2027-04-01  0 mm ")
    == Record { station: "713:CO:SNTL", when: :on(april_1), content: :amount(:correction, 0) }
  expect parse("A median 02-29 380 mm")
    == Record { station: "A", when: :yearly(2, 29), content: :amount(:median, 380) }
  expect parse("713:CO:SNTL  withdrawn  2027-04-01")
    == Record { station: "713:CO:SNTL", when: :on(april_1), content: :withdrawal }
}

test "a rejection says which part is wrong" {
  expect parse([0xff]) fails :not_utf8
  expect parse("A current 2027-04-01 {each("412", "16 in", "412 mm estimated")}") fails :bad_layout
  expect parse("{each("A,", "-")} current 2027-04-01 412 mm") fails :bad_station
  expect parse("A depth 2027-04-01 412 mm") fails :bad_kind
  expect parse("A current {each("04-01", "2027-02-29", "2027-4-1")} 412 mm") fails :bad_date
  expect parse("A median {each("2027-04-01", "02-30", "4-1")} 412 mm") fails :bad_day

  amount = each("-99", "+4", "41.2", "1e3", "M", "9223372036854775808")
  expect parse("A current 2027-04-01 {amount} mm") fails :bad_amount
}

test "a withdrawal has an id, a real date and nothing more" {
  expect parse("A withdrawn{each("", " 2027-04-01 0", " 2027-04-01 0 mm")}") fails :bad_layout
  expect parse("A withdrawn 2027-04-01 {each("mm", "# failed", "2027-04-02")}") fails :bad_layout
  expect parse("A {each("withdraw", "Withdrawn", "current")} 2027-04-01") fails :bad_layout
  expect parse("{each("A,", "-")} withdrawn 2027-04-01") fails :bad_station
  expect parse("A withdrawn {each("04-01", "2027-02-29", "2027-4-1")}") fails :bad_date
}

test "any withdrawal reads back, and is rejected if it was cut short" (date: Date) {
  line = "05K14S withdrawn {date}"
  expect parse(line) == Record { station: "05K14S", when: :on(date), content: :withdrawal }
  for size in 0..line.size { expect parse(line.bytes[..size]) fails _ }
}

fn line_for(kind: Kind, date: Date, millimetres: Millimetres) -> Text {
  when = if kind is :median { "{date.month.zero_pad(2)}-{date.day.zero_pad(2)}" } else { "{date}" }
  "05K14S {kind.name} {when} {millimetres} mm"
}

test "any record reads back" (kind: Kind, date: Date, millimetres: Millimetres) {
  read = parse(line_for(kind, date, millimetres))
  expect read.station == "05K14S" and read.content == :amount(kind, millimetres)
  claim read.when.covers(date)
}

test "a line that was cut short is rejected" (kind: Kind, date: Date, millimetres: Millimetres) {
  line = line_for(kind, date, millimetres)
  for size in 0..line.size { expect parse(line.bytes[..size]) fails :bad_layout }
}

test "a damaged line is rejected, or is read as it now stands" (position: u8, byte: u8) {
  var line = copy "05K14S current 2027-04-01 412 mm".bytes
  line[Int(position) % line.size] = byte
  read = parse(line) catch _ { return }
  expect line.trim().starts_with("{read.station}")
  expect read.content is :amount(_, millimetres) and line.contains("{millimetres}")
}

test "a measurement covers one date, and a median covers that day in every year" {
  last_year = Date { ..april_1, year: 2026 }
  claim not When.on(april_1).covers(last_year)
  claim When.yearly(4, 1).covers(last_year)
  claim not When.yearly(4, 2).covers(april_1) and not When.yearly(3, 1).covers(april_1)
}

test "February 29 has a median of its own" {
  leap_day = Date { year: 2028, month: 2, day: 29 }
  claim When.yearly(2, 29).covers(leap_day)
  claim not When.yearly(2, 28).covers(leap_day) and not When.yearly(3, 1).covers(leap_day)
  claim not When.yearly(2, 29).covers(Date { year: 2027, month: 3, day: 1 })
}

test "blank lines and comments aren't records" {
  expect is_blank_or_comment(each("", " \t", "# note", "  #"))
  expect not is_blank_or_comment("A # note")
}

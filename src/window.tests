fn date_of(text: Str) -> Date { Date.parse(text) else panic("the date is valid") }
fn around(date: Str, reach: Reach) -> Window { Window { date: date_of(date), reach } }
fn on(date: Str) -> When { :on(date_of(date)) }

test "both ends are in the window, and the days beyond them aren't" {
  window = around("2027-04-01", 5)
  expect window.offset_of(each(on("2027-03-27"), When.yearly(3, 27))) == -5
  expect window.offset_of(each(on("2027-04-06"), When.yearly(4, 6))) == 5
  expect window.offset_of(each(on("2027-03-26"), When.yearly(3, 26))) is none
  expect window.offset_of(each(on("2027-04-07"), When.yearly(4, 7))) is none
}

test "a window crosses the end of a year, and takes no value from another winter" {
  expect around("2027-01-01", 4).offset_of(each(on("2026-12-28"), When.yearly(12, 28))) == -4
  expect around("2026-12-31", 4).offset_of(each(on("2027-01-02"), When.yearly(1, 2))) == 2
  expect around("2027-01-01", 4).offset_of(on(each("2027-12-30", "2026-01-02"))) is none
}

test "February 29 is in a window only in a leap year" {
  expect around("2028-03-01", 1).offset_of(When.yearly(2, 29)) == -1
  expect around("2028-03-01", 1).offset_of(When.yearly(2, 28)) is none
  expect around(each("2027-03-01", "2100-03-01"), 15).offset_of(When.yearly(2, 29)) is none
  expect around(each("2027-03-01", "2100-03-01"), 1).offset_of(When.yearly(2, 28)) == -1
}

test "a window stops at the first and last dates that can be written" {
  expect around("0000-01-01", 15).offset_of(When.yearly(12, 31)) is none
  expect around("9999-12-31", 15).offset_of(When.yearly(1, 1)) is none
  expect around("9999-12-31", 15).offset_of(on("9999-12-16")) == -15
}

test "around every date of two years, a median is placed on its own day" {
  for date in date_of("2027-01-01").through(date_of("2028-12-31")) {
    for offset in -40..=40 {
      day = date.plus_days(offset) else panic("it's far from the calendar's ends")
      expect Window { date, reach: 15 }.offset_of(:yearly(day.month, day.day)) == Offset.of(offset)
    }
  }
}

// A slow, plain model of the whole command, which reads the files one by one. It calls none of the
// program's code, so a slip there can't change both.
import time { Date }
import server/scenarios { CommandResult }

// There are few stations and basins, so that records often compete and basins often overlap.
pub table Site | id: Str {
  a            | "a"
  capital_a    | "A"
  sensor       | "713:CO:SNTL"
  course       | "05K14_s-2.b"
}

pub table Region | title: Str {
  gila           | "Gila"
  rio_grande     | "Upper Río Grande"
  salt           | "Salt"
}

// A line of the basins file.
pub data Listing { region: Region, sites: Sites, disguises: List<Disguise> = [] }
pub type Sites = List<Site> where it.size > 0

// Another way to write a basin's name, which a person would read as the same.
pub type Disguise =
  | prefix(Unseen)
  | suffix(Unseen)
  | after_word(Unseen)
  | in_word(Mark)
  | split_accent

pub type Unseen = space(Space) | mark(Mark)

pub table Space | text: Str {
  plain         | " "
  tab           | "\t"
  no_break      | "\u{a0}"
  ideographic   | "\u{3000}"
}

pub table Mark  | text: Str {
  byte_order    | "\u{feff}"
  zero_width    | "\u{200b}"
  left_to_right | "\u{200e}"
  soft_hyphen   | "\u{ad}"
}

pub type Word = current | correction | median | withdrawn

// A line of a network's file. Unless it has a twist, it's a valid record for the date.
// A withdrawal's millimetres are only written if its twist is a bad amount.
pub data Entry { site: Site, word: Word, millimetres: Amount, twist: Twist? = none }
pub type Amount = Int where 0 <= it

pub type Twist =
  | other_year
  | other_month
  | other_day
  | days_later(Shift)
  | comment
  | blank
  | not_utf8
  | cut_short
  | bad_station
  | bad_kind
  | bad_date
  | bad_amount

// It reaches a little beyond the widest window, on both sides.
pub type Shift = Int where -17 <= it <= 17

// What the command line asks for. `within` is none if the option is left out.
pub data Query { date: Date, within: Days? }
pub type Days = Int where 0 <= it <= 15

pub fn Query.options(self) -> Text {
  "--date {@date}" + (@within.map(days => " --within {days}") else "")
}

// The window's days, with the nearest first, and the earlier of two that are equally near.
fn Query.days(self) -> List<Date> {
  var days: List<Date> = [@date]
  for distance in 1..=(@within else 0) {
    days += [-distance, distance].filter_map(shift => @date.plus_days(shift))
  }

  days
}

pub fn Listing.line(self) -> Text {
  var name: Text = @region.title
  for disguise in @disguises { name = disguise.apply(name) }
  "{name} = {@sites.map(site => site.id).join(" ")}"
}

fn Disguise.apply(self, name: Str) -> Text {
  match self {
    :prefix(unseen) => "{unseen.text()}{name}"
    :suffix(unseen) => "{name}{unseen.text()}"
    :after_word(unseen) => name.replace("Upper", "Upper{unseen.text()}")
    :in_word(mark) => name.replace("i", "i{mark.text}")
    :split_accent => name.replace("í", "i\u{301}")
  }
}

fn Unseen.text(self) -> Str {
  match self {
    :space(space) => space.text
    :mark(mark) => mark.text
  }
}

pub fn Entry.line(self, date: Date) -> List<u8> {
  id = @site.id
  word = @word.name
  when = @when(date)
  amount = if @word is :withdrawn { "" } else { " {@millimetres} mm" }
  whole = "{id} {word} {when}{amount}"
  match @twist else return copy whole.bytes {
    :other_year | :other_month | :other_day | :days_later(_) => copy whole.bytes
    :comment => concat([" # ", whole])
    :blank => concat([" \t"])
    :not_utf8 => concat([[0xff], whole])
    :cut_short if @word is :withdrawn => concat(["{id} {word}"])
    :cut_short => concat(["{id} {word} {when} {@millimetres / 10}"])
    :bad_station => concat(["{id}, {word} {when}{amount}"])
    :bad_kind => concat(["{id} {word}s {when}{amount}"])
    :bad_date => concat(["{id} {word} {when}0{amount}"])
    :bad_amount if @word is :withdrawn => concat(["{whole} {@millimetres} mm"])
    :bad_amount => concat(["{id} {word} {when} -{@millimetres} mm"])
  }
}

fn Entry.when(self, date: Date) -> Text {
  written = match @twist {
    some(:other_year) => Date { ..date, year: (date.year + 400) % 10_000 }
    some(:other_month) => date.plus_months(1) else date.plus_months(-1) else panic("no month")
    some(:other_day) => date.plus_days(1) else date.plus_days(-1) else panic("no day")
    some(:days_later(days)) => date.plus_days(days) else date
    else => date
  }

  @spelling(written)
}

// A median has no year, so it's the same in every one.
fn Entry.spelling(self, day: Date) -> Text {
  if @word is :median { "{day}".last_bytes(5) } else { "{day}" }
}

fn Entry.is_for(self, day: Date, date: Date) -> Bool {
  @twist is none | some(:other_year | :other_month | :other_day | :days_later(_))
    and @when(date) == @spelling(day)
}

fn Entry.complaint(self) -> Str? {
  bad_layout = "expected STATION KIND DATE AMOUNT mm, or STATION withdrawn DATE"
  match try @twist {
    :other_year | :other_month | :other_day | :days_later(_) | :comment | :blank => none
    :not_utf8 => "the line isn't UTF-8"
    :cut_short => bad_layout
    :bad_kind | :bad_amount if @word is :withdrawn => bad_layout
    :bad_station => "a station id isn't a lone -, and has only letters, digits and : - _ ."
    :bad_kind => "the kind must be current, correction or median"
    :bad_date if @word is :median => "a median's day must be a real one, written MM-DD"
    :bad_date => "the date must be a real one, written YYYY-MM-DD"
    :bad_amount => "the amount must be a whole number of millimetres, from 0 to 2^63 - 1"
  }
}

pub fn network_name(index: Int) -> Text { "n{index}" }

pub fn expected_result(
  query: Query,
  listings: [Listing],
  networks: [List<Entry>],
) -> CommandResult {
  entries = networks.flat_map(network => network)
  var rows: List<List<Text>> = [
    ["Basin", "Index", "Current mm", "Median mm", "Counted", "Left out"],
  ]
  var listed = Set<Site>()
  for region in Set.of(listings.map(listing => listing.region)) {
    sites = listings.filter(listing => listing.region == region).flat_map(listing => listing.sites)
    listed.extend(sites)
    rows += basin_rows(query, region.title, Set.of(sites).keys(), entries)
  }

  var stderr = ""
  for index, network in networks {
    stderr += complaints(query, network_name(index), network, listings)
  }

  for site in listed { stderr += warnings(query, site, entries) }

  exit_code = if entries.any(entry => entry.complaint() is not none) { 1 } else { 0 }
  CommandResult { exit_code, stdout: lay_out(rows), stderr }
}

fn complaints(query: Query, file: Str, entries: [Entry], listings: [Listing]) -> Text {
  var text = "", strays = List<Text>()
  for at, entry in entries {
    if entry.complaint() is some(message) { text += "snowpack: {file}:{at + 1}: {message}\n" }
    is_listed = listings.any(listing => listing.sites.has(entry.site))
    is_used = query.days().any(day => entry.is_for(day, query.date))
    if is_used and not is_listed { strays.push_unique(entry.site.id) }
  }

  if not strays.is_empty() {
    text += "snowpack: {file}: in no basin: {strays.join(" ")}\n"
  }

  text
}

// One station's entries, and the date that they were written around.
data History { entries: List<Entry>, date: Date }

fn History.last(self, word: Word, day: Date) -> Amount? {
  @entries.last_where(entry => entry.word == word and entry.is_for(day, @date))?.millimetres
}

fn History.value(self, day: Date) -> Amount? { @last(:correction, day) else @last(:current, day) }

fn History.pair(self, day: Date) -> (Date, Amount, Amount)? {
  (day, try @value(day), try (@last(:median, day) else @last(:median, @date)))
}

fn History.is_withdrawn(self, query: Query) -> Bool {
  query.days().any(day => @last(:withdrawn, day) is not none)
}

// A withdrawal in the window takes the station out, except that widening a window never drops a
// station that was counted. So each narrower window is tried first.
fn History.counted_by(self, query: Query) -> (Date, Amount, Amount)? {
  for within in 0..=(query.within else 0) {
    narrower = Query { ..query, within }
    if @is_withdrawn(narrower) { return none }
    if narrower.days().filter_map(day => @pair(day)).first() is some(pair) { return pair }
  }

  none
}

fn warnings(query: Query, site: Site, entries: [Entry]) -> Text {
  history = History { entries: entries.filter(entry => entry.site == site), date: query.date }
  (day, _, _) = history.counted_by(query) else return ""
  var text = ""
  if history.is_withdrawn(query) {
    text += "snowpack: {site.id}: counts by {day}, though withdrawn for a farther day\n"
  }

  values = history.entries.filter(entry => entry.word is :current and entry.is_for(day, query.date))
  amounts = Set.of(values.map(entry => entry.millimetres))
  if amounts.size > 1 and history.last(:correction, day) is none {
    text += "snowpack: {site.id}: different current values for {day}\n"
  }

  text
}

fn basin_rows(query: Query, name: Str, sites: [Site], entries: [Entry]) -> List<List<Text>> {
  var current_sum: i128 = 0, median_sum: i128 = 0, counted = List<Text>(), left_out = List<Text>()
  for site in sites {
    history = History { entries: entries.filter(entry => entry.site == site), date: query.date }
    if history.counted_by(query) is some((day, value, median)) {
      current_sum += value
      median_sum += median
      counted.push(if day == query.date { site.id } else { "{site.id} ({day})" })
    } else if history.is_withdrawn(query) {
      left_out.push("{site.id} (withdrawn)")
    } else if query.days().any(day => history.value(day) is not none) {
      left_out.push("{site.id} (no median)")
    } else if history.last(:median, query.date) is not none {
      left_out.push("{site.id} (no current value)")
    } else {
      left_out.push("{site.id} (no current value or median)")
    }
  }

  index = if median_sum == 0 {
    "-"
  } else {
    rounds_up = 2 * (100 * current_sum % median_sum) >= median_sum
    "{100 * current_sum / median_sum + if rounds_up { 1 } else { 0 }}%"
  }

  if counted.is_empty() { counted.push("-") }
  if left_out.is_empty() { left_out.push("-") }
  var rows: List<List<Text>> = [
    [name, index, "{current_sum}", "{median_sum}", counted[0], left_out[0]],
  ]
  for row in 1..max(counted.size, left_out.size) {
    rows.push(["", "", "", "", counted.get(row) else "", left_out.get(row) else ""])
  }

  rows
}

// The columns are two spaces apart, and the three that hold numbers are aligned right.
fn lay_out(rows: [List<Text>]) -> Text {
  var text = ""
  for row in rows {
    var line = ""
    for column, cell in row {
      width = rows.map(each => each[column].char_count()).max() else panic("there's a heading")
      padding = " ".repeat(width - cell.char_count())
      line += if 1 <= column <= 3 { "{padding}{cell}  " } else { "{cell}{padding}  " }
    }

    text += "{line.trim_end()}\n"
  }

  text
}

// Runs on generated files, most of which are compared with the model.
import time { Date }
import server/scenarios { run_command, write_file }
import ./machine { options, with_files }
import ./model { Entry, Listing, Query, Site, Word }

const april_1 = Date { year: 2027, month: 4, day: 1 }

table LineEnd | text: Str {
  lf          | "\n"
  cr_lf       | "\r\n"
  cr          | "\r"
}

type LineEnds = List<LineEnd> where it.size > 0

// Takes the line ends in turn, since a file that was pieced together may mix them.
fn join_lines(lines: [List<u8>], ends: LineEnds) -> List<u8> {
  var file = List<u8>()
  for at, line in lines {
    if at > 0 { file.extend(ends[(at - 1) % ends.size].text) }
    file.extend(line)
  }

  file
}

// Compares the exit code and every byte of both outputs with the model's.
fn expect_to_match_model(
  query: Query,
  listings: [Listing],
  networks: [List<Entry>],
  ends: LineEnds,
) {
  names = List.filled_by(networks.size, model.network_name)
  with_files([], () => {
    write_file("basins", join_lines(listings.map(listing => listing.line().into_bytes()), ends))
    for index, network in networks {
      write_file(names[index], join_lines(network.map(entry => entry.line(query.date)), ends))
    }

    expect run_command("{query.options()} --basins basins {names.join(" ")}")
      == model.expected_result(query, listings, networks)
  })
}

type Listings = List<Listing> where it.size > 0
type Networks = List<List<Entry>> where 1 <= it.size <= 5

test "any basins, date, window and lines give what the model does" (
  query: Query,
  listings: Listings,
  networks: Networks,
  ends: LineEnds,
) with scenarios {
  expect_to_match_model(query, listings, networks, ends)

  // Withdrawals would otherwise hide most of the stations' figures.
  amounts = networks.map(entries => entries.filter(entry => entry.word is not :withdrawn))
  expect_to_match_model(query, listings, amounts, ends)
}

type AmountWord = Word where it is not :withdrawn
type NearShift = Int where -2 <= it <= 2

// These are all valid, and their amounts are small, so that they often compete and often tie.
data Survey { site: Site, word: AmountWord, days_later: NearShift, millimetres: u8 }

fn Survey.entry(self) -> Entry {
  Entry { site: @site, word: @word, millimetres: @millimetres, twist: :days_later(@days_later) }
}

fn overlapping_basins() -> List<Listing> {
  [
    Listing { region: :gila, sites: [:a, :capital_a] },
    Listing { region: :salt, sites: [:course, :sensor, :capital_a, :a] },
  ]
}

type TwoDaySurvey = Survey where it.days_later is 0 | 1

test "with no window, records that crowd the date and the next day match the model" (
  networks: [List<TwoDaySurvey>; 3],
) with scenarios {
  entries = networks.map(surveys => surveys.map(Survey.entry))
  query = Query { date: april_1, within: none }
  expect_to_match_model(query, overlapping_basins(), entries, [:lf])
}

// These crowd two stations' records into five days, so that days often compete and often tie.
type BusySite = Site where it is :a | :course
type BusySurvey = Survey where BusySite.of(it.site) is not none
type NearReach = Int where 1 <= it <= 2

table Turn    | date: Str {
  new_year    | "2027-01-01"
  old_year    | "2026-12-31"
  leap_day    | "2028-02-29"
  leap_march  | "2028-03-01"
  plain_march | "2027-03-01"
}

test "a crowded window at the turn of a month matches the model" (
  turn: Turn,
  within: NearReach,
  networks: [List<BusySurvey>; 3],
) with scenarios {
  query = Query { date: Date.parse(turn.date) else panic("the date is valid"), within }
  entries = networks.map(surveys => surveys.map(Survey.entry))
  expect_to_match_model(query, overlapping_basins(), entries, [:lf])
}

// There are few of these, so that a nearer day is often left. Each may go on any line of any file.
data Withdrawal { site: BusySite, days_later: NearShift, file: u8, line: u8 }
type Withdrawals = List<Withdrawal> where 1 <= it.size <= 3

fn mix(networks: [List<BusySurvey>], withdrawals: Withdrawals) -> List<List<Entry>> {
  var entries = networks.map(surveys => surveys.map(Survey.entry))
  for Withdrawal { site, days_later, file, line } in withdrawals {
    entry = Entry { site, word: :withdrawn, millimetres: 0, twist: :days_later(days_later) }
    edit lines = entries[Int(file) % networks.size]
    lines.insert(Int(line) % (lines.size + 1), entry)
  }

  entries
}

test "a crowded window with a few withdrawals matches the model" (
  turn: Turn,
  within: NearReach,
  networks: [List<BusySurvey>; 3],
  withdrawals: Withdrawals,
) with scenarios {
  query = Query { date: Date.parse(turn.date) else panic("the date is valid"), within }
  expect_to_match_model(query, overlapping_basins(), mix(networks, withdrawals), [:lf])
}

// Returns the words of the table's one row, which has a station's own figures and its day.
fn row_within(days: Int) -> List<Text> {
  result = run_command("{options} --within {days} surveys")
  expect result.exit_code == 0
  result.stdout.lines()[1].words().map(word => "{word}")
}

test "widening the window never drops or moves a station that was counted" (
  surveys: List<BusySurvey>,
  withdrawals: Withdrawals,
) with scenarios {
  with_files([("basins", "Gila = a")], () => {
    for entries in [surveys.map(Survey.entry), mix([surveys], withdrawals)[0]] {
      write_file("surveys", join_lines(entries.map(entry => entry.line(april_1)), [:lf]))
      rows = [0, 1, 2, 15].map(row_within)
      for at in 1..rows.size {
        if rows[at - 1][4] == "a" { expect rows[at] == rows[at - 1] }
      }
    }
  })
}

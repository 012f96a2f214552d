// The table that the forecaster reads, and the warnings that go with it.
import time { Date }
import unicode { Align }
import ./basin { Counted, Summary }
import ./day { Offset }
import ./percent
import ./record { StationId }
import ./station { Doubt }

const headings: List<Text> = ["Basin", "Index", "Current mm", "Median mm", "Counted", "Left out"]
const alignments: [Align] = [:left, :right, :right, :right, :left, :left]
const absent = "-"

pub data Warning { id: StationId, offset: Offset, doubt: Doubt }

pub fn format(basins: [Summary], date: Date) -> Text {
  var rows: List<List<Text>> = [headings]
  for basin in basins { rows += rows_for(basin, date) }
  unicode.format_table(rows, alignments)
}

// The stations run down the page, so that a large basin doesn't make the table wide.
fn rows_for(basin: Summary, date: Date) -> List<List<Text>> {
  claim result.size == max(basin.counted.size, basin.left_out.size)
  claim every row in result { row.size == headings.size }

  // The first row has the basin's own figures, each under its heading.
  claim if result.first() is some(row) {
    headings[..4] == ["Basin", "Index", "Current mm", "Median mm"]
      and row[0] == basin.name
      and row[2] == "{basin.current_sum}"
      and row[3] == "{basin.median_sum}"
      and match percent.of_median(basin.current_sum, basin.median_sum) {
        some(whole) => row[1] == "{whole}%"
        none => row[1] == "-"
      }
  }

  // The other rows have no figures, which could pass for a station's own.
  claim every at in 1..result.size { result[at][..4] == ["", "", "", ""] }

  // Each station is in its own column, and nothing else is there but a dash for an empty list.
  claim every at, row in result {
    headings[4] == "Counted" and match basin.counted.get(at) {
      some(each) if each.offset == 0 => row[4] == each.id
      some(each) => date.plus_days(each.offset) is some(day) and row[4] == "{each.id} ({day})"
      none => row[4] == if at == 0 { "-" } else { "" }
    }
  }

  claim every at, row in result {
    headings[5] == "Left out" and match basin.left_out.get(at) {
      some(each) => row[5] == "{each.id} ({each.reason.message})"
      none => row[5] == if at == 0 { "-" } else { "" }
    }
  }

  // A station that was counted can't be mistaken for the dash that says none was.
  claim if result.first() is some(row) { (row[4] == absent) == basin.counted.is_empty() }

  index =
    percent.of_median(basin.current_sum, basin.median_sum).map(whole => "{whole}%") else absent
  counted = basin.counted.map(each => counted_cell(each, date))
  left_out = basin.left_out.map(each => "{each.id} ({each.reason.message})")

  List.filled_by(max(counted.size, left_out.size), row => {
    figures: List<Text> = if row == 0 {
      [basin.name, index, "{basin.current_sum}", "{basin.median_sum}"]
    } else {
      ["", "", "", ""]
    }

    figures + [list_cell(counted, row), list_cell(left_out, row)]
  })
}

fn counted_cell(station: Counted, date: Date) -> Text {
  if station.offset == 0 { return station.id }
  "{station.id} ({measured_on(date, station.offset)})"
}

fn measured_on(date: Date, offset: Offset) -> Date {
  date.plus_days(offset) else panic("a value was measured on that day")
}

fn list_cell(items: [Text], row: Int) -> Text {
  if items.is_empty() and row == 0 { absent } else { items.get(row) else "" }
}

// They're in the table's order, and a station that's in several basins has each of its own once.
pub fn warnings(basins: [Summary]) -> Set<Warning> {
  claim every warning: Warning {
    result.has(warning) == any basin in basins {
      any each in basin.counted {
        each.id == warning.id and each.offset == warning.offset and each.doubts.has(warning.doubt)
      }
    }
  }

  var found = Set<Warning>()
  for basin in basins {
    for each in basin.counted {
      for doubt in each.doubts {
        found.add(Warning { id: each.id, offset: each.offset, doubt })
      }
    }
  }

  found
}

pub fn Warning.message(self, date: Date) -> Text {
  day = measured_on(date, @offset)
  match @doubt {
    :farther_withdrawal => "{@id}: counts by {day}, though withdrawn for a farther day"
    :disputed => "{@id}: different current values for {day}"
  }
}

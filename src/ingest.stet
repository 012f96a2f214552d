// Reads the files, and passes the networks' records to the basins.
import cli
import cores
import io
import time { Date }
import ./basin { Summary }
import ./board { Basins, Board, set_up }
import ./catalog { Catalog, Problem }
import ./record { Rejection, StationId }
import ./station { Position, Reading }

pub type BadCatalog = bad_line(number: Int, problem: Problem) | no_basins

pub data RejectedLine { number: Int, reason: Rejection }

// What one network's file held that couldn't be used.
pub data Unused { rejected: List<RejectedLine> = [], in_no_basin: Set<StationId> = Set() }

// `unused` has an item for each file, in the order in which they were given.
pub data Outcome { basins: List<Summary>, unused: List<Unused> }

pub fn read_catalog(path: Path) -> Catalog {
  var catalog = Catalog(), number = 0
  io.reader(path).each_line(line => {
    number += 1
    catalog.add_line(line) catch problem { fail BadCatalog.bad_line(number, problem) }
  })

  if catalog.basins.is_empty() { fail BadCatalog.no_basins }
  catalog
}

// Reads the files together, with a task for each.
pub fn read_networks(catalog: Catalog, date: Date, files: [cli.File]) -> Outcome {
  // There's one board and one list of basins, so they can't come from different catalogs.
  claim set_up.calls.size == 1
  claim before set_up(given) { identical(given, catalog) }

  (board, basins) = set_up(catalog)
  with Basins = take basins {
    indexes = List.filled_by(files.size, index => index)
    unused = cores.map(indexes, index => read_network(board, date, index, files[index].path()))
    Outcome { basins: board.snapshot(), unused }
  }
}

fn read_network(board: Board, date: Date, file_index: Int, path: Path) -> Unused {
  var unused = Unused {}, number = 0
  io.reader(path).each_line(line => {
    number += 1
    if record.is_blank_or_comment(line) { return }
    parsed = record.parse(line) catch reason {
      unused.rejected.push(RejectedLine { number, reason })
      return
    }

    if not parsed.when.covers(date) { return }
    position = Position { file: file_index, line: number }
    reading = Reading { kind: parsed.kind, millimetres: parsed.millimetres, position }
    if not board.post(parsed.station, reading) { unused.in_no_basin.add(parsed.station) }
  })

  unused
}

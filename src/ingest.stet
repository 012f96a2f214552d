// Reads the files, and passes the networks' records to the basins.
import cores
import ./basin { Summary }
import ./board { Basins, Board, set_up }
import ./catalog { Catalog, Problem }
import ./day { Position, Reading }
import ./file_names { NamedFile, Source, is_last_place }
import ./record { Rejection, StationId }
import ./station { Update }
import ./window { Window }
import ./file_lines

pub type BadCatalog = bad_line(number: Int, problem: Problem) | no_basins

pub data RejectedLine { number: Int, reason: Rejection }

// What one network's file held that couldn't be used.
pub data Unused { rejected: List<RejectedLine> = [], in_no_basin: Set<StationId> = Set() }

// `unused` has one entry for each file, however many times it's named.
pub data Outcome { basins: List<Summary>, unused: Map<Source, Unused> }

pub fn read_catalog(path: Path) -> Catalog {
  // A bad line is never skipped, since its stations would vanish from their basin.
  claim if succeeds {
    Catalog.add_line never failed and not result.basins.is_empty()
  }

  var catalog = Catalog()
  file_lines.each_line(path, (number, line) => {
    catalog.add_line(line) catch problem { fail BadCatalog.bad_line(number, problem) }
  })

  if catalog.basins.is_empty() { fail BadCatalog.no_basins }
  catalog
}

// Reads the files together, as many at once as there are cores.
pub fn read_networks(catalog: Catalog, window: Window, networks: [NamedFile]) -> Outcome {
  // There's one board and one list of basins, so they can't come from different catalogs.
  claim set_up.calls.size == 1
  claim before set_up(given) { identical(given, catalog) }

  // A file's rank is its place on the command line.
  claim before read_network(_, wanted, place, path) {
    wanted == window and 0 <= place < networks.size and path == networks[place].file.path()
  }

  // The basins are only read once every file has been, at the last place where it's named.
  claim before Board.snapshot(_) {
    every place in 0..networks.size {
      if is_last_place(networks, place) { read_network(file_index: place) returned _ }
    }
  }

  // A file isn't read at any other place, so two of its versions can't both be used.
  claim before read_network(_, _, place, _) { is_last_place(networks, place) }

  claim if succeeds { last Board.snapshot returned seen and seen == result.basins }

  (board, basins) = set_up(catalog)
  with Basins = take basins {
    unused = cores.map(file_names.places_to_read(networks), place => {
      NamedFile { file, source } = networks[place]
      (source, read_network(board, window, place, file.path()))
    })

    Outcome { basins: board.snapshot(), unused: Map.of_pairs(unused) }
  }
}

fn read_network(board: Board, window: Window, file_index: Int, path: Path) -> Unused {
  // Positions rise through the file, so a later line beats an earlier one, and no two lines tie.
  claim before use_line(_, wanted, position, _, _) {
    wanted == window and position.file == file_index and position.line == use_line.calls.size + 1
  }

  var unused = Unused {}
  file_lines.each_line(path, (number, line) => {
    use_line(board, window, Position { file: file_index, line: number }, line, edit unused)
  })

  unused
}

fn use_line(board: Board, window: Window, position: Position, line: [u8], edit unused: Unused) {
  // Nothing is posted but the line's own record, once, and only if it's for a day in the window.
  claim Board.post.calls.size <= 1
  claim before Board.post(_, id, update) {
    record.parse(line) returns written
      and window.offset_of(written.when) is some(offset)
      and id == written.station
      and match written.content {
        :amount(kind, millimetres) =>
          update == :reading(Reading { kind, offset, millimetres, position })
        :withdrawal => update == :withdrawal(offset)
      }
  }

  // No record for a day in the window is lost.
  claim if record.parse(line) returns written and window.offset_of(written.when) is not none {
    Board.post called
  }

  // A line is reported exactly when it isn't a record, a comment or blank.
  claim if not record.is_ignored(line) and record.parse(line) fails reason {
    unused.rejected == (old unused).rejected + [RejectedLine { number: position.line, reason }]
  } else {
    unused.rejected == (old unused).rejected
  }

  if record.is_blank_or_comment(line) { return }
  parsed = record.parse(line) catch reason {
    unused.rejected.push(RejectedLine { number: position.line, reason })
    return
  }

  offset = window.offset_of(parsed.when) else return
  update: Update = match parsed.content {
    :amount(kind, millimetres) => :reading(Reading { kind, offset, millimetres, position })
    :withdrawal => :withdrawal(offset)
  }

  if not board.post(parsed.station, update) { unused.in_no_basin.add(parsed.station) }
}

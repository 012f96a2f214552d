// snowpack --date YYYY-MM-DD [--within DAYS] --basins FILE NETWORK...
import cli
import io
import system
import time { Date }
import ./board
import ./ingest { BadCatalog, Unused }
import ./file_names { NamedTwice }
import ./report
import ./window { Reach, Window }
import ./file_lines

const exit_rejected_lines: u8 = 1
const exit_bad_input: u8 = 2
const exit_output_lost: u8 = 3

// Only these two have the atomic blocks that keep the basins in step with each other.
claim never uses board.Basins except [board.Board.post, board.Board.snapshot]

// The files' lines only come from the function that notices a change. The rest look up names.
claim never uses files except [
  file_lines.each_line,
  file_names.identify,
  file_names.refuse_if_parted,
]

// Prints each basin's snowpack as a percentage of its median for the date.
data Options {
  date: Date,              // the day to report on
  within: Reach = 0,       // also use records up to this many days either side of it, at most 15
  basins: cli.File,        // has lines such as "Animas = 05K14S 06K04"
  networks: NetworkFiles,  // each has lines such as "06K04 current 2027-04-01 412 mm"
}

type NetworkFiles = List<cli.File> where it.size > 0

Options is cli.Cli {
  date as "--date YYYY-MM-DD",
  within as "--within DAYS",
  basins as "--basins FILE",
  networks as "NETWORK"
}

fn complain(message: Str) { Log.line("snowpack: {system.unquoted_line(message)}") }

fn run(options: Options) -> u8 {
  // Nothing is read until all the names have been checked together, the basins file's among them.
  claim before ingest.read_catalog(_) { file_names.identify returned _ }
  claim before file_names.identify(basins, networks) {
    identical(basins, options.basins) and identical(networks, options.networks)
  }

  // A file that's named twice is read once, so there's no table unless its names still agree.
  claim before report.format(_, _) { file_names.refuse_if_parted returned _ }

  networks = file_names.identify(options.basins, options.networks)
  catalog = ingest.read_catalog(options.basins.path())
  window = Window { date: options.date, reach: options.within }
  outcome = ingest.read_networks(catalog, window, networks)
  file_names.refuse_if_parted(networks)

  for named in networks {
    report_unused(named.file.text(), outcome.unused[named.source])
  }

  for warning in report.warnings(outcome.basins) { complain(warning.message(options.date)) }

  io.write_stdout(report.format(outcome.basins, options.date)) catch e {
    complain("the table is incomplete: {e.text()}")
    return exit_output_lost
  }

  has_rejected_lines = outcome.unused.any((_, unused) => not unused.rejected.is_empty())
  if has_rejected_lines { exit_rejected_lines } else { 0 }
}

fn report_unused(file_name: Str, unused: Unused) {
  for line in unused.rejected { complain("{file_name}:{line.number}: {line.reason.message}") }

  // A network may well reach beyond the basins, but this is also how a mistyped id shows up.
  if not unused.in_no_basin.is_empty() {
    complain("{file_name}: in no basin: {unused.in_no_basin.keys().join(" ")}")
  }
}

fn main() -> u8 {
  options = cli.read<Options>("snowpack", reject_repeats: true) catch e { return cli.report(e) }
  run(options) catch failure {
    basins_file = options.basins.text()
    complain(match failure {
      io.Error(e) if e.reason is :changed => "{e.path}: it changed while it was being read"
      io.Error(e) => "{e.unquoted()}"
      NamedTwice(e) => "{e.name}: a pipe or a terminal can only be named once"
      BadCatalog(:bad_line(number, problem)) => "{basins_file}:{number}: {problem.message}"
      BadCatalog(:no_basins) => "{basins_file}: it names no basin"
    })

    exit_bad_input
  }
}

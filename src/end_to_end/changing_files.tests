// Runs during which a file is given new contents.
import file_details
import io
import sim
import server/scenarios { CommandResult, main_host, run_command, write_file }
import ./machine { options, refusal, with_files }

// The comment is longer than a first read, so a change can come between the lines around it.
fn long_file(first: Str, last: Str) -> Text { "{first}\n{"#".repeat(5000)}\n{last}\n" }

fn values_of(millimetres: Int) -> Text {
  long_file("A current 2027-04-01 {millimetres} mm", "B current 2027-04-01 {millimetres} mm")
}

fn medians_of(ids: [Str]) -> Text { ids.map(id => "{id} median 04-01 100 mm\n").join("") }

// The ways to give a file new contents. The first four write to the file itself.
type Refresh = overwrite | overwrite_keeping_time | append | shorten | move | move_keeping_backup

fn Refresh.apply(self, name: Str, earlier: Str, later: Str) {
  path: Path = "./{name}"
  main_host().run_function(() => {
    match self {
      :overwrite => write_file(name, later)
      :overwrite_keeping_time => {
        before = io.open(path).stat()
        write_file(name, later)
        file_details.set_times(path, before.modified, before.modified)
      }
      :append => write_file(name, earlier + later)
      :shorten => write_file(name, later.cut('\n').0)
      :move | :move_keeping_backup => {
        if self is :move_keeping_backup { io.rename(path, "backup") }
        write_file("download", later)
        io.rename("download", path)
      }
    }
  })
}

// The results of a run before a change, of one after it, and of one for each moment in between.
data Runs { earlier: CommandResult, later: CommandResult, during: List<CommandResult> }

// Makes the change before each of the run's file operations in turn, until there are no more.
// `reset` puts the files back as they were.
fn runs_around(networks: Str, reset: fn(), change: concurrent fn()) -> Runs {
  command = "{options} {networks}"
  reset()
  change()
  later = run_command(command)
  var during = List<CommandResult>()
  loop {
    reset()
    (result, changed) =
      sim.pause_at_file_operation(during.size + 1, 1m, () => run_command(command), _ => change())
    if changed is none { return Runs { earlier: result, later, during } }
    during.push(result)
  }
}

// Returns the results in the order of their moments, with each stretch of equal ones given once.
fn Runs.phases(self) -> List<CommandResult> {
  var phases = @during + [@earlier]
  phases.dedup()
  phases
}

fn first_index(result: CommandResult) -> Str? { result.stdout.lines()[1].words().get(1) }

test "however and whenever a file changes, the run uses one version or is refused" with scenarios {
  refresh = each(Refresh.all)
  (name, networks) = each(
    ("basins", "medians live"),
    ("live", "medians live"),
    ("live", "live medians live"),
    ("live", "./live medians live"),
  )
  (earlier, later) = if name == "live" {
    (values_of(100), values_of(200))
  } else {
    (long_file("Gila = A", "Salt = B"), long_file("Salt = A", "Gila = B"))
  }

  medians = medians_of(["A", "B"])
  with_files([("basins", "Gila = A B\n"), ("medians", medians), ("live", values_of(100))], () => {
    runs = runs_around(
      networks,
      reset: () => write_file(name, earlier),
      change: () => refresh.apply(name, earlier, later),
    )

    expect runs.earlier.exit_code == 0 and runs.later.exit_code == 0 and runs.earlier != runs.later
    if name == "live" {
      expect first_index(runs.earlier) == "100%" and first_index(runs.later) == "200%"
    }

    // A change before the file is read gives the later version, and one after it the earlier.
    if refresh is :move | :move_keeping_backup {
      expect runs.phases() == [runs.later, runs.earlier]
    } else {
      expect runs.phases()
        == [runs.later, refusal("{name}: it changed while it was being read"), runs.earlier]
    }
  })
}

fn link_latest_to_live() {
  main_host().run_function(() => {
    io.remove("latest")
    file_details.make_hard_link("live", "latest")
  })
}

test "if one of a file's names is given a new file, neither file's lines are lost" with scenarios {
  medians = medians_of(["A", "B", "C"])
  with_files([("basins", "Gila = A B C\n"), ("medians", medians), ("live", values_of(100))], () => {
    runs = runs_around(
      "live medians latest",
      reset: link_latest_to_live,
      change: () => Refresh.move.apply("latest", "", "C current 2027-04-01 400 mm\n"),
    )

    expect first_index(runs.earlier) == "100%" and first_index(runs.later) == "200%"
    expect runs.phases()
      == [runs.later, refusal("latest: it changed while it was being read"), runs.earlier]
  })
}

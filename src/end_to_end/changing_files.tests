// Runs during which a file is given new contents.
import file_details
import io
import sim
import server/scenarios { CommandResult, main_host, run_command, write_file }
import ./machine { options, refusal, with_files }

// The comment is longer than a first read, so a change can come between the lines around it.
fn long_file(first: Str, last: Str) -> Text { "{first}\n{"#".repeat(5000)}\n{last}\n" }

fn values_of(millimetres: Int) -> Text {
  long_file("A current 2027-04-01 {millimetres} mm", "B current 2027-04-01 {millimetres} mm")
}

fn with_live_file(scene: fn()) {
  with_files([], () => {
    write_file("basins", "Gila = A B\n")
    write_file("medians", "A median 04-01 100 mm\nB median 04-01 100 mm\n")
    write_file("live", values_of(100))
    scene()
  })
}

test "a network's file that's overwritten during a run never gives a mixed index" with scenarios {
  operation = each(1..=40)
  with_live_file(() => {
    (result, change) = sim.pause_at_file_operation(
      operation,
      1m,
      () => run_command("{options} medians live"),
      _ => write_file("live", values_of(200)),
    )

    if operation == 40 { expect change is none }  // So no operation was left out.
    if result.exit_code == 0 {
      expect result.stdout.lines()[1].words().get(1) is some("100%" | "200%")
    } else {
      expect result == refusal("live: it changed while it was being read")
    }
  })
}

// The ways to give a file new contents. The first four write to the file itself.
type Refresh = overwrite | overwrite_keeping_time | append | shorten | move | move_keeping_backup

fn Refresh.apply(self, name: Str, earlier: Str, later: Str) {
  path: Path = "./{name}"
  main_host().run_function(() => {
    match self {
      :overwrite => write_file(name, later)
      :overwrite_keeping_time => {
        before = io.open(path).stat()
        write_file(name, later)
        file_details.set_times(path, before.modified, before.modified)
      }
      :append => write_file(name, earlier + later)
      :shorten => write_file(name, later.cut('\n').0)
      :move | :move_keeping_backup => {
        if self is :move_keeping_backup { io.rename(path, "backup") }
        write_file("download", later)
        io.rename("download", path)
      }
    }
  })
}

// Returns the result of a run with each version, and of one for each moment at which it can change.
fn results_around(
  refresh: Refresh,
  name: Str,
  earlier: Str,
  later: Str,
  networks: Str,
) -> (CommandResult, CommandResult, List<CommandResult>) {
  command = "{options} {networks}"
  refresh.apply(name, earlier, later)
  with_later = run_command(command)
  var results = List<CommandResult>()
  loop {
    write_file(name, earlier)
    (result, change) = sim.pause_at_file_operation(
      results.size + 1,
      1m,
      () => run_command(command),
      _ => refresh.apply(name, earlier, later),
    )

    if change is none { return (result, with_later, results) }
    results.push(result)
  }
}

test "however and whenever a file changes, the run uses one version or is refused" with scenarios {
  refresh = each(Refresh.all)
  (name, networks) = each(
    ("basins", "medians live"),
    ("live", "medians live"),
    ("live", "live medians live"),
    ("live", "./live medians live"),
  )
  (earlier, later) = if name == "live" {
    (values_of(100), values_of(200))
  } else {
    (long_file("Gila = A", "Salt = B"), long_file("Salt = A", "Gila = B"))
  }

  with_live_file(() => {
    (with_earlier, with_later, results) = results_around(refresh, name, earlier, later, networks)
    expect with_earlier.exit_code == 0 and with_later.exit_code == 0 and with_earlier != with_later

    // A change before the file is read gives the later version, and one after it the earlier.
    var phases = results + [with_earlier]
    phases.dedup()
    if refresh is :move | :move_keeping_backup {
      expect phases == [with_later, with_earlier]
    } else {
      expect phases
        == [with_later, refusal("{name}: it changed while it was being read"), with_earlier]
    }
  })
}

test "if one of a file's names is given a new file, neither file's lines are lost" with scenarios {
  operation = each(1..=60)
  with_live_file(() => {
    write_file("medians", "A median 04-01 100 mm\nB median 04-01 100 mm\nC median 04-01 100 mm\n")
    write_file("basins", "Gila = A B C\n")
    main_host().run_function(() => file_details.make_hard_link("live", "latest"))
    command = "{options} live medians latest"
    with_earlier = run_command(command)
    (result, change) = sim.pause_at_file_operation(
      operation,
      1m,
      () => run_command(command),
      _ => Refresh.move.apply("latest", "", "C current 2027-04-01 400 mm\n"),
    )

    if operation == 60 { expect change is none }  // So no operation was left out.
    with_later = run_command(command)
    expect [with_earlier, with_later, refusal("latest: it changed while it was being read")].has(
      result
    )
  })
}

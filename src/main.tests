// Runs that try the command line and the exit codes. The other whole runs are in end_to_end/.
import server/scenarios { CommandResult, run_command, start_command }
import ./end_to_end/machine { options, refusal, run_on, with_files }
import ./end_to_end/samples { corrected_table, two_basins, two_basins_table }

// March and April differ here, as do the north and the south, so it shows which was used.
const two_months: [(Str, Str)] = [
  ("north", "Animas = A\n"),
  ("south", "Gila = B\n"),
  ("basins", "Animas = A\nGila = B\n"),
  ("records", records),
]

const records = """
  A median 04-01 400 mm
  A current 2027-04-01 410 mm
  A median 03-01 300 mm
  A current 2027-03-01 150 mm
  B median 04-01 100 mm
  B current 2027-04-01 50 mm

  """

test "the command needs a real date, the basins and a network" with scenarios {
  arguments = each(options, "--basins basins courses", "--date 2027-02-29 --basins basins courses")
  result = run_on(two_basins, arguments)
  expect result.exit_code == 2 and result.stdout == ""
}

test "an option that's given more than once is refused by name" with scenarios {
  (option, arguments) = each(
    ("--basins", "--date 2027-04-01 --basins north --basins south records"),
    ("--basins", "--basins basins records --date 2027-04-01 --basins=basins"),
    ("--basins", "--basins=north --basins=south --basins=basins --date 2027-04-01 records"),
    ("--date", "--date 2027-04-01 --date 2027-03-01 --basins basins records"),
    ("--date", "--date=2027-04-01 --basins basins records --date 2027-04-01"),
    ("--date", "--date 2027-02-30 --date 2027-04-01 --basins basins records"),
    ("--date", "records --date=2027-04-01 records --date=2027-02-30 records --basins basins"),
  )
  expect run_on(two_months, arguments) == refusal("{option} was given twice (see --help)")
}

test "a window that isn't a whole number from 0 to 15, or is repeated, is refused" with scenarios {
  (within, message) = each(
    ("--within 16", "--within: must be a whole number from 0 to 15"),
    ("--within -1", "--within: must be a whole number from 0 to 15"),
    ("--within 1.5", "--within has to be an integer"),
    ("--within=", "--within has to be an integer"),
    ("--within 3 --within=3", "--within was given twice"),
    ("--within 0 --within 3", "--within was given twice"),
  )
  expect run_on(two_months, "{options} {within} records") == refusal("{message} (see --help)")
}

test "the help lists the window" with scenarios {
  result = run_on([], "--help")
  expect result.exit_code == 0 and result.stdout.contains("--within DAYS")
}

test "options may come in any order among the networks' files" with scenarios {
  late = "A current 2027-04-01 200 mm\n"
  files = two_months + [("late", late)]
  expect run_on(files, "records --basins=basins late --date=2027-04-01") == CommandResult {
    stdout: """
      Basin   Index  Current mm  Median mm  Counted  Left out
      Animas    50%         200        400  A        -
      Gila      50%          50        100  B        -

      """,
    stderr: "snowpack: A: different current values for 2027-04-01\n",
  }
}

test "a network's file that's named twice counts at each place" with scenarios {
  late = "A current 2027-04-01 200 mm\n"
  files = two_months + [("late", late)]
  expect run_on(files, "{options} records late records") == CommandResult {
    stdout: """
      Basin   Index  Current mm  Median mm  Counted  Left out
      Animas   103%         410        400  A        -
      Gila      50%          50        100  B        -

      """,
    stderr: "snowpack: A: different current values for 2027-04-01\n",
  }
}

test "a file that's named twice has its lines reported under each name" with scenarios {
  late = "B withdrawn\nY median 04-01 1 mm\n"
  files = two_basins + [("late", late)]
  expect run_on(files, "{options} late courses ./late sensors") == CommandResult {
    exit_code: 1,
    stdout: two_basins_table,
    stderr: """
      snowpack: late:1: expected STATION KIND DATE AMOUNT mm, or STATION withdrawn DATE
      snowpack: late: in no basin: Y
      snowpack: ./late:1: expected STATION KIND DATE AMOUNT mm, or STATION withdrawn DATE
      snowpack: ./late: in no basin: Y

      """,
  }
}

test "a file's last name gives its corrections their rank" with scenarios {
  late = "# Late\rA correction 2027-04-01 80 mm\r\nA median 04-01 -99.9 mm\n"
  earlier = "A correction 2027-04-01 90 mm\nA current 2027-04-01 900 mm\nA median 04-01 100 mm\n"
  files = [("basins", "Animas = A\n"), ("late", late), ("records", earlier)]
  expect run_on(files, "{options} late records ./late") == CommandResult {
    exit_code: 1,
    stdout: """
      Basin   Index  Current mm  Median mm  Counted  Left out
      Animas    80%          80        100  A        -

      """,
    stderr: """
      snowpack: late:3: the amount must be a whole number of millimetres, from 0 to 2^63 - 1
      snowpack: ./late:3: the amount must be a whole number of millimetres, from 0 to 2^63 - 1

      """,
  }
}

test "a table that can't be written is reported" with scenarios {
  with_files(two_basins, () => {
    process = start_command("{options} courses")
    process.close_output()
    expect process.wait_for_exit(1m) == 3
  })
}

test "whatever fails, and in any order of tasks, the table is right or isn't printed"
    with scenarios {
  with_files(two_basins + [("late", "B correction 2027-04-01 400 mm")], () => {
    result = simulate(() => run_command("{options} courses late sensors"))
    match result.exit_code {
      0 => expect result == CommandResult { stdout: corrected_table }
      2 => expect result.stdout == "" and result.stderr.starts_with("snowpack: ")
      3 => expect result.stdout == "" and result.stderr.contains("the table is incomplete")

      // The simulator killed it.
      else => expect result.exit_code == 137 and result.stdout == ""
    }
  })
}

// These tests run the real main on a simulated machine.
import server/scenarios { CommandResult, run_command, start_command, write_file }
import ./end_to_end/machine { options, refusal, with_files }

const basins = """
  Animas = A B C
  Dolores = B D
  """

const courses = """
  # Snow courses
  A median 04-01 300 mm
  A median 05-01 100 mm
  A current 2027-04-01 350 mm
  A current 2026-04-01 999 mm

  C current 2027-04-01 500 mm
  """

const sensors = """
  B current 2027-04-01 470 mm
  B median 04-01 500 mm
  D median 04-01 200 mm
  D current 2027-03-31 210 mm
  """

const usual_table = """
  Basin    Index  Current mm  Median mm  Counted  Left out
  Animas    103%         820        800  A        C (no median)
                                         B
  Dolores    94%         470        500  B        D (no current value)

  """

const corrected_table = """
  Basin    Index  Current mm  Median mm  Counted  Left out
  Animas     94%         750        800  A        C (no median)
                                         B
  Dolores    80%         400        500  B        D (no current value)

  """

fn with_tool(scene: fn()) {
  with_files([("basins", basins), ("courses", courses), ("sensors", sensors)], scene)
}

test "the table uses the date's records from every network" with scenarios {
  with_tool(() => {
    expect run_command("{options} courses sensors") == CommandResult { stdout: usual_table }
  })
}

test "a correction reaches each of its basins, wherever its file is named" with scenarios {
  networks = each("courses sensors late", "late courses sensors", "late sensors late courses")
  with_tool(() => {
    write_file("late", "\u{feff}B correction 2027-04-01 400 mm\r\n")
    expect run_command("{options} {networks}") == CommandResult { stdout: corrected_table }
  })
}

test "a comment that ends with a lone CR doesn't hide the correction after it" with scenarios {
  with_tool(() => {
    write_file("late", "# Late\rB correction 2027-04-01 400 mm\r")
    expect run_command("{options} courses sensors late")
      == CommandResult { stdout: corrected_table }
  })
}

test "a comment that ends with a lone CR doesn't hide a basin's stations" with scenarios {
  with_tool(() => {
    write_file("basins", "Animas = A\nDolores = B D\n# Added\rAnimas = B C\r")
    expect run_command("{options} courses sensors") == CommandResult { stdout: usual_table }
  })
}

test "a byte-order mark where two basins files were joined doesn't split a basin" with scenarios {
  with_tool(() => {
    write_file("basins", "\u{feff}Animas = A\nDolores = B D\n" + "\u{feff}Animas = B C\n")
    expect run_command("{options} courses sensors") == CommandResult { stdout: usual_table }
  })
}

test "rejected lines are reported and change nothing, and the rest are used" with scenarios {
  with_tool(() => {
    write_file(
      "late",
      "\nC median 04-01 -99 mm\nB correction 2027-04-01 400 mm\nA correction 2027-04-01 3",
    )
    expect run_command("{options} courses sensors late") == CommandResult {
      exit_code: 1,
      stdout: corrected_table,
      stderr: """
        snowpack: late:2: the amount must be a whole number of millimetres, from 0 to 2^63 - 1
        snowpack: late:4: expected STATION KIND DATE AMOUNT mm, or STATION withdrawn DATE

        """,
    }
  })
}

test "stations that are in no basin are named, and an empty file is fine" with scenarios {
  with_tool(() => {
    write_file("far", "b correction 2027-04-01 1 mm\nY median 04-01 1 mm\nY median 04-01 2 mm")
    write_file("empty", "")
    expect run_command("{options} courses sensors far empty")
      == CommandResult { stdout: usual_table, stderr: "snowpack: far: in no basin: b Y\n" }
  })
}

test "there's no table if a file is missing, or the basins file is wrong" with scenarios {
  with_tool(() => {
    expect run_command("{options} courses lost") == refusal("lost: no such file or folder")
    write_file("basins", "Animas = A\nDolores B")
    expect run_command("{options} courses") == refusal("basins:2: expected BASIN = STATION...")
    write_file("basins", "# none yet")
    expect run_command("{options} courses") == refusal("basins: it names no basin")
  })
}

test "a lone dash isn't a station, since the table uses it for no stations" with scenarios {
  with_tool(() => {
    write_file("basins", "Gila = -")
    write_file("unnamed", "- current 2027-04-01 50 mm\n- median 04-01 100 mm")
    result = run_command("{options} unnamed")
    expect result.stdout == "" and result.exit_code == 2
    expect result.stderr.starts_with("snowpack: basins:1: a station id ")
  })
}

test "the command needs a real date, the basins and a network" with scenarios {
  arguments = each(options, "--basins basins courses", "--date 2027-02-29 --basins basins courses")
  with_tool(() => {
    result = run_command(arguments)
    expect result.exit_code == 2 and result.stdout == ""
  })
}

// March and April differ here, as do the north and the south, so it shows which was used.
fn with_two_months(scene: fn()) {
  with_tool(() => {
    write_file("north", "Animas = A\n")
    write_file("south", "Gila = B\n")
    write_file("basins", "Animas = A\nGila = B\n")
    write_file(
      "records",
      """
        A median 04-01 400 mm
        A current 2027-04-01 410 mm
        A median 03-01 300 mm
        A current 2027-03-01 150 mm
        B median 04-01 100 mm
        B current 2027-04-01 50 mm

        """,
    )
    scene()
  })
}

test "an option that's given more than once is refused by name" with scenarios {
  (option, arguments) = each(
    ("--basins", "--date 2027-04-01 --basins north --basins south records"),
    ("--basins", "--basins basins records --date 2027-04-01 --basins=basins"),
    ("--basins", "--basins=north --basins=south --basins=basins --date 2027-04-01 records"),
    ("--date", "--date 2027-04-01 --date 2027-03-01 --basins basins records"),
    ("--date", "--date=2027-04-01 --basins basins records --date 2027-04-01"),
    ("--date", "--date 2027-02-30 --date 2027-04-01 --basins basins records"),
    ("--date", "records --date=2027-04-01 records --date=2027-02-30 records --basins basins"),
  )
  with_two_months(() => {
    expect run_command(arguments) == refusal("{option} was given twice (see --help)")
  })
}

test "options may come in any order among the networks' files" with scenarios {
  with_two_months(() => {
    write_file("late", "A current 2027-04-01 200 mm\n")
    expect run_command("records --basins=basins late --date=2027-04-01") == CommandResult {
      stdout: """
        Basin   Index  Current mm  Median mm  Counted  Left out
        Animas    50%         200        400  A        -
        Gila      50%          50        100  B        -

        """,
      stderr: "snowpack: A: different current values for 2027-04-01\n",
    }
  })
}

test "a network's file that's named twice counts at each place" with scenarios {
  with_two_months(() => {
    write_file("late", "A current 2027-04-01 200 mm\n")
    expect run_command("{options} records late records") == CommandResult {
      stdout: """
        Basin   Index  Current mm  Median mm  Counted  Left out
        Animas   103%         410        400  A        -
        Gila      50%          50        100  B        -

        """,
      stderr: "snowpack: A: different current values for 2027-04-01\n",
    }
  })
}

test "a file that's named twice has its lines reported under each name" with scenarios {
  with_tool(() => {
    write_file("late", "B withdrawn\nY median 04-01 1 mm\n")
    expect run_command("{options} late courses ./late sensors") == CommandResult {
      exit_code: 1,
      stdout: usual_table,
      stderr: """
        snowpack: late:1: expected STATION KIND DATE AMOUNT mm, or STATION withdrawn DATE
        snowpack: late: in no basin: Y
        snowpack: ./late:1: expected STATION KIND DATE AMOUNT mm, or STATION withdrawn DATE
        snowpack: ./late: in no basin: Y

        """,
    }
  })
}

test "a window that isn't a whole number from 0 to 15, or is repeated, is refused" with scenarios {
  (within, message) = each(
    ("--within 16", "--within: must be a whole number from 0 to 15"),
    ("--within -1", "--within: must be a whole number from 0 to 15"),
    ("--within 1.5", "--within has to be an integer"),
    ("--within=", "--within has to be an integer"),
    ("--within 3 --within=3", "--within was given twice"),
    ("--within 0 --within 3", "--within was given twice"),
  )
  with_two_months(() => {
    expect run_command("{options} {within} records") == refusal("{message} (see --help)")
  })
}

test "the help lists the window" with scenarios {
  with_tool(() => {
    result = run_command("--help")
    expect result.exit_code == 0 and result.stdout.contains("--within DAYS")
  })
}

test "a table that can't be written is reported" with scenarios {
  with_tool(() => {
    process = start_command("{options} courses")
    process.close_output()
    expect process.wait_for_exit(1m) == 3
  })
}

test "whatever fails, and in any order of tasks, the table is right or isn't printed"
    with scenarios {
  with_tool(() => {
    write_file("late", "B correction 2027-04-01 400 mm")
    result = simulate(() => run_command("{options} courses late sensors"))
    match result.exit_code {
      0 => expect result == CommandResult { stdout: corrected_table }
      2 => expect result.stdout == "" and result.stderr.starts_with("snowpack: ")
      3 => expect result.stdout == "" and result.stderr.contains("the table is incomplete")

      // The simulator killed it.
      else => expect result.exit_code == 137 and result.stdout == ""
    }
  })
}

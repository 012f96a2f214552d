// These tests run the real main on a simulated machine.
import server/scenarios { CommandResult, run_command, start_command, write_file }
import ./end_to_end/machine { options, refusal, with_files }

const basins = """
  Animas = A B C
  Dolores = B D
  """

const courses = """
  # Snow courses
  A median 04-01 300 mm
  A median 05-01 100 mm
  A current 2027-04-01 350 mm
  A current 2026-04-01 999 mm

  C current 2027-04-01 500 mm
  """

const sensors = """
  B current 2027-04-01 470 mm
  B median 04-01 500 mm
  D median 04-01 200 mm
  D current 2027-03-31 210 mm
  """

const usual_table = """
  Basin    Index  Current mm  Median mm  Counted  Left out
  Animas    103%         820        800  A        C (no median)
                                         B
  Dolores    94%         470        500  B        D (no current value)

  """

const corrected_table = """
  Basin    Index  Current mm  Median mm  Counted  Left out
  Animas     94%         750        800  A        C (no median)
                                         B
  Dolores    80%         400        500  B        D (no current value)

  """

fn with_tool(scene: fn()) {
  with_files([("basins", basins), ("courses", courses), ("sensors", sensors)], scene)
}

test "the table uses the date's records from every network" with scenarios {
  with_tool(() => {
    expect run_command("{options} courses sensors") == CommandResult { stdout: usual_table }
  })
}

test "a correction reaches each of its basins, wherever its file is named" with scenarios {
  networks = each("courses sensors late", "late courses sensors", "late sensors late courses")
  with_tool(() => {
    write_file("late", "\u{feff}B correction 2027-04-01 400 mm\r\n")
    expect run_command("{options} {networks}") == CommandResult { stdout: corrected_table }
  })
}

test "a comment that ends with a lone CR doesn't hide the correction after it" with scenarios {
  with_tool(() => {
    write_file("late", "# Late\rB correction 2027-04-01 400 mm\r")
    expect run_command("{options} courses sensors late")
      == CommandResult { stdout: corrected_table }
  })
}

test "a comment that ends with a lone CR doesn't hide a basin's stations" with scenarios {
  with_tool(() => {
    write_file("basins", "Animas = A\nDolores = B D\n# Added\rAnimas = B C\r")
    expect run_command("{options} courses sensors") == CommandResult { stdout: usual_table }
  })
}

test "a byte-order mark where two basins files were joined doesn't split a basin" with scenarios {
  with_tool(() => {
    write_file("basins", "\u{feff}Animas = A\nDolores = B D\n" + "\u{feff}Animas = B C\n")
    expect run_command("{options} courses sensors") == CommandResult { stdout: usual_table }
  })
}

test "rejected lines are reported and change nothing, and the rest are used" with scenarios {
  with_tool(() => {
    write_file(
      "late",
      "\nC median 04-01 -99 mm\nB correction 2027-04-01 400 mm\nA correction 2027-04-01 3",
    )
    expect run_command("{options} courses sensors late") == CommandResult {
      exit_code: 1,
      stdout: corrected_table,
      stderr: """
        snowpack: late:2: the amount must be a whole number of millimetres, from 0 to 2^63 - 1
        snowpack: late:4: expected STATION KIND DATE AMOUNT mm, or STATION withdrawn DATE

        """,
    }
  })
}

test "stations that are in no basin are named, and an empty file is fine" with scenarios {
  with_tool(() => {
    write_file("far", "b correction 2027-04-01 1 mm\nY median 04-01 1 mm\nY median 04-01 2 mm")
    write_file("empty", "")
    expect run_command("{options} courses sensors far empty")
      == CommandResult { stdout: usual_table, stderr: "snowpack: far: in no basin: b Y\n" }
  })
}

test "there's no table if a file is missing, or the basins file is wrong" with scenarios {
  with_tool(() => {
    expect run_command("{options} courses lost") == refusal("lost: no such file or folder")
    write_file("basins", "Animas = A\nDolores B")
    expect run_command("{options} courses") == refusal("basins:2: expected BASIN = STATION...")
    write_file("basins", "# none yet")
    expect run_command("{options} courses") == refusal("basins: it names no basin")
  })
}

test "a lone dash isn't a station, since the table uses it for no stations" with scenarios {
  with_tool(() => {
    write_file("basins", "Gila = -")
    write_file("unnamed", "- current 2027-04-01 50 mm\n- median 04-01 100 mm")
    result = run_command("{options} unnamed")
    expect result.stdout == "" and result.exit_code == 2
    expect result.stderr.starts_with("snowpack: basins:1: a station id ")
  })
}

test "the command needs a real date, the basins and a network" with scenarios {
  arguments = each(options, "--basins basins courses", "--date 2027-02-29 --basins basins courses")
  with_tool(() => {
    result = run_command(arguments)
    expect result.exit_code == 2 and result.stdout == ""
  })
}

// March and April differ here, as do the north and the south, so it shows which was used.
fn with_two_months(scene: fn()) {
  with_tool(() => {
    write_file("north", "Animas = A\n")
    write_file("south", "Gila = B\n")
    write_file("basins", "Animas = A\nGila = B\n")
    write_file(
      "records",
      """
        A median 04-01 400 mm
        A current 2027-04-01 410 mm
        A median 03-01 300 mm
        A current 2027-03-01 150 mm
        B median 04-01 100 mm
        B current 2027-04-01 50 mm

        """,
    )
    scene()
  })
}

test "an option that's given more than once is refused by name" with scenarios {
  (option, arguments) = each(
    ("--basins", "--date 2027-04-01 --basins north --basins south records"),
    ("--basins", "--basins basins records --date 2027-04-01 --basins=basins"),
    ("--basins", "--basins=north --basins=south --basins=basins --date 2027-04-01 records"),
    ("--date", "--date 2027-04-01 --date 2027-03-01 --basins basins records"),
    ("--date", "--date=2027-04-01 --basins basins records --date 2027-04-01"),
    ("--date", "--date 2027-02-30 --date 2027-04-01 --basins basins records"),
    ("--date", "records --date=2027-04-01 records --date=2027-02-30 records --basins basins"),
  )
  with_two_months(() => {
    expect run_command(arguments) == refusal("{option} was given twice (see --help)")
  })
}

test "options may come in any order among the networks' files" with scenarios {
  with_two_months(() => {
    write_file("late", "A current 2027-04-01 200 mm\n")
    expect run_command("records --basins=basins late --date=2027-04-01") == CommandResult {
      stdout: """
        Basin   Index  Current mm  Median mm  Counted  Left out
        Animas    50%         200        400  A        -
        Gila      50%          50        100  B        -

        """,
      stderr: "snowpack: A: different current values for 2027-04-01\n",
    }
  })
}

test "a network's file that's named twice counts at each place" with scenarios {
  with_two_months(() => {
    write_file("late", "A current 2027-04-01 200 mm\n")
    expect run_command("{options} records late records") == CommandResult {
      stdout: """
        Basin   Index  Current mm  Median mm  Counted  Left out
        Animas   103%         410        400  A        -
        Gila      50%          50        100  B        -

        """,
      stderr: "snowpack: A: different current values for 2027-04-01\n",
    }
  })
}

test "a file that's named twice has its lines reported under each name" with scenarios {
  with_tool(() => {
    write_file("late", "B withdrawn\nY median 04-01 1 mm\n")
    expect run_command("{options} late courses ./late sensors") == CommandResult {
      exit_code: 1,
      stdout: usual_table,
      stderr: """
        snowpack: late:1: expected STATION KIND DATE AMOUNT mm, or STATION withdrawn DATE
        snowpack: late: in no basin: Y
        snowpack: ./late:1: expected STATION KIND DATE AMOUNT mm, or STATION withdrawn DATE
        snowpack: ./late: in no basin: Y

        """,
    }
  })
}

const two_courses = """
  07M12 median 04-01 300 mm
  07M12 current 2027-04-01 350 mm
  08M07 median 04-01 200 mm
  08M07 current 2027-04-01 190 mm
  """

const two_courses_table = """
  Basin   Index  Current mm  Median mm  Counted  Left out
  Animas   108%         540        500  07M12    -
                                        08M07

  """

// The forecaster keeps the withdrawals in a file named mine.
fn with_withdrawals(mine: Str, scene: fn()) {
  with_tool(() => {
    write_file("basins", "Animas = 07M12 08M07\n")
    write_file("courses", two_courses)
    write_file("mine", mine)
    scene()
  })
}

test "a withdrawn station is left out of each of its basins" with scenarios {
  with_withdrawals("713:CO:SNTL  withdrawn  2027-04-01\n", () => {
    write_file("basins", "Animas = 07M12 713:CO:SNTL\nDolores = 713:CO:SNTL 08M07\n")
    write_file(
      "automated",
      """
        713:CO:SNTL median 04-01 500 mm
        713:CO:SNTL current 2027-04-01 9999 mm
        """,
    )
    expect run_command("{options} courses automated mine") == CommandResult {
      stdout: """
        Basin    Index  Current mm  Median mm  Counted  Left out
        Animas    117%         350        300  07M12    713:CO:SNTL (withdrawn)
        Dolores    95%         190        200  08M07    713:CO:SNTL (withdrawn)

        """,
    }
  })
}

test "nothing that's written later undoes a withdrawal, not even a second one" with scenarios {
  with_withdrawals("713:CO:SNTL withdrawn 2027-04-01\n".repeat(2), () => {
    write_file("basins", "Gila = 713:CO:SNTL\n")
    write_file(
      "automated",
      """
        713:CO:SNTL current 2027-04-01 9999 mm
        713:CO:SNTL correction 2027-04-01 470 mm
        713:CO:SNTL median 04-01 500 mm
        """,
    )
    expect run_command("{options} mine automated") == CommandResult {
      stdout: """
        Basin  Index  Current mm  Median mm  Counted  Left out
        Gila       -           0          0  -        713:CO:SNTL (withdrawn)

        """,
    }
  })
}

test "a withdrawn station doesn't fall back on a farther day" with scenarios {
  with_tool(() => {
    write_file("basins", "Animas = 07M12 713:CO:SNTL 08M07\n")
    write_file(
      "courses",
      """
        07M12 median 04-01 300 mm
        07M12 current 2027-03-29 330 mm
        08M07 median 04-01 200 mm
        08M07 current 2027-03-27 1900 mm
        08M07 withdrawn 2027-03-27
        """,
    )
    write_file(
      "automated",
      """
        713:CO:SNTL median 04-01 500 mm
        713:CO:SNTL current 2027-03-31 8800 mm
        713:CO:SNTL current 2027-04-01 9999 mm
        713:CO:SNTL withdrawn 2027-04-01
        """,
    )
    expect run_command("{options} --within 5 courses automated") == CommandResult {
      stdout: """
        Basin   Index  Current mm  Median mm  Counted             Left out
        Animas   110%         330        300  07M12 (2027-03-29)  713:CO:SNTL (withdrawn)
                                                                  08M07 (withdrawn)

        """,
    }
  })
}

test "a withdrawal for a day outside the window does nothing" with scenarios {
  with_withdrawals("07M12 withdrawn 2026-04-01\n08M07 withdrawn 2027-02-01\n", () => {
    expect run_command("{options} courses mine") == CommandResult { stdout: two_courses_table }
  })
}

// This is rule 2 of NOTES.md.
test "widening the window to take in a withdrawal doesn't drop a counted station" with scenarios {
  within = each(0, 2, 3, 15)
  warning = "snowpack: 07M12: counts by 2027-04-01, though withdrawn for a farther day\n"
  with_withdrawals("07M12 withdrawn 2027-03-29\n", () => {
    expect run_command("{options} --within {within} courses mine")
      == CommandResult { stdout: two_courses_table, stderr: if within >= 3 { warning } else { "" } }
  })
}

test "a station that counts despite a withdrawal is named once for all its basins" with scenarios {
  with_withdrawals("A withdrawn 2027-03-29\n", () => {
    write_file("basins", "Animas = A B\nDolores = A\n")
    write_file(
      "automated",
      """
        A median 04-01 500 mm
        A current 2027-03-29 9999 mm
        A current 2027-03-30 9999 mm
        A current 2027-03-31 9999 mm
        A current 2027-04-01 9999 mm
        B median 04-01 300 mm
        B current 2027-04-01 330 mm
        """,
    )
    expect run_command("{options} --within 5 automated mine") == CommandResult {
      stdout: """
        Basin    Index  Current mm  Median mm  Counted  Left out
        Animas   1291%       10329        800  A        -
                                               B
        Dolores  2000%        9999        500  A        -

        """,
      stderr: "snowpack: A: counts by 2027-04-01, though withdrawn for a farther day\n",
    }
  })
}

test "a withdrawal's warning has the day that counts, and none comes if it worked" with scenarios {
  with_withdrawals("A withdrawn 2027-04-03\nB withdrawn 2027-04-02\n", () => {
    write_file("basins", "Animas = A B\n")
    write_file(
      "courses",
      """
        A median 04-01 200 mm
        A current 2027-03-31 190 mm
        B median 04-01 100 mm
        B current 2027-03-31 900 mm
        """,
    )
    expect run_command("{options} --within 3 mine courses") == CommandResult {
      stdout: """
        Basin   Index  Current mm  Median mm  Counted         Left out
        Animas    95%         190        200  A (2027-03-31)  B (withdrawn)

        """,
      stderr: "snowpack: A: counts by 2027-03-31, though withdrawn for a farther day\n",
    }
  })
}

test "the reason is withdrawn, even if the station also lacks a value or a median" with scenarios {
  mine = "A1 withdrawn 2027-04-01\nB2 withdrawn 2027-04-01\nC3 withdrawn 2027-04-01\n"
  with_withdrawals(mine, () => {
    write_file("basins", "Gila = 07M12 A1 B2 C3 D4\n")
    write_file(
      "courses",
      """
        07M12 median 04-01 300 mm
        07M12 current 2027-04-01 350 mm
        A1 current 2027-04-01 40 mm
        B2 median 04-01 50 mm
        """,
    )
    expect run_command("{options} courses mine") == CommandResult {
      stdout: """
        Basin  Index  Current mm  Median mm  Counted  Left out
        Gila    117%         350        300  07M12    A1 (withdrawn)
                                                      B2 (withdrawn)
                                                      C3 (withdrawn)
                                                      D4 (no current value or median)

        """,
    }
  })
}

test "a bad withdrawal is rejected, and takes no station out" with scenarios {
  mine = """
    07M12 withdrawn 04-01
    07M12 withdrawn 2027-02-30
    07M12 withdrawn
    07M12 withdrawn 2027-04-01 0 mm
    08M07 withdrawn 2027-04-01
    """
  with_withdrawals(mine, () => {
    expect run_command("{options} courses mine") == CommandResult {
      exit_code: 1,
      stdout: """
        Basin   Index  Current mm  Median mm  Counted  Left out
        Animas   117%         350        300  07M12    08M07 (withdrawn)

        """,
      stderr: """
        snowpack: mine:1: the date must be a real one, written YYYY-MM-DD
        snowpack: mine:2: the date must be a real one, written YYYY-MM-DD
        snowpack: mine:3: expected STATION KIND DATE AMOUNT mm, or STATION withdrawn DATE
        snowpack: mine:4: expected STATION KIND DATE AMOUNT mm, or STATION withdrawn DATE

        """,
    }
  })
}

test "a withdrawal for a station that's in no basin is named" with scenarios {
  with_withdrawals("08N07 withdrawn 2027-04-01\n", () => {
    expect run_command("{options} courses mine")
      == CommandResult { stdout: two_courses_table, stderr: "snowpack: mine: in no basin: 08N07\n" }
  })
}

test "the later of two networks wins an id that they share, with a warning" with scenarios {
  with_tool(() => {
    write_file("basins", "Dolores = 713\n")
    write_file("automated", "713 median 04-01 500 mm\n713 current 2027-04-01 470 mm\n")
    write_file("state", "713 current 2027-04-01 40 mm\n")
    expect run_command("{options} automated state") == CommandResult {
      stdout: """
        Basin    Index  Current mm  Median mm  Counted  Left out
        Dolores     8%          40        500  713      -

        """,
      stderr: "snowpack: 713: different current values for 2027-04-01\n",
    }
  })
}

test "a different value in one file is noticed, though the first and last agree" with scenarios {
  with_tool(() => {
    write_file("basins", "Animas = A\n")
    write_file(
      "courses",
      """
        A median 04-01 400 mm
        A current 2027-03-30 300 mm
        A current 2027-03-30 30 mm
        A current 2027-03-30 300 mm
        """,
    )
    expect run_command("{options} --within 2 courses") == CommandResult {
      stdout: """
        Basin   Index  Current mm  Median mm  Counted         Left out
        Animas    75%         300        400  A (2027-03-30)  -

        """,
      stderr: "snowpack: A: different current values for 2027-03-30\n",
    }
  })
}

test "only the uncorrected values of the day that counts can differ" with scenarios {
  lines = each(
    "07M12 current 2027-04-01 0350 mm",
    "07M12 median 04-01 1 mm",
    "07M12 current 2027-03-31 1 mm\n07M12 current 2027-03-31 2 mm",
    "07M12 current 2027-04-01 1 mm\n07M12 correction 2027-04-01 350 mm",
    "07M12 correction 2027-04-01 1 mm\n07M12 correction 2027-04-01 350 mm",
  )
  with_withdrawals(lines, () => {
    expect run_command("{options} --within 1 mine courses")
      == CommandResult { stdout: two_courses_table }
  })
}

test "a station may get both warnings, and one that's left out gets neither" with scenarios {
  networks = each("courses mine", "mine courses")
  mine = """
    07M12 withdrawn 2027-04-02
    07M12 current 2027-04-01 1 mm
    08M07 withdrawn 2027-04-01
    08M07 current 2027-04-01 1 mm
    """
  with_withdrawals(mine, () => {
    write_file("basins", "Animas = 07M12 08M07\nDolores = 08M07 07M12\n")
    result = run_command("{options} --within 1 {networks}")
    expect result.exit_code == 0
    expect result.stderr == """
      snowpack: 07M12: counts by 2027-04-01, though withdrawn for a farther day
      snowpack: 07M12: different current values for 2027-04-01

      """
  })
}

test "a window that isn't a whole number from 0 to 15, or is repeated, is refused" with scenarios {
  (within, message) = each(
    ("--within 16", "--within: must be a whole number from 0 to 15"),
    ("--within -1", "--within: must be a whole number from 0 to 15"),
    ("--within 1.5", "--within has to be an integer"),
    ("--within=", "--within has to be an integer"),
    ("--within 3 --within=3", "--within was given twice"),
    ("--within 0 --within 3", "--within was given twice"),
  )
  with_two_months(() => {
    expect run_command("{options} {within} records") == refusal("{message} (see --help)")
  })
}

test "the help lists the window" with scenarios {
  with_tool(() => {
    result = run_command("--help")
    expect result.exit_code == 0 and result.stdout.contains("--within DAYS")
  })
}

test "a table that can't be written is reported" with scenarios {
  with_tool(() => {
    process = start_command("{options} courses")
    process.close_output()
    expect process.wait_for_exit(1m) == 3
  })
}

test "whatever fails, and in any order of tasks, the table is right or isn't printed"
    with scenarios {
  with_tool(() => {
    write_file("late", "B correction 2027-04-01 400 mm")
    result = simulate(() => run_command("{options} courses late sensors"))
    match result.exit_code {
      0 => expect result == CommandResult { stdout: corrected_table }
      2 => expect result.stdout == "" and result.stderr.starts_with("snowpack: ")
      3 => expect result.stdout == "" and result.stderr.contains("the table is incomplete")

      // The simulator killed it.
      else => expect result.exit_code == 137 and result.stdout == ""
    }
  })
}

// These tests run the real main on a simulated machine.
import file_details
import sim
import server/scenarios { CommandResult, main_host, run_command, start_command, write_file }
import ./model { Entry, Listing, Query, Site, Word }

const options = "--date 2027-04-01 --basins basins"

const basins = """
  Animas = A B C
  Dolores = B D
  """

const courses = """
  # Snow courses
  A median 04-01 300 mm
  A median 05-01 100 mm
  A current 2027-04-01 350 mm
  A current 2026-04-01 999 mm

  C current 2027-04-01 500 mm
  """

const sensors = """
  B current 2027-04-01 470 mm
  B median 04-01 500 mm
  D median 04-01 200 mm
  D current 2027-03-31 210 mm
  """

const usual_table = """
  Basin    Index  Current mm  Median mm  Counted  Left out
  Animas    103%         820        800  A        C (no median)
                                         B
  Dolores    94%         470        500  B        D (no current value)

  """

const corrected_table = """
  Basin    Index  Current mm  Median mm  Counted  Left out
  Animas     94%         750        800  A        C (no median)
                                         B
  Dolores    80%         400        500  B        D (no current value)

  """

fn with_tool(scene: fn()) {
  files = [("basins", basins), ("courses", courses), ("sensors", sensors)]
  scenarios.run(main, autostart: false, files: files.map(x => (x.0, x.1.bytes)), scene)
}

fn refusal(message: Str) -> CommandResult {
  CommandResult { exit_code: 2, stderr: "snowpack: {message}\n" }
}

test "the table uses the date's records from every network" with scenarios {
  with_tool(() => {
    expect run_command("{options} courses sensors") == CommandResult { stdout: usual_table }
  })
}

test "a correction reaches each of its basins, wherever its file is named" with scenarios {
  networks = each("courses sensors late", "late courses sensors", "late sensors late courses")
  with_tool(() => {
    write_file("late", "\u{feff}B correction 2027-04-01 400 mm\r\n")
    expect run_command("{options} {networks}") == CommandResult { stdout: corrected_table }
  })
}

test "a comment that ends with a lone CR doesn't hide the correction after it" with scenarios {
  with_tool(() => {
    write_file("late", "# Late\rB correction 2027-04-01 400 mm\r")
    expect run_command("{options} courses sensors late")
      == CommandResult { stdout: corrected_table }
  })
}

test "a comment that ends with a lone CR doesn't hide a basin's stations" with scenarios {
  with_tool(() => {
    write_file("basins", "Animas = A\nDolores = B D\n# Added\rAnimas = B C\r")
    expect run_command("{options} courses sensors") == CommandResult { stdout: usual_table }
  })
}

test "a byte-order mark where two basins files were joined doesn't split a basin" with scenarios {
  with_tool(() => {
    write_file("basins", "\u{feff}Animas = A\nDolores = B D\n" + "\u{feff}Animas = B C\n")
    expect run_command("{options} courses sensors") == CommandResult { stdout: usual_table }
  })
}

test "rejected lines are reported and change nothing, and the rest are used" with scenarios {
  with_tool(() => {
    write_file(
      "late",
      "\nC median 04-01 -99 mm\nB correction 2027-04-01 400 mm\nA correction 2027-04-01 3",
    )
    expect run_command("{options} courses sensors late") == CommandResult {
      exit_code: 1,
      stdout: corrected_table,
      stderr: """
        snowpack: late:2: the amount must be a whole number of millimetres, from 0 to 2^63 - 1
        snowpack: late:4: expected STATION KIND DATE AMOUNT mm, or STATION withdrawn DATE

        """,
    }
  })
}

test "stations that are in no basin are named, and an empty file is fine" with scenarios {
  with_tool(() => {
    write_file("far", "b correction 2027-04-01 1 mm\nY median 04-01 1 mm\nY median 04-01 2 mm")
    write_file("empty", "")
    expect run_command("{options} courses sensors far empty")
      == CommandResult { stdout: usual_table, stderr: "snowpack: far: in no basin: b Y\n" }
  })
}

test "there's no table if a file is missing, or the basins file is wrong" with scenarios {
  with_tool(() => {
    expect run_command("{options} courses lost") == refusal("lost: no such file or folder")
    write_file("basins", "Animas = A\nDolores B")
    expect run_command("{options} courses") == refusal("basins:2: expected BASIN = STATION...")
    write_file("basins", "# none yet")
    expect run_command("{options} courses") == refusal("basins: it names no basin")
  })
}

test "a lone dash isn't a station, since the table uses it for no stations" with scenarios {
  with_tool(() => {
    write_file("basins", "Gila = -")
    write_file("unnamed", "- current 2027-04-01 50 mm\n- median 04-01 100 mm")
    result = run_command("{options} unnamed")
    expect result.stdout == "" and result.exit_code == 2
    expect result.stderr.starts_with("snowpack: basins:1: a station id ")
  })
}

test "the command needs a real date, the basins and a network" with scenarios {
  arguments = each(options, "--basins basins courses", "--date 2027-02-29 --basins basins courses")
  with_tool(() => {
    result = run_command(arguments)
    expect result.exit_code == 2 and result.stdout == ""
  })
}

// March and April differ here, as do the north and the south, so it shows which was used.
fn with_two_months(scene: fn()) {
  with_tool(() => {
    write_file("north", "Animas = A\n")
    write_file("south", "Gila = B\n")
    write_file("basins", "Animas = A\nGila = B\n")
    write_file(
      "records",
      """
        A median 04-01 400 mm
        A current 2027-04-01 410 mm
        A median 03-01 300 mm
        A current 2027-03-01 150 mm
        B median 04-01 100 mm
        B current 2027-04-01 50 mm

        """,
    )
    scene()
  })
}

test "an option that's given more than once is refused by name" with scenarios {
  (option, arguments) = each(
    ("--basins", "--date 2027-04-01 --basins north --basins south records"),
    ("--basins", "--basins basins records --date 2027-04-01 --basins=basins"),
    ("--basins", "--basins=north --basins=south --basins=basins --date 2027-04-01 records"),
    ("--date", "--date 2027-04-01 --date 2027-03-01 --basins basins records"),
    ("--date", "--date=2027-04-01 --basins basins records --date 2027-04-01"),
    ("--date", "--date 2027-02-30 --date 2027-04-01 --basins basins records"),
    ("--date", "records --date=2027-04-01 records --date=2027-02-30 records --basins basins"),
  )
  with_two_months(() => {
    expect run_command(arguments) == refusal("{option} was given twice (see --help)")
  })
}

test "options may come in any order among the networks' files" with scenarios {
  with_two_months(() => {
    write_file("late", "A current 2027-04-01 200 mm\n")
    expect run_command("records --basins=basins late --date=2027-04-01") == CommandResult {
      stdout: """
        Basin   Index  Current mm  Median mm  Counted  Left out
        Animas    50%         200        400  A        -
        Gila      50%          50        100  B        -

        """,
      stderr: "snowpack: A: different current values for 2027-04-01\n",
    }
  })
}

test "a network's file that's named twice counts at each place" with scenarios {
  with_two_months(() => {
    write_file("late", "A current 2027-04-01 200 mm\n")
    expect run_command("{options} records late records") == CommandResult {
      stdout: """
        Basin   Index  Current mm  Median mm  Counted  Left out
        Animas   103%         410        400  A        -
        Gila      50%          50        100  B        -

        """,
      stderr: "snowpack: A: different current values for 2027-04-01\n",
    }
  })
}

test "a file that's named twice has its lines reported under each name" with scenarios {
  with_tool(() => {
    write_file("late", "B withdrawn\nY median 04-01 1 mm\n")
    expect run_command("{options} late courses ./late sensors") == CommandResult {
      exit_code: 1,
      stdout: usual_table,
      stderr: """
        snowpack: late:1: expected STATION KIND DATE AMOUNT mm, or STATION withdrawn DATE
        snowpack: late: in no basin: Y
        snowpack: ./late:1: expected STATION KIND DATE AMOUNT mm, or STATION withdrawn DATE
        snowpack: ./late: in no basin: Y

        """,
    }
  })
}

// One course was surveyed five days early, one six days early and one five days late.
fn with_surveys(scene: fn()) {
  with_tool(() => {
    write_file(
      "basins",
      """
        Animas = 07M12 713:CO:SNTL 07M30
        Dolores = 713:CO:SNTL 08M07
        """,
    )
    write_file(
      "courses",
      """
        07M12 median 04-01 300 mm
        07M12 current 2027-03-27 350 mm
        07M30 median 04-01 200 mm
        07M30 current 2027-03-26 250 mm
        08M07 median 04-01 100 mm
        08M07 current 2027-04-06 130 mm
        """,
    )
    write_file(
      "automated",
      """
        713:CO:SNTL median 03-31 498 mm
        713:CO:SNTL median 04-01 500 mm
        713:CO:SNTL current 2027-03-31 465 mm
        713:CO:SNTL current 2027-04-01 470 mm
        713:CO:SNTL current 2027-04-02 480 mm
        """,
    )
    scene()
  })
}

test "a value that was measured in the window counts, and its day is shown" with scenarios {
  with_surveys(() => {
    expect run_command("{options} --within 5 courses automated") == CommandResult {
      stdout: """
        Basin    Index  Current mm  Median mm  Counted             Left out
        Animas    103%         820        800  07M12 (2027-03-27)  07M30 (no current value)
                                               713:CO:SNTL
        Dolores   100%         600        600  713:CO:SNTL         -
                                               08M07 (2027-04-06)

        """,
    }
  })
}

test "with no window, or one of 0 days, only the date counts" with scenarios {
  within = each("", " --within 0")
  with_surveys(() => {
    expect run_command("{options}{within} courses automated") == CommandResult {
      stdout: """
        Basin    Index  Current mm  Median mm  Counted      Left out
        Animas     94%         470        500  713:CO:SNTL  07M12 (no current value)
                                                            07M30 (no current value)
        Dolores    94%         470        500  713:CO:SNTL  08M07 (no current value)

        """,
    }
  })
}

test "a station counts by its nearest day, the same in every basin" with scenarios {
  with_tool(() => {
    write_file("basins", "Tie = A\nNearer = B\nCorrected = C\nAll = A B C\n")
    write_file(
      "first",
      """
        A current 2027-03-30 100 mm
        B correction 2027-03-29 50 mm
        B median 03-29 90 mm
        C correction 2027-03-31 210 mm
        """,
    )
    write_file(
      "second",
      """
        A correction 2027-04-03 300 mm
        B current 2027-04-02 80 mm
        C current 2027-03-31 999 mm
        A median 04-01 200 mm
        B median 04-01 100 mm
        C median 04-01 200 mm
        """,
    )
    expect run_command("{options} --within 3 first second") == CommandResult {
      stdout: """
        Basin      Index  Current mm  Median mm  Counted         Left out
        Tie          50%         100        200  A (2027-03-30)  -
        Nearer       80%          80        100  B (2027-04-02)  -
        Corrected   105%         210        200  C (2027-03-31)  -
        All          78%         390        500  A (2027-03-30)  -
                                                 B (2027-04-02)
                                                 C (2027-03-31)

        """,
    }
  })
}

test "a value takes its own day's median or the date's, and no other" with scenarios {
  with_tool(() => {
    write_file("basins", "Own = A\nFarther = B\nNone = C D E\n")
    write_file(
      "values",
      """
        A median 04-01 400 mm
        A current 2027-03-29 190 mm
        B current 2027-04-01 70 mm
        B current 2027-03-30 60 mm
        C current 2027-03-29 10 mm
        """,
    )
    write_file(
      "medians",
      """
        A median 03-29 370 mm
        A median 03-29 380 mm
        B median 03-30 80 mm
        C median 03-30 20 mm
        D median 03-31 30 mm
        E median 04-01 40 mm
        E current 2027-04-05 45 mm
        """,
    )
    expect run_command("{options} --within 3 values medians") == CommandResult {
      stdout: """
        Basin    Index  Current mm  Median mm  Counted         Left out
        Own        50%         190        380  A (2027-03-29)  -
        Farther    75%          60         80  B (2027-03-30)  -
        None         -           0          0  -               C (no median)
                                                               D (no current value or median)
                                                               E (no current value)

        """,
    }
  })
}

test "a window reaches back into the old year" with scenarios {
  with_tool(() => {
    write_file("basins", "Animas = A B\n")
    write_file(
      "records",
      """
        A current 2026-12-28 90 mm
        A median 12-28 120 mm
        A median 01-01 130 mm
        B current 2027-12-30 70 mm
        B current 2026-01-02 75 mm
        B median 01-01 100 mm
        STRAY current 2026-12-30 5 mm
        """,
    )
    expect run_command("--date 2027-01-01 --within 4 --basins basins records") == CommandResult {
      stdout: """
        Basin   Index  Current mm  Median mm  Counted         Left out
        Animas    75%          90        120  A (2026-12-28)  B (no current value)

        """,
      stderr: "snowpack: records: in no basin: STRAY\n",
    }
  })
}

test "February 29 is one of a leap year's days" with scenarios {
  with_tool(() => {
    write_file("basins", "Animas = A B\n")
    write_file(
      "records",
      """
        A current 2028-02-28 200 mm
        A median 03-01 250 mm
        B current 2028-02-29 0 mm
        B median 02-28 30 mm
        B median 03-01 40 mm
        """,
    )
    expect run_command("--date 2028-03-01 --within 1 --basins basins records") == CommandResult {
      stdout: """
        Basin   Index  Current mm  Median mm  Counted         Left out
        Animas     0%           0         40  B (2028-02-29)  A (no current value)

        """,
    }
  })
}

const two_courses = """
  07M12 median 04-01 300 mm
  07M12 current 2027-04-01 350 mm
  08M07 median 04-01 200 mm
  08M07 current 2027-04-01 190 mm
  """

const two_courses_table = """
  Basin   Index  Current mm  Median mm  Counted  Left out
  Animas   108%         540        500  07M12    -
                                        08M07

  """

// The forecaster keeps the withdrawals in a file named mine.
fn with_withdrawals(mine: Str, scene: fn()) {
  with_tool(() => {
    write_file("basins", "Animas = 07M12 08M07\n")
    write_file("courses", two_courses)
    write_file("mine", mine)
    scene()
  })
}

test "a withdrawn station is left out of each of its basins" with scenarios {
  with_withdrawals("713:CO:SNTL  withdrawn  2027-04-01\n", () => {
    write_file("basins", "Animas = 07M12 713:CO:SNTL\nDolores = 713:CO:SNTL 08M07\n")
    write_file(
      "automated",
      """
        713:CO:SNTL median 04-01 500 mm
        713:CO:SNTL current 2027-04-01 9999 mm
        """,
    )
    expect run_command("{options} courses automated mine") == CommandResult {
      stdout: """
        Basin    Index  Current mm  Median mm  Counted  Left out
        Animas    117%         350        300  07M12    713:CO:SNTL (withdrawn)
        Dolores    95%         190        200  08M07    713:CO:SNTL (withdrawn)

        """,
    }
  })
}

test "nothing that's written later undoes a withdrawal, not even a second one" with scenarios {
  with_withdrawals("713:CO:SNTL withdrawn 2027-04-01\n".repeat(2), () => {
    write_file("basins", "Gila = 713:CO:SNTL\n")
    write_file(
      "automated",
      """
        713:CO:SNTL current 2027-04-01 9999 mm
        713:CO:SNTL correction 2027-04-01 470 mm
        713:CO:SNTL median 04-01 500 mm
        """,
    )
    expect run_command("{options} mine automated") == CommandResult {
      stdout: """
        Basin  Index  Current mm  Median mm  Counted  Left out
        Gila       -           0          0  -        713:CO:SNTL (withdrawn)

        """,
    }
  })
}

test "a withdrawn station doesn't fall back on a farther day" with scenarios {
  with_tool(() => {
    write_file("basins", "Animas = 07M12 713:CO:SNTL 08M07\n")
    write_file(
      "courses",
      """
        07M12 median 04-01 300 mm
        07M12 current 2027-03-29 330 mm
        08M07 median 04-01 200 mm
        08M07 current 2027-03-27 1900 mm
        08M07 withdrawn 2027-03-27
        """,
    )
    write_file(
      "automated",
      """
        713:CO:SNTL median 04-01 500 mm
        713:CO:SNTL current 2027-03-31 8800 mm
        713:CO:SNTL current 2027-04-01 9999 mm
        713:CO:SNTL withdrawn 2027-04-01
        """,
    )
    expect run_command("{options} --within 5 courses automated") == CommandResult {
      stdout: """
        Basin   Index  Current mm  Median mm  Counted             Left out
        Animas   110%         330        300  07M12 (2027-03-29)  713:CO:SNTL (withdrawn)
                                                                  08M07 (withdrawn)

        """,
    }
  })
}

test "a withdrawal for a day outside the window does nothing" with scenarios {
  with_withdrawals("07M12 withdrawn 2026-04-01\n08M07 withdrawn 2027-02-01\n", () => {
    expect run_command("{options} courses mine") == CommandResult { stdout: two_courses_table }
  })
}

// This is rule 2 of NOTES.md.
test "widening the window to take in a withdrawal doesn't drop a counted station" with scenarios {
  within = each(0, 2, 3, 15)
  warning = "snowpack: 07M12: counts by 2027-04-01, though withdrawn for a farther day\n"
  with_withdrawals("07M12 withdrawn 2027-03-29\n", () => {
    expect run_command("{options} --within {within} courses mine")
      == CommandResult { stdout: two_courses_table, stderr: if within >= 3 { warning } else { "" } }
  })
}

test "a station that counts despite a withdrawal is named once for all its basins" with scenarios {
  with_withdrawals("A withdrawn 2027-03-29\n", () => {
    write_file("basins", "Animas = A B\nDolores = A\n")
    write_file(
      "automated",
      """
        A median 04-01 500 mm
        A current 2027-03-29 9999 mm
        A current 2027-03-30 9999 mm
        A current 2027-03-31 9999 mm
        A current 2027-04-01 9999 mm
        B median 04-01 300 mm
        B current 2027-04-01 330 mm
        """,
    )
    expect run_command("{options} --within 5 automated mine") == CommandResult {
      stdout: """
        Basin    Index  Current mm  Median mm  Counted  Left out
        Animas   1291%       10329        800  A        -
                                               B
        Dolores  2000%        9999        500  A        -

        """,
      stderr: "snowpack: A: counts by 2027-04-01, though withdrawn for a farther day\n",
    }
  })
}

test "a withdrawal's warning has the day that counts, and none comes if it worked" with scenarios {
  with_withdrawals("A withdrawn 2027-04-03\nB withdrawn 2027-04-02\n", () => {
    write_file("basins", "Animas = A B\n")
    write_file(
      "courses",
      """
        A median 04-01 200 mm
        A current 2027-03-31 190 mm
        B median 04-01 100 mm
        B current 2027-03-31 900 mm
        """,
    )
    expect run_command("{options} --within 3 mine courses") == CommandResult {
      stdout: """
        Basin   Index  Current mm  Median mm  Counted         Left out
        Animas    95%         190        200  A (2027-03-31)  B (withdrawn)

        """,
      stderr: "snowpack: A: counts by 2027-03-31, though withdrawn for a farther day\n",
    }
  })
}

test "the reason is withdrawn, even if the station also lacks a value or a median" with scenarios {
  mine = "A1 withdrawn 2027-04-01\nB2 withdrawn 2027-04-01\nC3 withdrawn 2027-04-01\n"
  with_withdrawals(mine, () => {
    write_file("basins", "Gila = 07M12 A1 B2 C3 D4\n")
    write_file(
      "courses",
      """
        07M12 median 04-01 300 mm
        07M12 current 2027-04-01 350 mm
        A1 current 2027-04-01 40 mm
        B2 median 04-01 50 mm
        """,
    )
    expect run_command("{options} courses mine") == CommandResult {
      stdout: """
        Basin  Index  Current mm  Median mm  Counted  Left out
        Gila    117%         350        300  07M12    A1 (withdrawn)
                                                      B2 (withdrawn)
                                                      C3 (withdrawn)
                                                      D4 (no current value or median)

        """,
    }
  })
}

test "a bad withdrawal is rejected, and takes no station out" with scenarios {
  mine = """
    07M12 withdrawn 04-01
    07M12 withdrawn 2027-02-30
    07M12 withdrawn
    07M12 withdrawn 2027-04-01 0 mm
    08M07 withdrawn 2027-04-01
    """
  with_withdrawals(mine, () => {
    expect run_command("{options} courses mine") == CommandResult {
      exit_code: 1,
      stdout: """
        Basin   Index  Current mm  Median mm  Counted  Left out
        Animas   117%         350        300  07M12    08M07 (withdrawn)

        """,
      stderr: """
        snowpack: mine:1: the date must be a real one, written YYYY-MM-DD
        snowpack: mine:2: the date must be a real one, written YYYY-MM-DD
        snowpack: mine:3: expected STATION KIND DATE AMOUNT mm, or STATION withdrawn DATE
        snowpack: mine:4: expected STATION KIND DATE AMOUNT mm, or STATION withdrawn DATE

        """,
    }
  })
}

test "a withdrawal for a station that's in no basin is named" with scenarios {
  with_withdrawals("08N07 withdrawn 2027-04-01\n", () => {
    expect run_command("{options} courses mine")
      == CommandResult { stdout: two_courses_table, stderr: "snowpack: mine: in no basin: 08N07\n" }
  })
}

test "the later of two networks wins an id that they share, with a warning" with scenarios {
  with_tool(() => {
    write_file("basins", "Dolores = 713\n")
    write_file("automated", "713 median 04-01 500 mm\n713 current 2027-04-01 470 mm\n")
    write_file("state", "713 current 2027-04-01 40 mm\n")
    expect run_command("{options} automated state") == CommandResult {
      stdout: """
        Basin    Index  Current mm  Median mm  Counted  Left out
        Dolores     8%          40        500  713      -

        """,
      stderr: "snowpack: 713: different current values for 2027-04-01\n",
    }
  })
}

test "a different value in one file is noticed, though the first and last agree" with scenarios {
  with_tool(() => {
    write_file("basins", "Animas = A\n")
    write_file(
      "courses",
      """
        A median 04-01 400 mm
        A current 2027-03-30 300 mm
        A current 2027-03-30 30 mm
        A current 2027-03-30 300 mm
        """,
    )
    expect run_command("{options} --within 2 courses") == CommandResult {
      stdout: """
        Basin   Index  Current mm  Median mm  Counted         Left out
        Animas    75%         300        400  A (2027-03-30)  -

        """,
      stderr: "snowpack: A: different current values for 2027-03-30\n",
    }
  })
}

test "only the uncorrected values of the day that counts can differ" with scenarios {
  lines = each(
    "07M12 current 2027-04-01 0350 mm",
    "07M12 median 04-01 1 mm",
    "07M12 current 2027-03-31 1 mm\n07M12 current 2027-03-31 2 mm",
    "07M12 current 2027-04-01 1 mm\n07M12 correction 2027-04-01 350 mm",
    "07M12 correction 2027-04-01 1 mm\n07M12 correction 2027-04-01 350 mm",
  )
  with_withdrawals(lines, () => {
    expect run_command("{options} --within 1 mine courses")
      == CommandResult { stdout: two_courses_table }
  })
}

test "a station may get both warnings, and one that's left out gets neither" with scenarios {
  networks = each("courses mine", "mine courses")
  mine = """
    07M12 withdrawn 2027-04-02
    07M12 current 2027-04-01 1 mm
    08M07 withdrawn 2027-04-01
    08M07 current 2027-04-01 1 mm
    """
  with_withdrawals(mine, () => {
    write_file("basins", "Animas = 07M12 08M07\nDolores = 08M07 07M12\n")
    result = run_command("{options} --within 1 {networks}")
    expect result.exit_code == 0
    expect result.stderr == """
      snowpack: 07M12: counts by 2027-04-01, though withdrawn for a farther day
      snowpack: 07M12: different current values for 2027-04-01

      """
  })
}

test "a window that isn't a whole number from 0 to 15, or is repeated, is refused" with scenarios {
  (within, message) = each(
    ("--within 16", "--within: must be a whole number from 0 to 15"),
    ("--within -1", "--within: must be a whole number from 0 to 15"),
    ("--within 1.5", "--within has to be an integer"),
    ("--within=", "--within has to be an integer"),
    ("--within 3 --within=3", "--within was given twice"),
    ("--within 0 --within 3", "--within was given twice"),
  )
  with_two_months(() => {
    expect run_command("{options} {within} records") == refusal("{message} (see --help)")
  })
}

test "the help lists the window" with scenarios {
  with_tool(() => {
    result = run_command("--help")
    expect result.exit_code == 0 and result.stdout.contains("--within DAYS")
  })
}

test "a table that can't be written is reported" with scenarios {
  with_tool(() => {
    process = start_command("{options} courses")
    process.close_output()
    expect process.wait_for_exit(1m) == 3
  })
}

test "whatever fails, and in any order of tasks, the table is right or isn't printed"
    with scenarios {
  with_tool(() => {
    write_file("late", "B correction 2027-04-01 400 mm")
    result = simulate(() => run_command("{options} courses late sensors"))
    match result.exit_code {
      0 => expect result == CommandResult { stdout: corrected_table }
      2 => expect result.stdout == "" and result.stderr.starts_with("snowpack: ")
      3 => expect result.stdout == "" and result.stderr.contains("the table is incomplete")

      // The simulator killed it.
      else => expect result.exit_code == 137 and result.stdout == ""
    }
  })
}

// The comment is longer than a first read, so a change can come between the lines around it.
fn long_file(first: Str, last: Str) -> Text { "{first}\n{"#".repeat(5000)}\n{last}\n" }

fn values_of(millimetres: Int) -> Text {
  long_file("A current 2027-04-01 {millimetres} mm", "B current 2027-04-01 {millimetres} mm")
}

fn with_live_file(scene: fn()) {
  with_tool(() => {
    write_file("basins", "Gila = A B\n")
    write_file("medians", "A median 04-01 100 mm\nB median 04-01 100 mm\n")
    write_file("live", values_of(100))
    scene()
  })
}

test "a network's file that's overwritten during a run never gives a mixed index" with scenarios {
  operation = each(1..=40)
  with_live_file(() => {
    (result, change) = sim.pause_at_file_operation(
      operation,
      1m,
      () => run_command("{options} medians live"),
      _ => write_file("live", values_of(200)),
    )

    if operation == 40 { expect change is none }  // So no operation was left out.
    if result.exit_code == 0 {
      expect result.stdout.lines()[1].words().get(1) is some("100%" | "200%")
    } else {
      expect result == refusal("live: it changed while it was being read")
    }
  })
}

// The ways to give a file new contents. The first four write to the file itself.
type Refresh = overwrite | overwrite_keeping_time | append | shorten | move | move_keeping_backup

fn Refresh.apply(self, name: Str, earlier: Str, later: Str) {
  path: Path = "./{name}"
  main_host().run_function(() => {
    match self {
      :overwrite => write_file(name, later)
      :overwrite_keeping_time => {
        before = io.open(path).stat()
        write_file(name, later)
        file_details.set_times(path, before.modified, before.modified)
      }
      :append => write_file(name, earlier + later)
      :shorten => write_file(name, later.cut('\n').0)
      :move | :move_keeping_backup => {
        if self is :move_keeping_backup { io.rename(path, "backup") }
        write_file("download", later)
        io.rename("download", path)
      }
    }
  })
}

// Returns the result of a run with each version, and of one for each moment at which it can change.
fn results_around(
  refresh: Refresh,
  name: Str,
  earlier: Str,
  later: Str,
  networks: Str,
) -> (CommandResult, CommandResult, List<CommandResult>) {
  command = "{options} {networks}"
  refresh.apply(name, earlier, later)
  with_later = run_command(command)
  var results = List<CommandResult>()
  loop {
    write_file(name, earlier)
    (result, change) = sim.pause_at_file_operation(
      results.size + 1,
      1m,
      () => run_command(command),
      _ => refresh.apply(name, earlier, later),
    )

    if change is none { return (result, with_later, results) }
    results.push(result)
  }
}

test "however and whenever a file changes, the run uses one version or is refused" with scenarios {
  refresh = each(Refresh.all)
  (name, networks) = each(
    ("basins", "medians live"),
    ("live", "medians live"),
    ("live", "live medians live"),
    ("live", "./live medians live"),
  )
  (earlier, later) = if name == "live" {
    (values_of(100), values_of(200))
  } else {
    (long_file("Gila = A", "Salt = B"), long_file("Salt = A", "Gila = B"))
  }

  with_live_file(() => {
    (with_earlier, with_later, results) = results_around(refresh, name, earlier, later, networks)
    expect with_earlier.exit_code == 0 and with_later.exit_code == 0 and with_earlier != with_later

    // A change before the file is read gives the later version, and one after it the earlier.
    var phases = results + [with_earlier]
    phases.dedup()
    if refresh is :move | :move_keeping_backup {
      expect phases == [with_later, with_earlier]
    } else {
      expect phases
        == [with_later, refusal("{name}: it changed while it was being read"), with_earlier]
    }
  })
}

test "if one of a file's names is given a new file, neither file's lines are lost" with scenarios {
  operation = each(1..=60)
  with_live_file(() => {
    write_file("medians", "A median 04-01 100 mm\nB median 04-01 100 mm\nC median 04-01 100 mm\n")
    write_file("basins", "Gila = A B C\n")
    main_host().run_function(() => file_details.make_hard_link("live", "latest"))
    command = "{options} live medians latest"
    with_earlier = run_command(command)
    (result, change) = sim.pause_at_file_operation(
      operation,
      1m,
      () => run_command(command),
      _ => Refresh.move.apply("latest", "", "C current 2027-04-01 400 mm\n"),
    )

    if operation == 60 { expect change is none }  // So no operation was left out.
    with_later = run_command(command)
    expect [with_earlier, with_later, refusal("latest: it changed while it was being read")].has(
      result
    )
  })
}

table LineEnd | text: Str {
  lf          | "\n"
  cr_lf       | "\r\n"
  cr          | "\r"
}

type LineEnds = List<LineEnd> where it.size > 0

// Takes the line ends in turn, since a file that was pieced together may mix them.
fn join_lines(lines: [List<u8>], ends: LineEnds) -> List<u8> {
  var file = List<u8>()
  for at, line in lines {
    if at > 0 { file.extend(ends[(at - 1) % ends.size].text) }
    file.extend(line)
  }

  file
}

// Compares the exit code and every byte of both outputs with the model's.
fn expect_to_match_model(
  query: Query,
  listings: [Listing],
  networks: [List<Entry>],
  ends: LineEnds,
) {
  names = List.filled_by(networks.size, model.network_name)
  with_tool(() => {
    write_file("basins", join_lines(listings.map(listing => listing.line().into_bytes()), ends))
    for index, network in networks {
      write_file(names[index], join_lines(network.map(entry => entry.line(query.date)), ends))
    }

    expect run_command("{query.options()} --basins basins {names.join(" ")}")
      == model.expected_result(query, listings, networks)
  })
}

type Listings = List<Listing> where it.size > 0
type Networks = List<List<Entry>> where 1 <= it.size <= 5

test "any basins, date, window and lines give what the model does" (
  query: Query,
  listings: Listings,
  networks: Networks,
  ends: LineEnds,
) with scenarios {
  expect_to_match_model(query, listings, networks, ends)

  // Withdrawals would otherwise hide most of the stations' figures.
  amounts = networks.map(entries => entries.filter(entry => entry.word is not :withdrawn))
  expect_to_match_model(query, listings, amounts, ends)
}

type AmountWord = Word where it is not :withdrawn

// These are all valid, and their amounts are small, so that they often compete and often tie.
data Rival { site: Site, word: AmountWord, is_for_another_day: Bool, millimetres: u8 }

fn Rival.entry(self) -> Entry {
  Entry {
    site: @site,
    word: @word,
    millimetres: @millimetres,
    twist: if @is_for_another_day { :other_day } else { none },
  }
}

fn overlapping_basins() -> List<Listing> {
  [
    Listing { region: :gila, sites: [:a, :capital_a] },
    Listing { region: :salt, sites: [:course, :sensor, :capital_a, :a] },
  ]
}

test "the table matches a model that reads the files one by one" (networks: [List<Rival>; 3])
    with scenarios {
  entries = networks.map(rivals => rivals.map(Rival.entry))
  query = Query { date: Date { year: 2027, month: 4, day: 1 }, within: none }
  expect_to_match_model(query, overlapping_basins(), entries, [:lf])
}

// These crowd two stations' records into five days, so that days often compete and often tie.
data Survey { is_course: Bool, word: AmountWord, days_later: NearShift, millimetres: u8 }
type NearShift = Int where -2 <= it <= 2
type NearReach = Int where 1 <= it <= 2

fn Survey.entry(self) -> Entry {
  site: Site = if @is_course { :course } else { :a }
  Entry { site, word: @word, millimetres: @millimetres, twist: :days_later(@days_later) }
}

table Turn    | date: Str {
  new_year    | "2027-01-01"
  old_year    | "2026-12-31"
  leap_day    | "2028-02-29"
  leap_march  | "2028-03-01"
  plain_march | "2027-03-01"
}

test "a crowded window at the turn of a month matches the model" (
  turn: Turn,
  within: NearReach,
  networks: [List<Survey>; 3],
) with scenarios {
  query = Query { date: Date.parse(turn.date) else panic("the date is valid"), within }
  entries = networks.map(surveys => surveys.map(Survey.entry))
  expect_to_match_model(query, overlapping_basins(), entries, [:lf])
}

// There are few of these, so that a nearer day is often left. Each may go on any line of any file.
data Withdrawal { is_course: Bool, days_later: NearShift, file: u8, line: u8 }
type Withdrawals = List<Withdrawal> where 1 <= it.size <= 3

fn mix(networks: [List<Survey>], withdrawals: Withdrawals) -> List<List<Entry>> {
  var entries = networks.map(surveys => surveys.map(Survey.entry))
  for each in withdrawals {
    site: Site = if each.is_course { :course } else { :a }
    entry = Entry { site, word: :withdrawn, millimetres: 0, twist: :days_later(each.days_later) }
    edit lines = entries[Int(each.file) % networks.size]
    lines.insert(Int(each.line) % (lines.size + 1), entry)
  }

  entries
}

test "a crowded window with a few withdrawals matches the model" (
  turn: Turn,
  within: NearReach,
  networks: [List<Survey>; 3],
  withdrawals: Withdrawals,
) with scenarios {
  query = Query { date: Date.parse(turn.date) else panic("the date is valid"), within }
  expect_to_match_model(query, overlapping_basins(), mix(networks, withdrawals), [:lf])
}

// Returns the words of the table's one row, which has a station's own figures and its day.
fn row_within(days: Int) -> List<Text> {
  result = run_command("{options} --within {days} surveys")
  expect result.exit_code == 0
  result.stdout.lines()[1].words().map(word => "{word}")
}

test "widening the window never drops or moves a station that was counted" (
  surveys: List<Survey>,
  withdrawals: Withdrawals,
) with scenarios {
  date = Date { year: 2027, month: 4, day: 1 }
  with_tool(() => {
    write_file("basins", "Gila = a")
    for entries in [surveys.map(Survey.entry), mix([surveys], withdrawals)[0]] {
      write_file("surveys", join_lines(entries.map(entry => entry.line(date)), [:lf]))
      rows = [0, 1, 2, 15].map(row_within)
      for at in 1..rows.size {
        if rows[at - 1][4] == "a" { expect rows[at] == rows[at - 1] }
      }
    }
  })
}

// Runs that withdraw a station. The forecaster keeps the withdrawals in a file named mine.
import server/scenarios { CommandResult }
import ./machine { options, run_on }
import ./samples { one_basin, one_basin_table, two_courses }

test "a withdrawn station is left out of each of its basins" with scenarios {
  basins = "Animas = 07M12 713:CO:SNTL\nDolores = 713:CO:SNTL 08M07\n"
  automated = """
    713:CO:SNTL median 04-01 500 mm
    713:CO:SNTL current 2027-04-01 9999 mm
    """
  mine = "713:CO:SNTL  withdrawn  2027-04-01\n"
  files = [("basins", basins), ("courses", two_courses), ("automated", automated), ("mine", mine)]
  expect run_on(files, "{options} courses automated mine") == CommandResult {
    stdout: """
      Basin    Index  Current mm  Median mm  Counted  Left out
      Animas    117%         350        300  07M12    713:CO:SNTL (withdrawn)
      Dolores    95%         190        200  08M07    713:CO:SNTL (withdrawn)

      """,
  }
}

test "nothing that's written later undoes a withdrawal, not even a second one" with scenarios {
  basins = "Gila = 713:CO:SNTL\n"
  automated = """
    713:CO:SNTL current 2027-04-01 9999 mm
    713:CO:SNTL correction 2027-04-01 470 mm
    713:CO:SNTL median 04-01 500 mm
    """
  mine = "713:CO:SNTL withdrawn 2027-04-01\n713:CO:SNTL withdrawn 2027-04-01\n"
  files = [("basins", basins), ("automated", automated), ("mine", mine)]
  expect run_on(files, "{options} mine automated") == CommandResult {
    stdout: """
      Basin  Index  Current mm  Median mm  Counted  Left out
      Gila       -           0          0  -        713:CO:SNTL (withdrawn)

      """,
  }
}

test "a withdrawn station doesn't fall back on a farther day" with scenarios {
  basins = "Animas = 07M12 713:CO:SNTL 08M07\n"
  courses = """
    07M12 median 04-01 300 mm
    07M12 current 2027-03-29 330 mm
    08M07 median 04-01 200 mm
    08M07 current 2027-03-27 1900 mm
    08M07 withdrawn 2027-03-27
    """
  automated = """
    713:CO:SNTL median 04-01 500 mm
    713:CO:SNTL current 2027-03-31 8800 mm
    713:CO:SNTL current 2027-04-01 9999 mm
    713:CO:SNTL withdrawn 2027-04-01
    """
  files = [("basins", basins), ("courses", courses), ("automated", automated)]
  expect run_on(files, "{options} --within 5 courses automated") == CommandResult {
    stdout: """
      Basin   Index  Current mm  Median mm  Counted             Left out
      Animas   110%         330        300  07M12 (2027-03-29)  713:CO:SNTL (withdrawn)
                                                                08M07 (withdrawn)

      """,
  }
}

test "a withdrawal for a day outside the window does nothing" with scenarios {
  mine = "07M12 withdrawn 2026-04-01\n08M07 withdrawn 2027-02-01\n"
  files = one_basin + [("mine", mine)]
  expect run_on(files, "{options} courses mine") == CommandResult { stdout: one_basin_table }
}

// This is rule 2 of NOTES.md.
test "widening the window to take in a withdrawal doesn't drop a counted station" with scenarios {
  within = each(0, 2, 3, 15)
  warning = "snowpack: 07M12: counts by 2027-04-01, though withdrawn for a farther day\n"
  mine = "07M12 withdrawn 2027-03-29\n"
  files = one_basin + [("mine", mine)]
  expect run_on(files, "{options} --within {within} courses mine")
    == CommandResult { stdout: one_basin_table, stderr: if within >= 3 { warning } else { "" } }
}

test "the reason is withdrawn, even if the station also lacks a value or a median" with scenarios {
  mine = "A1 withdrawn 2027-04-01\nB2 withdrawn 2027-04-01\nC3 withdrawn 2027-04-01\n"
  basins = "Gila = 07M12 A1 B2 C3 D4\n"
  courses = """
    07M12 median 04-01 300 mm
    07M12 current 2027-04-01 350 mm
    A1 current 2027-04-01 40 mm
    B2 median 04-01 50 mm
    """
  files = [("basins", basins), ("courses", courses), ("mine", mine)]
  expect run_on(files, "{options} courses mine") == CommandResult {
    stdout: """
      Basin  Index  Current mm  Median mm  Counted  Left out
      Gila    117%         350        300  07M12    A1 (withdrawn)
                                                    B2 (withdrawn)
                                                    C3 (withdrawn)
                                                    D4 (no current value or median)

      """,
  }
}

test "a bad withdrawal is rejected, and takes no station out" with scenarios {
  mine = """
    07M12 withdrawn 04-01
    07M12 withdrawn 2027-02-30
    07M12 withdrawn
    07M12 withdrawn 2027-04-01 0 mm
    08M07 withdrawn 2027-04-01
    """
  files = one_basin + [("mine", mine)]
  expect run_on(files, "{options} courses mine") == CommandResult {
    exit_code: 1,
    stdout: """
      Basin   Index  Current mm  Median mm  Counted  Left out
      Animas   117%         350        300  07M12    08M07 (withdrawn)

      """,
    stderr: """
      snowpack: mine:1: the date must be a real one, written YYYY-MM-DD
      snowpack: mine:2: the date must be a real one, written YYYY-MM-DD
      snowpack: mine:3: expected STATION KIND DATE AMOUNT mm, or STATION withdrawn DATE
      snowpack: mine:4: expected STATION KIND DATE AMOUNT mm, or STATION withdrawn DATE

      """,
  }
}

test "a withdrawal that has an amount is rejected for that, whatever else is wrong" with scenarios {
  records = "A current 2027-04-01 90 mm\nA median 04-01 100 mm\n"
  mine = "A, withdrawn 2027-02-30 0 mm\n"
  files = [("basins", "Gila = A\n"), ("records", records), ("mine", mine)]
  expect run_on(files, "{options} records mine") == CommandResult {
    exit_code: 1,
    stdout: """
      Basin  Index  Current mm  Median mm  Counted  Left out
      Gila     90%          90        100  A        -

      """,
    stderr: "snowpack: mine:1: expected STATION KIND DATE AMOUNT mm, or STATION withdrawn DATE\n",
  }
}

test "a withdrawal for a station that's in no basin is named" with scenarios {
  mine = "08N07 withdrawn 2027-04-01\n"
  files = one_basin + [("mine", mine)]
  expect run_on(files, "{options} courses mine")
    == CommandResult { stdout: one_basin_table, stderr: "snowpack: mine: in no basin: 08N07\n" }
}

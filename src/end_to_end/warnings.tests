// Runs in which a station counts, but its value is in doubt.
import server/scenarios { CommandResult }
import ./machine { options, run_on }
import ./samples { one_basin, one_basin_table, two_courses }

test "a station that counts despite a withdrawal is named once for all its basins" with scenarios {
  basins = "Animas = A B\nDolores = A\n"
  automated = """
    A median 04-01 500 mm
    A current 2027-03-29 9999 mm
    A current 2027-03-30 9999 mm
    A current 2027-03-31 9999 mm
    A current 2027-04-01 9999 mm
    B median 04-01 300 mm
    B current 2027-04-01 330 mm
    """
  mine = "A withdrawn 2027-03-29\n"
  files = [("basins", basins), ("automated", automated), ("mine", mine)]
  expect run_on(files, "{options} --within 5 automated mine") == CommandResult {
    stdout: """
      Basin    Index  Current mm  Median mm  Counted  Left out
      Animas   1291%       10329        800  A        -
                                             B
      Dolores  2000%        9999        500  A        -

      """,
    stderr: "snowpack: A: counts by 2027-04-01, though withdrawn for a farther day\n",
  }
}

test "a withdrawal's warning has the day that counts, and none comes if it worked" with scenarios {
  basins = "Animas = A B\n"
  courses = """
    A median 04-01 200 mm
    A current 2027-03-31 190 mm
    B median 04-01 100 mm
    B current 2027-03-31 900 mm
    """
  mine = "A withdrawn 2027-04-03\nB withdrawn 2027-04-02\n"
  files = [("basins", basins), ("courses", courses), ("mine", mine)]
  expect run_on(files, "{options} --within 3 mine courses") == CommandResult {
    stdout: """
      Basin   Index  Current mm  Median mm  Counted         Left out
      Animas    95%         190        200  A (2027-03-31)  B (withdrawn)

      """,
    stderr: "snowpack: A: counts by 2027-03-31, though withdrawn for a farther day\n",
  }
}

test "the later of two networks wins an id that they share, with a warning" with scenarios {
  basins = "Dolores = 713\n"
  automated = "713 median 04-01 500 mm\n713 current 2027-04-01 470 mm\n"
  state = "713 current 2027-04-01 40 mm\n"
  files = [("basins", basins), ("automated", automated), ("state", state)]
  expect run_on(files, "{options} automated state") == CommandResult {
    stdout: """
      Basin    Index  Current mm  Median mm  Counted  Left out
      Dolores     8%          40        500  713      -

      """,
    stderr: "snowpack: 713: different current values for 2027-04-01\n",
  }
}

test "a different value in one file is noticed, though the first and last agree" with scenarios {
  basins = "Animas = A\n"
  courses = """
    A median 04-01 400 mm
    A current 2027-03-30 300 mm
    A current 2027-03-30 30 mm
    A current 2027-03-30 300 mm
    """
  files = [("basins", basins), ("courses", courses)]
  expect run_on(files, "{options} --within 2 courses") == CommandResult {
    stdout: """
      Basin   Index  Current mm  Median mm  Counted         Left out
      Animas    75%         300        400  A (2027-03-30)  -

      """,
    stderr: "snowpack: A: different current values for 2027-03-30\n",
  }
}

test "only the uncorrected values of the day that counts can differ" with scenarios {
  extra = each(
    "07M12 current 2027-04-01 0350 mm",
    "07M12 median 04-01 1 mm",
    "07M12 current 2027-03-31 1 mm\n07M12 current 2027-03-31 2 mm",
    "07M12 current 2027-04-01 1 mm\n07M12 correction 2027-04-01 350 mm",
    "07M12 correction 2027-04-01 1 mm\n07M12 correction 2027-04-01 350 mm",
  )
  files = one_basin + [("extra", extra)]
  expect run_on(files, "{options} --within 1 extra courses")
    == CommandResult { stdout: one_basin_table }
}

test "a station may get both warnings, and one that's left out gets neither" with scenarios {
  networks = each("courses mine", "mine courses")
  mine = """
    07M12 withdrawn 2027-04-02
    07M12 current 2027-04-01 1 mm
    08M07 withdrawn 2027-04-01
    08M07 current 2027-04-01 1 mm
    """
  basins = "Animas = 07M12 08M07\nDolores = 08M07 07M12\n"
  files = [("basins", basins), ("courses", two_courses), ("mine", mine)]
  result = run_on(files, "{options} --within 1 {networks}")
  expect result.exit_code == 0
  expect result.stderr == """
    snowpack: 07M12: counts by 2027-04-01, though withdrawn for a farther day
    snowpack: 07M12: different current values for 2027-04-01

    """
}

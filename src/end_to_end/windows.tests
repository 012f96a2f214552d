// Runs that use records from the days around the date.
import server/scenarios { CommandResult }
import ./machine { options, run_on }

// One course was surveyed five days early, one six days early and one five days late.
const surveys: [(Str, Str)] = [
  ("basins", "Animas = 07M12 713:CO:SNTL 07M30\nDolores = 713:CO:SNTL 08M07"),
  ("courses", courses),
  ("automated", automated),
]

const courses = """
  07M12 median 04-01 300 mm
  07M12 current 2027-03-27 350 mm
  07M30 median 04-01 200 mm
  07M30 current 2027-03-26 250 mm
  08M07 median 04-01 100 mm
  08M07 current 2027-04-06 130 mm
  """

const automated = """
  713:CO:SNTL median 03-31 498 mm
  713:CO:SNTL median 04-01 500 mm
  713:CO:SNTL current 2027-03-31 465 mm
  713:CO:SNTL current 2027-04-01 470 mm
  713:CO:SNTL current 2027-04-02 480 mm
  """

test "a value that was measured in the window counts, and its day is shown" with scenarios {
  expect run_on(surveys, "{options} --within 5 courses automated") == CommandResult {
    stdout: """
      Basin    Index  Current mm  Median mm  Counted             Left out
      Animas    103%         820        800  07M12 (2027-03-27)  07M30 (no current value)
                                             713:CO:SNTL
      Dolores   100%         600        600  713:CO:SNTL         -
                                             08M07 (2027-04-06)

      """,
  }
}

test "with no window, or one of 0 days, only the date counts" with scenarios {
  within = each("", " --within 0")
  expect run_on(surveys, "{options}{within} courses automated") == CommandResult {
    stdout: """
      Basin    Index  Current mm  Median mm  Counted      Left out
      Animas     94%         470        500  713:CO:SNTL  07M12 (no current value)
                                                          07M30 (no current value)
      Dolores    94%         470        500  713:CO:SNTL  08M07 (no current value)

      """,
  }
}

test "a station counts by its nearest day, the same in every basin" with scenarios {
  basins = "Tie = A\nNearer = B\nCorrected = C\nAll = A B C\n"
  first = """
    A current 2027-03-30 100 mm
    B correction 2027-03-29 50 mm
    B median 03-29 90 mm
    C correction 2027-03-31 210 mm
    """
  second = """
    A correction 2027-04-03 300 mm
    B current 2027-04-02 80 mm
    C current 2027-03-31 999 mm
    A median 04-01 200 mm
    B median 04-01 100 mm
    C median 04-01 200 mm
    """
  files = [("basins", basins), ("first", first), ("second", second)]
  expect run_on(files, "{options} --within 3 first second") == CommandResult {
    stdout: """
      Basin      Index  Current mm  Median mm  Counted         Left out
      Tie          50%         100        200  A (2027-03-30)  -
      Nearer       80%          80        100  B (2027-04-02)  -
      Corrected   105%         210        200  C (2027-03-31)  -
      All          78%         390        500  A (2027-03-30)  -
                                               B (2027-04-02)
                                               C (2027-03-31)

      """,
  }
}

test "a value takes its own day's median or the date's, and no other" with scenarios {
  basins = "Own = A\nFarther = B\nNone = C D E\n"
  values = """
    A median 04-01 400 mm
    A current 2027-03-29 190 mm
    B current 2027-04-01 70 mm
    B current 2027-03-30 60 mm
    C current 2027-03-29 10 mm
    """
  medians = """
    A median 03-29 370 mm
    A median 03-29 380 mm
    B median 03-30 80 mm
    C median 03-30 20 mm
    D median 03-31 30 mm
    E median 04-01 40 mm
    E current 2027-04-05 45 mm
    """
  files = [("basins", basins), ("values", values), ("medians", medians)]
  expect run_on(files, "{options} --within 3 values medians") == CommandResult {
    stdout: """
      Basin    Index  Current mm  Median mm  Counted         Left out
      Own        50%         190        380  A (2027-03-29)  -
      Farther    75%          60         80  B (2027-03-30)  -
      None         -           0          0  -               C (no median)
                                                             D (no current value or median)
                                                             E (no current value)

      """,
  }
}

test "a window reaches back into the old year" with scenarios {
  basins = "Animas = A B\n"
  records = """
    A current 2026-12-28 90 mm
    A median 12-28 120 mm
    A median 01-01 130 mm
    B current 2027-12-30 70 mm
    B current 2026-01-02 75 mm
    B median 01-01 100 mm
    STRAY current 2026-12-30 5 mm
    """
  files = [("basins", basins), ("records", records)]
  expect run_on(files, "--date 2027-01-01 --within 4 --basins basins records") == CommandResult {
    stdout: """
      Basin   Index  Current mm  Median mm  Counted         Left out
      Animas    75%          90        120  A (2026-12-28)  B (no current value)

      """,
    stderr: "snowpack: records: in no basin: STRAY\n",
  }
}

test "February 29 is one of a leap year's days" with scenarios {
  basins = "Animas = A B\n"
  records = """
    A current 2028-02-28 200 mm
    A median 03-01 250 mm
    B current 2028-02-29 0 mm
    B median 02-28 30 mm
    B median 03-01 40 mm
    """
  files = [("basins", basins), ("records", records)]
  expect run_on(files, "--date 2028-03-01 --within 1 --basins basins records") == CommandResult {
    stdout: """
      Basin   Index  Current mm  Median mm  Counted         Left out
      Animas     0%           0         40  B (2028-02-29)  A (no current value)

      """,
  }
}

test "the widest window takes in the fifteenth day on each side, and no more" with scenarios {
  records = """
    A current 2027-02-14 50 mm
    A median 03-01 100 mm
    A withdrawn 2027-03-17
    B current 2027-02-13 70 mm
    B median 03-01 100 mm
    C current 2027-03-16 30 mm
    C median 03-16 60 mm
    C withdrawn 2027-02-14
    D current 2027-02-28 10 mm
    D median 02-29 20 mm
    """
  files = [("basins", "Gila = A B C D\n"), ("records", records)]
  expect run_on(files, "--date 2027-03-01 --within +15 --basins basins records") == CommandResult {
    stdout: """
      Basin  Index  Current mm  Median mm  Counted         Left out
      Gila     50%          50        100  A (2027-02-14)  B (no current value)
                                                           C (withdrawn)
                                                           D (no median)

      """,
  }
}

// Runs that try the arithmetic of the table's figures.
import server/scenarios { CommandResult }
import ./machine { options, run_on }

test "a half is rounded up, bare ground is 0%, and a zero median gives no index" with scenarios {
  basins = "Half = A\nUnder = B\nBare = C\nNo median = D\n"
  records = """
    A current 2027-04-01 1 mm
    A median 04-01 8 mm
    B current 2027-04-01 1249 mm
    B median 04-01 10000 mm
    C current 2027-04-01 0 mm
    C median 04-01 300 mm
    D current 2027-04-01 12 mm
    D median 04-01 0 mm
    """
  expect run_on([("basins", basins), ("records", records)], "{options} records") == CommandResult {
    stdout: """
      Basin      Index  Current mm  Median mm  Counted  Left out
      Half         13%           1          8  A        -
      Under        12%        1249      10000  B        -
      Bare          0%           0        300  C        -
      No median      -          12          0  D        -

      """,
  }
}

test "the largest amounts add up exactly, and a larger one is rejected" with scenarios {
  records = """
    A current 2027-04-01 9223372036854775807 mm
    A median 04-01 9223372036854775807 mm
    B current 2027-04-01 9223372036854775807 mm
    B median 04-01 0 mm
    B correction 2027-04-01 9223372036854775808 mm
    """
  files = [("basins", "Gila = A B\n"), ("records", records)]
  expect run_on(files, "{options} records") == CommandResult {
    exit_code: 1,
    stdout: """
      Basin  Index            Current mm            Median mm  Counted  Left out
      Gila    200%  18446744073709551614  9223372036854775807  A        -
                                                               B

      """,
    stderr: """
      snowpack: records:5: the amount must be a whole number of millimetres, from 0 to 2^63 - 1

      """,
  }
}

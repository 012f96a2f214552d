// Runs that show how the two sorts of file are read.
import server/scenarios { CommandResult }
import ./machine { options, refusal, run_on }
import ./samples { corrected_table, courses, sensors, two_basins, two_basins_table }

test "the table uses the date's records from every network" with scenarios {
  expect run_on(two_basins, "{options} courses sensors")
    == CommandResult { stdout: two_basins_table }
}

test "a correction reaches each of its basins, wherever its file is named" with scenarios {
  networks = each("courses sensors late", "late courses sensors", "late sensors late courses")
  late = "\u{feff}B correction 2027-04-01 400 mm\r\n"
  files = two_basins + [("late", late)]
  expect run_on(files, "{options} {networks}") == CommandResult { stdout: corrected_table }
}

test "a comment that ends with a lone CR doesn't hide the correction after it" with scenarios {
  late = "# Late\rB correction 2027-04-01 400 mm\r"
  files = two_basins + [("late", late)]
  expect run_on(files, "{options} courses sensors late")
    == CommandResult { stdout: corrected_table }
}

test "a comment that ends with a lone CR doesn't hide a basin's stations" with scenarios {
  basins = "Animas = A\nDolores = B D\n# Added\rAnimas = B C\r"
  files = [("basins", basins), ("courses", courses), ("sensors", sensors)]
  expect run_on(files, "{options} courses sensors") == CommandResult { stdout: two_basins_table }
}

test "a byte-order mark where two basins files were joined doesn't split a basin" with scenarios {
  basins = "\u{feff}Animas = A\nDolores = B D\n\u{feff}Animas = B C\n"
  files = [("basins", basins), ("courses", courses), ("sensors", sensors)]
  expect run_on(files, "{options} courses sensors") == CommandResult { stdout: two_basins_table }
}

test "line ends may be mixed, and names that look alike are one basin" with scenarios {
  basins = "\u{feff}Río Grande = B A\r\n# Added\rGila = a\nRi\u{301}o  Grande\u{200b} = A C"
  records = "\u{feff}A current 2027-04-01 90 mm\r\n# Medians\rA median 04-01 100 mm\n"
    + "B\tcurrent\t2027-04-01\t60\tmm\n\nB median 04-01 100 mm"
  expect run_on([("basins", basins), ("records", records)], "{options} records") == CommandResult {
    stdout: """
      Basin       Index  Current mm  Median mm  Counted  Left out
      Río Grande    75%         150        200  B        C (no current value or median)
                                                A
      Gila            -           0          0  -        a (no current value or median)

      """,
  }
}

test "rejected lines are reported and change nothing, and the rest are used" with scenarios {
  late = "\nC median 04-01 -99 mm\nB correction 2027-04-01 400 mm\nA correction 2027-04-01 3"
  files = two_basins + [("late", late)]
  expect run_on(files, "{options} courses sensors late") == CommandResult {
    exit_code: 1,
    stdout: corrected_table,
    stderr: """
      snowpack: late:2: the amount must be a whole number of millimetres, from 0 to 2^63 - 1
      snowpack: late:4: expected STATION KIND DATE AMOUNT mm, or STATION withdrawn DATE

      """,
  }
}

test "stations that are in no basin are named, and an empty file is fine" with scenarios {
  far = "b correction 2027-04-01 1 mm\nY median 04-01 1 mm\nY median 04-01 2 mm"
  files = two_basins + [("far", far), ("empty", "")]
  expect run_on(files, "{options} courses sensors far empty")
    == CommandResult { stdout: two_basins_table, stderr: "snowpack: far: in no basin: b Y\n" }
}

test "there's no table if a file is missing, however often it's named" with scenarios {
  networks = each("courses lost", "lost courses lost")
  expect run_on(two_basins, "{options} {networks}") == refusal("lost: no such file or folder")
}

test "there's no table if the basins file is wrong" with scenarios {
  (basins, message) = each(
    ("Animas = A\nDolores B", "basins:2: expected BASIN = STATION..."),
    ("Animas = A\r# Added\r\n\rDolores B\n", "basins:4: expected BASIN = STATION..."),
    ("# none yet", "basins: it names no basin"),
  )
  expect run_on([("basins", basins), ("courses", courses)], "{options} courses") == refusal(message)
}

test "a lone dash isn't a station, since the table uses it for no stations" with scenarios {
  basins = "Gila = -"
  unnamed = "- current 2027-04-01 50 mm\n- median 04-01 100 mm"
  files = [("basins", basins), ("unnamed", unnamed)]
  result = run_on(files, "{options} unnamed")
  expect result.stdout == "" and result.exit_code == 2
  expect result.stderr.starts_with("snowpack: basins:1: a station id ")
}

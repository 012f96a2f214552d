// Files that several suites share. A test may add files beside them, and never changes them.

// One basin, whose two snow courses both count.
pub const one_basin: [(Str, Str)] = [("basins", "Animas = 07M12 08M07\n"), ("courses", two_courses)]

pub const two_courses = """
  07M12 median 04-01 300 mm
  07M12 current 2027-04-01 350 mm
  08M07 median 04-01 200 mm
  08M07 current 2027-04-01 190 mm
  """

pub const one_basin_table = """
  Basin   Index  Current mm  Median mm  Counted  Left out
  Animas   108%         540        500  07M12    -
                                        08M07

  """

// Two basins that share a station, and that each leave one out.
pub const two_basins: [(Str, Str)] = [
  ("basins", "Animas = A B C\nDolores = B D"),
  ("courses", courses),
  ("sensors", sensors),
]

pub const courses = """
  # Snow courses
  A median 04-01 300 mm
  A median 05-01 100 mm
  A current 2027-04-01 350 mm
  A current 2026-04-01 999 mm

  C current 2027-04-01 500 mm
  """

pub const sensors = """
  B current 2027-04-01 470 mm
  B median 04-01 500 mm
  D median 04-01 200 mm
  D current 2027-03-31 210 mm
  """

pub const two_basins_table = """
  Basin    Index  Current mm  Median mm  Counted  Left out
  Animas    103%         820        800  A        C (no median)
                                         B
  Dolores    94%         470        500  B        D (no current value)

  """

// This is their table once B has been corrected to 400 mm.
pub const corrected_table = """
  Basin    Index  Current mm  Median mm  Counted  Left out
  Animas     94%         750        800  A        C (no median)
                                         B
  Dolores    80%         400        500  B        D (no current value)

  """

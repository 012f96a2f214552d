// Files that several suites share. A test may add files beside them, and never changes them.

// One basin, whose two snow courses both count.
pub const one_basin: [(Str, Str)] = [("basins", "Animas = 07M12 08M07\n"), ("courses", two_courses)]

pub const two_courses = """
  07M12 median 04-01 300 mm
  07M12 current 2027-04-01 350 mm
  08M07 median 04-01 200 mm
  08M07 current 2027-04-01 190 mm
  """

pub const one_basin_table = """
  Basin   Index  Current mm  Median mm  Counted  Left out
  Animas   108%         540        500  07M12    -
                                        08M07

  """

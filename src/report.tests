import ./basin { LeftOut }

const new_year = Date { year: 2027, month: 1, day: 1 }

test "each basin has its index, its sums and both lists of stations" {
  basins = [
    Summary {
      name: "Río Grande",
      current_sum: 1,
      median_sum: 8,
      counted: [Counted { id: "A", offset: 0 }, Counted { id: "B", offset: 0 }],
      left_out: [],
    },
    Summary {
      name: "Gila",
      current_sum: 5,
      median_sum: 0,
      counted: [Counted { id: "C", offset: 0 }],
      left_out: [LeftOut { id: "D", reason: :no_median }, LeftOut { id: "E", reason: :no_value }],
    },
    Summary {
      name: "Salt",
      current_sum: 0,
      median_sum: 0,
      counted: [],
      left_out: [LeftOut { id: "F", reason: :no_value_or_median }],
    },
  ]

  expect format(basins, new_year) == """
    Basin       Index  Current mm  Median mm  Counted  Left out
    Río Grande    13%           1          8  A        -
                                              B
    Gila            -           5          0  C        D (no median)
                                                       E (no current value)
    Salt            -           0          0  -        F (no current value or median)

    """
}

test "a station that's counted by another day has that day after its id" {
  counted = [Counted { id: "A", offset: -4 }, Counted { id: "B", offset: 15 }]
  basin = Summary { name: "Gila", current_sum: 1, median_sum: 2, counted, left_out: [] }
  expect format([basin], new_year) == """
    Basin  Index  Current mm  Median mm  Counted         Left out
    Gila     50%           1          2  A (2026-12-28)  -
                                         B (2027-01-16)

    """
}

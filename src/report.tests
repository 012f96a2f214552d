import ./basin { LeftOut }

test "each basin has its index, its sums and both lists of stations" {
  basins = [
    Summary {
      name: "Río Grande",
      current_sum: 1,
      median_sum: 8,
      counted: ["A", "B"],
      left_out: [],
    },
    Summary {
      name: "Gila",
      current_sum: 5,
      median_sum: 0,
      counted: ["C"],
      left_out: [LeftOut { id: "D", lack: :median }, LeftOut { id: "E", lack: :current }],
    },
    Summary {
      name: "Salt",
      current_sum: 0,
      median_sum: 0,
      counted: [],
      left_out: [LeftOut { id: "F", lack: :both }],
    },
  ]

  expect format(basins) == """
    Basin       Index  Current mm  Median mm  Counted  Left out
    Río Grande    13%           1          8  A        -
                                              B
    Gila            -           5          0  C        D (no median)
                                                       E (no current value)
    Salt            -           0          0  -        F (no current value or median)

    """
}

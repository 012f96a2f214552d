// The arithmetic of the index.

// A sum of millimetres of water. It has room for any number of stations with any values.
pub type Total = i128 where 0 <= it < 1 << 119

// Returns `current` as a whole percentage of `median`, or none if the median is zero.
pub fn of_median(current: Total, median: Total) -> i128? {
  claim never panics
  claim (result is none) == (median == 0)

  // The exact percentage is at most a half below the result, and less than a half above it.
  claim if result is some(index) {
    (2 * index - 1) * median <= 200 * current < (2 * index + 1) * median
  }

  // A basin that's short of its median is never shown as above it, nor the other way around.
  claim if result is some(index) and current <= median { 0 <= index <= 100 }
  claim if result is some(index) and current >= median { index >= 100 }

  if median == 0 { return none }
  (200 * current + median) / (2 * median)
}

test "a half is rounded up, and anything less is rounded down" {
  expect of_median(1, 8) == 13  // 12.5
  expect of_median(3, 8) == 38  // 37.5
  expect of_median(1249, 10_000) == 12
  expect of_median(199, 200) == 100
}

test "bare ground is 0%, but a median of zero gives no index" {
  expect of_median(0, 300) == 0
  expect of_median(each(0, 300), 0) is none
}

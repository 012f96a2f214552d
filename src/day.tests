fn at(file: Int, line: Int, kind: Kind) -> Reading {
  Reading { kind, offset: 0, millimetres: 100, position: Position { file, line } }
}

// Checks that the winner stands, whichever of the two arrives first.
fn expect_to_beat(winner: Reading, loser: Reading) {
  expect Day {}.after(winner).after(loser) == Day {}.after(winner)
  expect Day {}.after(loser).after(winner) == Day {}.after(winner)
}

test "a correction beats an ordinary value, wherever each was written" {
  expect_to_beat(at(1, 5, :correction), at(each(0, 1, 2), each(4, 6), :current))
}

test "between two of a kind, the later file wins, and then the later line" {
  kind = each(Kind.all)
  expect_to_beat(at(1, 1, kind), at(0, 9, kind))
  expect_to_beat(at(0, 2, kind), at(0, 1, kind))
}

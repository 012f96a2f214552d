import ./day { Position, Reading }
import ./record { Kind }

fn reading(line: Int, kind: Kind, millimetres: Millimetres, offset: Offset = 0) -> Update {
  :reading(Reading { kind, offset, millimetres, position: Position { file: 0, line } })
}

fn Basin.sums(self) -> (Total, Total) { (@current_sum, @median_sum) }

test "a station enters both sums when its second value arrives" {
  var basin = Basin("Animas", ["A"])
  values = [reading(1, :current, 400), reading(2, :median, 300)]
  first = each(0, 1)
  basin.apply("A", values[first])
  expect basin.sums() == (0, 0)
  basin.apply("A", values[1 - first])
  expect basin.sums() == (400, 300)
}

test "a correction replaces the earlier value" {
  var basin = Basin("Animas", ["A"])
  basin.apply("A", reading(1, :median, 300))
  basin.apply("A", reading(2, :current, 400))
  basin.apply("A", reading(3, :correction, 40))
  expect basin.sums() == (40, 300)
}

test "both sums follow a station as later records move it to other days" {
  var basin = Basin("Animas", ["A"])
  basin.apply("A", reading(1, :current, 10, offset: 1))
  basin.apply("A", reading(2, :current, 30, offset: -3))
  basin.apply("A", reading(3, :median, 300, offset: -3))
  expect basin.sums() == (30, 300)
  basin.apply("A", reading(4, :median, 200))
  expect basin.sums() == (10, 200)
  basin.apply("A", reading(5, :median, 100, offset: 1))
  basin.apply("A", reading(6, :correction, 99, offset: -3))
  expect basin.sums() == (10, 100)
  expect basin.summary().counted == [Counted { id: "A", offset: 1 }]
}

test "a withdrawal takes a station out of both sums, and a correction doesn't put it back" {
  var basin = Basin("Animas", ["A", "B"])
  basin.apply("A", reading(1, :current, 350))
  basin.apply("A", reading(2, :median, 300))
  basin.apply("B", reading(3, :current, 9999))
  basin.apply("B", reading(4, :median, 500))
  basin.apply("B", :withdrawal(0))
  expect basin.sums() == (350, 300)
  basin.apply("B", reading(5, :correction, 470))
  expect basin.sums() == (350, 300)
  expect basin.summary().left_out == [LeftOut { id: "B", reason: :withdrawn }]
}

test "a summary lists each station once, and zero counts as a value" {
  var basin = Basin("Animas", ["A", "B", "C", "A", "D"])
  basin.apply("A", reading(1, :current, 0))
  basin.apply("A", reading(2, :median, 0))
  basin.apply("B", reading(3, :current, 400))
  basin.apply("C", reading(4, :median, 300))
  expect basin.summary() == Summary {
    name: "Animas",
    current_sum: 0,
    median_sum: 0,
    counted: [Counted { id: "A", offset: 0 }],
    left_out: [
      LeftOut { id: "B", reason: :no_median },
      LeftOut { id: "C", reason: :no_value },
      LeftOut { id: "D", reason: :no_value_or_median },
    ],
  }
}

test "the largest amounts don't overflow the sums" {
  var basin = Basin("Animas", ["A", "B"])
  for id in ["A", "B"] {
    basin.apply(id, reading(1, :current, Int.max_value()))
    basin.apply(id, reading(2, :median, 1))
  }

  expect basin.sums() == (i128(Int.max_value()) * 2, 2)
}

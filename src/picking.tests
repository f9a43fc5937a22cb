fn picked(
  demands: [(Columns, Size)],
  candidates: [(Columns, SummaryPages)],
  allowance: Pages,
) -> List<(Columns, i128)> {
  workload = Workload {
    demands: demands.map(((columns, times)) => Demand { columns, times }),
    base_pages: 100,
  }

  outlines = candidates.map(((columns, pages)) => Outline { columns, pages })
  pick(workload, outlines, allowance).map(each => (each.summary.columns, each.benefit))
}

test "a later pick isn't credited with what an earlier one saves" {
  expect picked([([0], 10), ([0, 1], 1)], [([0, 1], 20), ([0], 2)], 100)
    == [([0], 980), ([0, 1], 80)]
}

test "a smaller summary is credited only with the difference" {
  expect picked([([0], 1), ([0, 1], 10)], [([0], 5), ([0, 1], 10)], 100)
    == [([0, 1], 990), ([0], 5)]
}

test "saving per page decides, and a summary that doesn't fit is passed over" {
  demands: List<(Columns, Size)> = [([0], 100), ([1], 10), ([2], 1)]
  expect picked(demands, [([0], 50), ([1], 1), ([2], 10)], 50) == [([1], 990), ([2], 90)]
  expect picked(demands, [([0], 50), ([1], 1), ([2], 10)], 51) == [([1], 990), ([0], 5000)]
}

test "nothing is picked that saves nothing" {
  expect picked([([0], 5)], [([0], 100), ([1], 1)], 1000) == []
  expect picked([([0], 5)], [([0], 3), ([0, 1], 3)], 1000) == [([0], 485)]
  expect picked([], [([0], 1)], 1000) == []
  expect picked([([0], 5)], [([0], 1)], 0) == []
}

test "a tie goes to the larger saving, and then to the earlier candidate" {
  expect picked([([0], 1), ([1], 4)], [([0], 25), ([1], 50)], 50) == [([1], 200)]
  expect picked([([0], 2), ([1], 3)], [([0], 40), ([1], 50)], 50) == [([1], 150)]
  expect picked([([0], 1), ([1], 1)], [([1], 5), ([0], 5)], 5) == [([1], 95)]
}

test "the largest counts and sizes don't overflow" {
  demands = List.filled_by(1000, column => Demand { columns: [column], times: 1_000_000_000_000 })
  candidates = [
    Outline { columns: columns.all(1000), pages: 1 << 31 },
    Outline { columns: [0], pages: 1 << 30 },
  ]
  expect pick(Workload { demands, base_pages: 1 << 32 }, candidates, 1 << 32).size == 2
}

fn summary_of(kinds: [(Int, Int, Int)]) -> Summary {
  var summary = Summary.empty()
  for (id, thickness, tolerance) in kinds {
    summary = summary.with_shim(Shim { id, thickness: Range.around(thickness, tolerance) })
  }

  summary
}

test "thicknesses and tolerances add, and the ids are sorted, however a stack is put together" {
  kinds = [each(1..4), each(1..4), each(1..4)].map(id => (id, 50, 2))
  cut = each(0..4)
  stack = summary_of(kinds[..cut]).plus(summary_of(kinds[cut..]))
  expect stack.shim_ids() == kinds.map(kind => kind.0).sorted()
  expect stack.thickness == Range { low: 144, high: 156 }
}

test "stacks rank by size, then margin, then tolerance, then ids" {
  best_first = [
    summary_of([(9, 71, 0)]),
    summary_of([(8, 40, 1), (8, 40, 1)]),
    summary_of([(7, 38, 0), (7, 38, 0)]),
    summary_of([(6, 30, 2), (1, 50, 2)]),
    summary_of([(2, 20, 2), (3, 60, 2)]),
  ]

  (one, other) = (each(0..5), each(0..5))
  expect best_first[one].is_as_good(best_first[other], Window { thinnest: 70, thickest: 90 })
    == (one <= other)
}

import ./ranges { Range }

fn dimensions_of(pairs: [(Int, Int)]) -> List<Dimension> {
  List.filled_by(pairs.size, id => {
    Dimension { id, from: pairs[id].0, to: pairs[id].1, drawn: Range.exactly(1) }
  })
}

fn forest_of(pairs: [(Int, Int)]) -> Forest {
  Forest.of(dimensions_of(pairs)) else panic("these have no loop")
}

fn Forest.steps(self, from: Int, to: Int) -> List<(Int, Bool)>? {
  (try @chain(from, to)).map(link => (link.dimension.id, link.is_forward))
}

test "a chain crosses dimensions in both directions, and leaves out side branches" {
  forest = forest_of([(1, 2), (2, 3), (2, 4), (5, 4), (6, 7)])
  expect forest.steps(3, 5) == [(1, false), (2, true), (3, false)]
  expect forest.steps(5, 1) == [(3, true), (2, false), (0, false)]
  expect forest.steps(1, 6) is none and forest.steps(1, 99) is none
  expect forest.steps(99, 99) == []
}

test "dimensions that close a loop aren't a forest" {
  expect Forest.of(dimensions_of([(1, 1)])) is none
  expect Forest.of(dimensions_of([(1, 2), each((1, 2), (2, 1))])) is none
  expect Forest.of(dimensions_of([(7, 8), (1, 2), (2, 3), (1, 3)])) is none
}

type Face = Int where 0 <= it < 9

test "faces are joined just when coloring them says so" (pairs: List<(Face, Face)>) {
  var colors = List.filled_by(9, face => face), kept = List<(Int, Int)>()
  for (from, to) in pairs {
    is_joined = colors[from] == colors[to]
    expect (forest_of(kept).chain(from, to) is not none) == is_joined
    expect (Forest.of(dimensions_of(kept + [(from, to)])) is none) == is_joined
    if is_joined { continue }

    kept.push((from, to))
    colors = colors.map(color => if color == colors[to] { colors[from] } else { color })
  }
}

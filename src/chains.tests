// A pocket 20 mm deep, +0.02/-0, holds an insert 19.95 mm tall, +0.005/-0.015. Both start at
// face 1.
const pocket = Dimension { id: 1, from: 1, to: 2, drawn: Range { low: 20_000, high: 20_020 } }
const insert = Dimension { id: 2, from: 1, to: 3, drawn: Range { low: 19_935, high: 19_955 } }

fn above(lower: Dimension) -> List<Link> {
  [Link { dimension: lower, is_forward: false }, Link { dimension: pocket, is_forward: true }]
}

test "a dimension that's crossed backward takes away its longest from the least gap" {
  expect worst_case(above(insert)) == Range { low: 45, high: 85 }
}

test "the same chain from its other end gives the opposite range" {
  back = above(insert).reversed().map(link => link.reversed())
  expect worst_case(back) == Range { low: -85, high: -45 }
}

fn measured_insert(length: Int) -> Dimension {
  Dimension { ..insert, measured: Measured { length, against: insert.drawn } }
}

test "a measurement replaces its tolerance, even from outside it" {
  expect worst_case(above(measured_insert(19_940))) == Range { low: 60, high: 80 }
  expect worst_case(above(measured_insert(20_010))) == Range { low: -10, high: 10 }
}

test "a shim lengthens its dimension, and adds its own tolerance" {
  shimmed = Dimension { ..insert, shims: [Shim { id: 1, thickness: Range.around(30, 2) }] }
  expect worst_case(above(shimmed)) == Range { low: 13, high: 57 }
}

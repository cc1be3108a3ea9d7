// Face n is on the part that's named by letter n of `letters`. Returns positions in `drawn`.
fn bypassed(letters: Str, drawn: [(Int, Int, Bool)]) -> List<Int> {
  var parts = Map<Int, NameKey>()
  for face, letter in letters.char_list() { parts[face] = names.key("{letter}") }
  dimensions = List.filled_by(drawn.size, id => {
    (from, to, takes_shim) = drawn[id]
    Dimension { id, from, to, drawn: Range.exactly(0), takes_shim }
  })

  bypassed_seats(dimensions, parts).map(seat => seat.id)
}

test "a seat is bypassed by a part that has a face on each side of it" {
  expect bypassed("ppiii", [(0, 1, false), (0, 2, true), (2, 3, false), (0, 4, false)]) == [1]
  expect bypassed("ppiii", [(0, 1, false), (0, 2, true), (2, 3, false), (2, 4, false)]) == []
}

test "a seat is bypassed through faces that no chain joins to it, and through other parts" {
  expect bypassed("pipi", [(0, 1, true), (2, 3, false)]) == [0]
  expect bypassed("pipi", [(0, 1, true), (3, 2, true)]) == [0, 1]
  expect bypassed("piiqqp", [(0, 1, true), (2, 3, false), (4, 5, false)]) == [0]
}

test "parts that are joined twice on one side of a seat don't bypass it" {
  expect bypassed("piqiq", [(0, 1, true), (1, 2, false), (3, 4, false)]) == []
}

type Face = Int where 0 <= it < 8

test "a seat is bypassed just when no choice of parts can slide to open it" (
  drawn: List<(Face, Face, Bool)>,
) {
  found = bypassed("aabbccde", drawn.map(((from, to, is_seat)) => (Int(from), Int(to), is_seat)))
  bits = [1, 1, 2, 2, 4, 4, 8, 16]
  var opened = Set<Int>()
  for sliding in 0..32 {
    changed = List.filled_by(drawn.size, id => id).filter(id => {
      ((sliding & bits[drawn[id].0]) == 0) != ((sliding & bits[drawn[id].1]) == 0)
    })

    if changed is [only] { opened.add(only) }
  }

  for id, (_, _, is_seat) in drawn { expect found.has(id) == (is_seat and not opened.has(id)) }
}

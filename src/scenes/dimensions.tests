// Entering and revising dimensions, which can never give two faces a second chain.
import tasks
import ../main { with_server }
import ./bench { Bench, broken_by, conflict_of }

with main

test "a dimension needs two faces of its own mold, and a size in whole microns" {
  with_server(() => {
    (bench, other) = (Bench(), Bench("bo"))
    (top, bottom) = (bench.face("plate", "top"), bench.face("plate", "bottom"))
    expect bench.add_dimension(top, top, 0).status() == 400
    expect bench.add_dimension(top, other.face("pin", "tip"), 10).text_at("field") == "to_face"
    expect bench.add_dimension(bottom, top, each(-1, 10_000_001)).status() == 400
    expect bench.add_dimension(bottom, top, 10, lower: 1, upper: 0).status() == 400
    expect bench.add_dimension(bottom, top, 10, takes_shim: true).text_at("code")
      == "seat_in_one_part"

    body = `{"from_face":2,"to_face":1,"nominal_um":10.5,"lower_um":0,"upper_um":0}`
    expect bench.designer.post("{bench.mold}/dimensions", body).text_at("field") == "nominal_um"
    expect bench.designer.get("{bench.mold}/dimensions").int_at("items.size") == 0
  })
}

test "a dimension's size can be revised, but not its faces" {
  with_server(() => {
    (bench, other) = (Bench(), Bench("bo"))
    added =
      bench.add_dimension(bench.face("plate", "bottom"), bench.face("plate", "top"), 100, -5, 5)
    path = "/dimensions/{added.int_at("id")}"
    revised = bench.designer.patch(bench.mold + path, `{"upper_um":9}`)
    expect revised.int_at("upper_um") == 9 and revised.int_at("lower_um") == -5
    for body in [`{"upper_um":-6}`, `{"takes_shim":true}`, `{"to_face":1}`] {
      expect bench.designer.patch(bench.mold + path, body).status() == 400
    }

    expect other.designer.patch(other.mold + path, `{"upper_um":7}`).status() == 404
    expect other.designer.delete(other.mold + path).status() == 404
  })
}

// ## Second chains

test "a second chain is refused, however long or whichever way, until the first is broken" {
  with_server(() => {
    bench = Bench()
    [a, b, c, d] = bench.plain_faces(4) else panic("there are four")
    first = bench.add_dimension(a, b, 100).int_at("id")
    expect bench.add_dimension(d, c, 100).status() == 201
    expect bench.add_dimension(b, c, 100).status() == 201
    for (from, to) in [(a, b), (b, a), (a, c), (d, a)] {
      expect conflict_of(bench.add_dimension(from, to, 100)) == "second_chain"
    }

    expect conflict_of(bench.designer.delete("{bench.mold}/faces/{a}")) == "in_use"
    expect bench.designer.delete("{bench.mold}/dimensions/{first}").status() == 204
    expect bench.add_dimension(d, a, 100).status() == 201
    expect bench.inspector.get("{bench.mold}/dimensions").int_at("items.size") == 3
  })
}

test "of dimensions that are sent at once and would close a ring, one is refused" {
  with_server(() => {
    bench = Bench()
    ring = bench.plain_faces(4)
    statuses = tasks.map_index(4, n => bench.add_dimension(ring[n], ring[(n + 1) % 4], 10).status())
    expect statuses.sorted() == [201, 201, 201, 409]
    expect bench.designer.get("{bench.mold}/dimensions").int_at("items.size") == 3
  })
}

fn force_dimension(from: Int, to: Int) -> Text? {
  broken_by("insert into dimension values (default, 1, {from}, {to}, 100, 0, 0, false)")
}

test "the database refuses a loop, whoever writes it" {
  with_server(() => {
    [a, b, c, d, e] = Bench().plain_faces(5) else panic("there are five")
    for (from, to) in [(a, b), (c, b), (c, d)] { expect force_dimension(from, to) is none }
    for (from, to) in [(a, b), (b, a), (a, c), (a, d), (d, a)] {
      expect force_dimension(from, to) == "no_second_chain"
    }

    expect broken_by("""
      insert into dimension values
        (default, 1, {a}, {e}, 100, 0, 0, false), (default, 1, {e}, {d}, 100, 0, 0, false)
      """)
      == "no_second_chain"

    expect force_dimension(d, e) is none
    expect broken_by("update dimension set to_face = {a} where to_face = {e}")
      == "dimension_keeps_its_faces"
  })
}

test "the database refuses one side of a ring whose sides are written at once" {
  with_server(() => {
    ring = Bench().plain_faces(4)
    broken = tasks.map_index(4, n => force_dimension(ring[n], ring[(n + 1) % 4]))
    expect broken.filter_map(rule => rule) == ["no_second_chain"]
  })
}

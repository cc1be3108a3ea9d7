// Specifying a gap, and the chain and the range that it's shown with.
import server/scenarios { kill, start }
import ../main { with_server }
import ./bench { Bench, conflict_of, range_at }

with main

test "a gap shows its chain, with each dimension's direction, and outlasts a restart" {
  with_server(() => {
    bench = Bench()
    pocket = bench.draw_pocket()
    kill()
    start([])

    vent = bench.gap(pocket.vent)
    expect range_at(vent) == (80, 120) and vent.text_at("verdict") == "out"
    expect vent.int_at("chain.size") == 3
    expect vent.int_at("chain.0.dimension_id") == pocket.height
    expect vent.text_at("chain.0.direction") == "backward"
    expect vent.int_at("chain.0.from_face") == pocket.top
      and vent.int_at("chain.0.to_face") == pocket.base
    expect range_at(vent, "chain.0.travel") == (-19_920, -19_900)
    expect vent.text_at("chain.2.direction") == "forward"
    expect range_at(vent, "chain.2.travel") == (20_000, 20_020)

    listed = bench.inspector.get("{bench.mold}/gaps")
    expect range_at(listed, "items.0.range") == (80, 120) and not listed.body.contains(`"chain"`)
    back = bench.inspector.get("{bench.mold}/chain?from_face={pocket.rim}&to_face={pocket.top}")
    expect range_at(back) == (-120, -80)
  })
}

test "a gap follows changes to its limits and its dimensions" {
  with_server(() => {
    bench = Bench()
    pocket = bench.draw_pocket()
    (vent, depth) = ("{bench.mold}/gaps/{pocket.vent}", "{bench.mold}/dimensions/{pocket.depth}")
    expect bench.designer.patch(vent, `{"max_um":119}`).text_at("verdict") == "at_risk"
    expect bench.designer.patch(vent, `{"min_um":120}`).status() == 400
    _ = bench.designer.patch(depth, `{"upper_um":19}`)
    expect bench.gap(pocket.vent).text_at("verdict") == "within"

    _ = bench.designer.delete(depth)
    broken = bench.gap(pocket.vent)
    expect broken.text_at("verdict") == "no_chain"
    expect broken.json_at("range") == "null" and broken.json_at("chain") == "null"
    ends = "from_face={pocket.top}&to_face={pocket.rim}"
    expect bench.designer.get("{bench.mold}/chain?{ends}").text_at("code") == "no_chain"

    expect conflict_of(bench.designer.delete("{bench.mold}/faces/{pocket.rim}")) == "in_use"
    expect bench.designer.delete(vent).status() == 204 and bench.gap(pocket.vent).status() == 404
  })
}

test "a gap needs a name of its own, two of its mold's faces, and limits in order" {
  with_server(() => {
    (bench, other) = (Bench(), Bench("bo"))
    pocket = bench.draw_pocket()
    expect conflict_of(bench.add_gap("vent", pocket.floor, pocket.rim, 0, 1)) == "name_taken"
    expect bench.add_gap("new", pocket.rim, pocket.rim, 0, 1).status() == 400
    expect bench.add_gap("new", pocket.floor, pocket.rim, 1, 0).status() == 400
    expect other.add_gap("new", pocket.floor, pocket.rim, 0, 1).status() == 400
    expect other.gap(pocket.vent).status() == 404
  })
}

test "the chain between any two faces is shown once it exists, even at the limits of a length" {
  with_server(() => {
    bench = Bench()
    (pocket, _) = bench.example()
    end = bench.face("bar", "end")
    path = "{bench.mold}/chain?from_face={end}&to_face="
    missing = bench.designer.get("{path}{pocket.floor}")
    expect missing.status() == 404 and missing.text_at("code") == "no_chain"
    expect bench.designer.get("{path}{end}").status() == 400

    longest = 10_000_000
    expect bench.add_dimension(pocket.rim, end, longest, -longest - 1, 0).status() == 400
    expect bench.add_dimension(pocket.rim, end, longest, -longest, longest).status() == 201
    shown = bench.designer.get("{path}{pocket.floor}")
    expect range_at(shown) == (-20_020_010, -20_010) and shown.int_at("chain.size") == 2
    for n in 0..2 { expect shown.text_at("chain.{n}.direction") == "backward" }
    expect shown.json_at("bypassed_seats") == "[]"
  })
}

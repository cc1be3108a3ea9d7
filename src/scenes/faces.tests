// Adding, removing and correcting molds and faces. names.tests and seats.tests have the corrections
// that are refused for a name or a seat.
import json
import tasks
import server/scenarios { anonymous }
import ../main { with_server }
import ./bench { Bench, admin, conflict_of, range_at, suggested }

with main

test "a designer adds a mold, under a name of its own" {
  with_server(() => {
    bench = Bench()
    expect bench.designer.post("/molds", `{"name":"M-1"}`).text_at("name") == "M-1"
    expect conflict_of(bench.designer.post("/molds", `{"name":"M-1"}`)) == "name_taken"
    expect bench.designer.post("/molds", `{"name":" "}`).status() == 400
    expect bench.designer.post("/molds", `{"name":"M\u0000"}`).status() == 400
    expect anonymous().post("/molds", `{"name":"M-2"}`).status() == 401
    expect bench.inspector.post("/molds", `{"name":"M-2"}`).status() == 403
    expect admin().post("/molds", `{"name":"M-2"}`).status() == 403
    expect bench.inspector.get("/molds").int_at("items.size") == 2
  })
}

test "a face is named once in its part, and keeps its mold from being removed" {
  with_server(() => {
    (bench, other) = (Bench(), Bench("bo"))
    top = bench.face("前模板", "top")
    expect conflict_of(bench.add_face("前模板", "top")) == "name_taken"
    expect other.add_face("前模板", "top").status() == 201
    expect bench.inspector.get("{bench.mold}/faces").int_at("items.size") == 1

    expect conflict_of(bench.designer.delete(bench.mold)) == "in_use"
    expect other.designer.delete("{other.mold}/faces/{top}").status() == 404
    expect bench.designer.delete("{bench.mold}/faces/{top}").status() == 204
    expect bench.designer.delete(bench.mold).status() == 204
    expect bench.add_face("pin", "tip").status() == 404
    expect bench.designer.get("{bench.mold}/faces").status() == 404
  })
}

// ## Correcting a face

test "a face that's in use is renamed with no work lost, and its old name is then free" {
  with_server(() => {
    bench = Bench()
    (pocket, shim) = bench.example()
    _ = bench.fit(pocket.vent, pocket.seat, shim)
    work = bench.work_on(pocket)

    corrected = bench.correct(pocket.top, `{"name":"shut-off"}`)
    expect corrected.status() == 200
    expect corrected.body == `{"id":4,"part":"insert","name":"shut-off"}`
    expect bench.inspector.get("{bench.mold}/faces").json_at("items.3") == corrected.body

    vent = bench.gap(pocket.vent)
    expect range_at(vent) == (16, 20) and vent.text_at("verdict") == "within"
    expect bench.inspector.get("{bench.mold}/dimensions").int_at("items.2.measured_um") == 19_912
    expect bench.stack_in(pocket.seat) == [shim] and bench.counts_on_hand() == [4]
    expect bench.work_on(pocket) == work
    expect bench.add_face("insert", "top").status() == 201
  })
}

test "a correction needs good values, a designer, and a face of the mold in the path" {
  with_server(() => {
    (bench, other) = (Bench(), Bench("bo"))
    top = bench.example().0.top
    for body in [
      `{"name":""}`,
      `{"part":"core "}`,
      `{"name":null}`,
      `{"part":null}`,
      `{"label":"x"}`,
      `{"label":null}`,
      `{"id":9}`,
      `{"name":"a\u0000"}`,
      `{"part":"core","name":""}`,
      `null`,
    ] {
      expect bench.correct(top, body).status() == 400
    }

    expect bench.correct(top, json.object().put("name", "顶".repeat(101)).finish()).status() == 400
    for person in [bench.inspector, admin()] {
      expect person.patch("{bench.mold}/faces/{top}", `{"name":"x"}`).status() == 403
    }

    for body in [`{"name":"x"}`, `{}`] {
      expect bench.correct(99, body).status() == 404 and other.correct(top, body).status() == 404
    }

    expect bench.face_names() == ["plate/floor", "plate/rim", "insert/base", "insert/top"]
  })
}

test "a face counts as being on its corrected part, which can free a shim or hold it up" {
  with_server(() => {
    bench = Bench()
    (pocket, shim) = bench.example()
    step = bench.face("insret", "step")
    rise = bench.add_gap("rise", pocket.base, step, 0, 20_000)
    expect rise.text_at("verdict") == "no_chain"
    expect bench.gap(pocket.vent).text_at("why_no_shim") == "other_gap_has_no_chain"

    expect bench.correct(step, `{"part":"insert"}`).status() == 200
    expect bench.gap(rise.int_at("id")).text_at("verdict") == "no_chain"
    expect suggested(bench.gap(pocket.vent)) == ([shim], (16, 20))

    expect bench.correct(step, `{"part":"slide"}`).status() == 200
    expect bench.gap(pocket.vent).text_at("why_no_shim") == "other_gap_has_no_chain"
    expect conflict_of(bench.fit(pocket.vent, pocket.seat, shim)) == "would_not_help"
  })
}

test "a part that stands on a shim is renamed a face at a time, with no work lost" {
  with_server(() => {
    bench = Bench()
    (pocket, shim) = bench.example()
    _ = bench.fit(pocket.vent, pocket.seat, shim)
    work = bench.work_on(pocket)
    for face in [pocket.base, pocket.top] {
      corrected = bench.correct(face, `{"part":"前模仁"}`)
      expect corrected.status() == 200 and corrected.text_at("part") == "前模仁"
      expect range_at(bench.gap(pocket.vent)) == (16, 20) and bench.work_on(pocket) == work
    }
  })
}

test "a face's part and name that are corrected at once are both kept" {
  set_time_limit(5m)
  with_server(() => {
    bench = Bench()
    face = bench.face("insret", "tpo")
    bodies = [`{"part":"insert"}`, `{"name":"top"}`]
    replies = simulate(only: [], () => tasks.map_index(2, n => bench.correct(face, bodies[n])))
    expect replies.all(reply => reply.status() == 200) and bench.face_names() == ["insert/top"]
  })
}

// A seat has to be all that joins two different parts, and can't be plainly backward.
import sql
import tasks
import server/scenarios { Reply }
import ../main { with_server }
import ./bench { Bench, bad_request_of, broken_by, conflict_of, range_at, suggested }
import ./old_molds {
  its_insert_revised, its_seat_bypassed, its_shim_fitted, its_step_misspelled, old_example,
  with_old_mold,
}

with main

// ## Drawing around a seat

test "a dimension that would put a part on both sides of a seat is refused" {
  with_server(() => {
    bench = Bench()
    pocket = bench.draw_pocket()
    (ledge, step) = (bench.face("plate", "ledge"), bench.face("insert", "step"))
    for (from, to) in [(pocket.floor, step), (step, pocket.rim), (ledge, step)] {
      expect conflict_of(bench.add_dimension(from, to, 5)) == "seat_bypassed"
    }

    expect bench.add_dimension(ledge, step, 0)
      .contains("from face {pocket.floor} to face {pocket.base}")
    expect bench.designer.get("{bench.mold}/dimensions").int_at("items.size") == 3
    expect bench.add_dimension(pocket.base, step, 19_995).status() == 201
  })
}

test "a seat can't be added, or marked later, between parts that are joined another way" {
  with_server(() => {
    bench = Bench()
    (floor, base, step) =
      (bench.face("plate", "floor"), bench.face("insert", "base"), bench.face("insert", "step"))
    other_way = bench.add_dimension(floor, step, 19_995).int_at("id")
    expect conflict_of(bench.add_dimension(floor, base, 0, takes_shim: true)) == "seat_bypassed"

    contact = "{bench.mold}/dimensions/{bench.add_dimension(floor, base, 0).int_at("id")}"
    expect conflict_of(bench.designer.patch(contact, `{"takes_shim":true}`)) == "seat_bypassed"
    _ = bench.designer.delete("{bench.mold}/dimensions/{other_way}")
    expect bench.designer.patch(contact, `{"takes_shim":true}`).status() == 200
  })
}

test "a change that would bypass two seats is refused for the first" {
  with_server(() => {
    bench = Bench()
    (pocket, _) = bench.example()
    (foot, tip) = (bench.face("pin", "foot"), bench.face("pin", "tip"))
    expect bench.add_dimension(pocket.top, foot, 0, takes_shim: true).status() == 201
    drawn = bench.add_dimension(pocket.floor, tip, 100)
    expect conflict_of(drawn) == "seat_bypassed" and drawn.contains("seat from face 1 to face 3 ")

    collar = bench.face("pni", "collar")
    expect bench.add_dimension(pocket.floor, collar, 100).status() == 201
    corrected = bench.correct(collar, `{"part":"pin"}`)
    expect conflict_of(corrected) == "seat_bypassed"
    expect corrected.text_at("error") == drawn.text_at("error")
  })
}

test "of a seat and a dimension around it that are sent at once, one is refused" {
  with_server(() => {
    bench = Bench()
    floor = bench.face("plate", "floor")
    ends = [bench.face("insert", "base"), bench.face("insert", "step")]
    statuses =
      tasks.map_index(2, n => bench.add_dimension(floor, ends[n], 0, takes_shim: n == 0).status())
    expect statuses.sorted() == [201, 409]
  })
}

// ## Correcting a face beside a seat

test "a correction can't put a part on both sides of a seat, with or without a shim in it" {
  with_server(() => {
    bench = Bench()
    (pocket, shim) = bench.example()
    if each(false, true) { _ = bench.fit(pocket.vent, pocket.seat, shim) }
    step = bench.face("insret", "step")
    other_way = bench.add_dimension(pocket.floor, step, 19_995).int_at("id")
    (named, work) = (bench.face_names(), bench.work_on(pocket))
    for (face, body) in [
      (step, `{"part":"insert"}`),
      (step, `{"part":"Ｉnsert","name":"ledge"}`),
      (pocket.top, `{"part":"plate"}`),
      (pocket.base, `{"part":"insret"}`),
    ] {
      expect conflict_of(bench.correct(face, body)) == "seat_bypassed"
    }

    for (face, body) in [(pocket.base, `{"part":"Plate"}`), (pocket.floor, `{"part":"insert"}`)] {
      expect bad_request_of(bench.correct(face, body)) == "seat_in_one_part"
    }

    expect bench.face_names() == named and bench.work_on(pocket) == work
    _ = bench.designer.delete("{bench.mold}/dimensions/{other_way}")
    expect bench.correct(step, `{"part":"insert"}`).status() == 200
  })
}

test "a mistyped part is corrected with no measurement lost, once the seat takes no shim" {
  with_server(() => {
    bench = Bench()
    (pocket, _) = bench.example()
    step = bench.face("insret", "step")
    _ = bench.measure(bench.add_dimension(pocket.floor, step, 20_005).int_at("id"), 20_005)
    expect conflict_of(bench.correct(step, `{"part":"insert"}`)) == "seat_bypassed"

    seat = "{bench.mold}/dimensions/{pocket.seat}"
    expect bench.designer.patch(seat, `{"takes_shim":false}`).status() == 200
    expect bench.correct(step, `{"part":"insert"}`).status() == 200
    expect bench.designer.get("{bench.mold}/dimensions").int_at("items.3.measured_um") == 20_005
    vent = bench.gap(pocket.vent)
    expect range_at(vent) == (98, 98) and vent.text_at("why_no_shim") == "no_seat"
    expect conflict_of(bench.designer.patch(seat, `{"takes_shim":true}`)) == "seat_bypassed"
  })
}

test "two faces that are dimensioned to each other cross a seat by way of a new part" {
  with_server(() => {
    bench = Bench()
    _ = bench.draw_pocket()
    pair = [bench.face("plate", "step"), bench.face("plate", "ledge")]
    _ = bench.add_dimension(pair[0], pair[1], 100)
    expect conflict_of(bench.correct(pair[0], `{"part":"insert"}`)) == "seat_bypassed"
    for body in [`{"part":"spare"}`, `{"part":"insert"}`] {
      for face in pair { expect bench.correct(face, body).status() == 200 }
    }
  })
}

test "of a correction and another change that would together bypass a seat, one is refused" {
  set_time_limit(5m)
  with_server(() => {
    bench = Bench()
    pocket = bench.draw_pocket()
    (step, ledge) = (bench.face("insret", "step"), bench.face("palte", "ledge"))
    _ = bench.add_dimension(ledge, step, 5)
    is_a_dimension = each(false, true)
    replies = simulate(only: [], () => tasks.map_index(2, n => {
      if n == 0 { return bench.correct(step, `{"part":"insert"}`) }
      if is_a_dimension { return bench.add_dimension(pocket.floor, ledge, 5) }
      bench.correct(ledge, `{"part":"plate"}`)
    }))

    expect replies.count(reply => reply.status() < 300) == 1
    expect replies.filter_map(conflict_of) == ["seat_bypassed"]
    expect bench.designer.get("{bench.mold}/gaps").json_at("bypassed_seats") == "[]"
  })
}

// ## A bypassed seat that an earlier release stored

test "no shim goes in a stored seat that a part bypasses, until that part is redrawn" {
  with_old_mold([old_example, its_seat_bypassed], bench => {
    (vent, seat, shim, base, step) = (1, 2, 1, 3, 5)
    expect bench.gap(vent).json_at("suggestion") == "null"
    expect bench.gap(vent).text_at("why_no_shim") == "seat_bypassed"
    expect conflict_of(bench.fit(vent, seat, shim)) == "would_not_help"
    expect bench.designer.get("/molds/1/gaps").json_at("bypassed_seats") == "[{seat}]"
    expect bench.add_dimension(step, bench.face("pin", "tip"), 100).status() == 201

    expect bench.designer.delete("/molds/1/dimensions/4").status() == 204
    expect bench.add_dimension(base, step, 20_005).status() == 201
    expect bench.designer.get("/molds/1/gaps").json_at("bypassed_seats") == "[]"
    expect bench.gap(vent).text_at("why_no_shim") == "would_harm_other_gaps"
    _ = bench.designer.patch("/molds/1/gaps/2", `{"min_um":-77}`)
    expect range_at(bench.fit(vent, seat, shim), "gaps.1.range") == (-77, -73)
  })
}

test "a seat that was stored bypassed holds up no correction, and excuses none that spoils a seat" {
  with_old_mold([old_example, its_seat_bypassed], bench => {
    (seat, base, top, step) = (2, 3, 4, 5)
    (foot, tip) = (bench.face("pin", "foot"), bench.face("pni", "tip"))
    _ = bench.add_dimension(top, foot, 0, takes_shim: true)
    _ = bench.add_dimension(foot, tip, 100)
    expect bench.correct(tip, `{"part":"pin"}`).status() == 200
    expect conflict_of(bench.correct(tip, `{"part":"plate"}`)) == "seat_bypassed"
    expect bench.correct(base, `{"part":"plate"}`).text_at("code") == "seat_in_one_part"
    expect bench.designer.get("/molds/1/gaps").json_at("bypassed_seats") == "[{seat}]"

    expect bench.correct(step, `{"part":"plate"}`).status() == 200
    expect bench.designer.get("/molds/1/gaps").json_at("bypassed_seats") == "[]"
  })
}

const its_seat_in_one_part: Sql = """
  insert into face (mold_id, part, name) values (1, 'insert' || chr(127), 'tip');
  insert into dimension values (default, 1, 4, 5, 0, 0, 0, true)
  """

test "a seat that was stored in one part counts as bypassed, and can only be made solid" {
  with_old_mold([old_example, its_seat_in_one_part], bench => {
    (vent, seat, shim, path) = (1, 2, 1, "/molds/1/dimensions/4")
    shown = bench.gap(vent)
    expect shown.json_at("bypassed_seats") == "[4]"
    expect shown.int_at("suggestion.dimension_id") == seat
      and suggested(shown) == ([shim], (16, 20))

    expect bad_request_of(bench.designer.patch(path, `{"upper_um":1}`)) == "seat_in_one_part"
    expect bench.designer.patch(path, `{"takes_shim":false}`).status() == 200
    expect bench.gap(vent).json_at("bypassed_seats") == "[]"
  })
}

const shimmed_under_a_step = [old_example, its_seat_bypassed, its_step_misspelled, its_shim_fitted]

test "a gap that a bypassed seat's shim may have closed comes with a warning, until it's redrawn" {
  with_old_mold(shimmed_under_a_step, bench => {
    (vent, step, depth) = (1, 2, 1)
    shown = bench.gap(step)
    expect range_at(shown) == (5, 5) and shown.text_at("verdict") == "within"
    for reply in [
      bench.designer.get("/molds/1/gaps"),
      shown,
      bench.designer.get("/molds/1/chain?from_face=5&to_face=2"),
      bench.measure(depth, 20_010),
    ] {
      expect reply.json_at("bypassed_seats") == "[2]"
    }

    _ = bench.inspector.delete("/molds/1/dimensions/2/shim")
    emptied = bench.gap(vent)
    expect range_at(emptied) == (98, 98) and emptied.text_at("why_no_shim") == "seat_bypassed"
    _ = bench.designer.delete("/molds/1/dimensions/4")
    expect bench.gap(vent).json_at("bypassed_seats") == "[]"
  })
}

// A pin stands on a second seat, which isn't bypassed, and gap 3 wants the shim there.
const its_pin: Sql = """
  insert into face (mold_id, part, name) values (1, 'pin', 'foot'), (1, 'pin', 'tip');
  insert into dimension values (default, 1, 2, 6, 0, 0, 0, true);
  insert into gap values (default, 1, 'lift', 2, 6, 70, 90)
  """

// This finds each route of a mold by itself. One that's added later needs a body here that works.
test "no reply shows a range without naming its mold's bypassed seats" {
  with_old_mold(shimmed_under_a_step + [its_pin], bench => {
    bodies = [
      `{}`,
      `{"part":"pin","name":"collar"}`,
      `{"from_face":6,"to_face":7,"nominal_um":9,"lower_um":0,"upper_um":0}`,
      `{"name":"reach","from_face":5,"to_face":6,"min_um":0,"max_um":99}`,
      `{"measured_um":20010}`,
      `{"dimension_id":5,"shim_id":1}`,
    ]

    routes = scenarios.served_routes()
      .filter(((method, pattern)) => method != "DELETE" and pattern.starts_with("/molds/:mold_id/"))
    var ranged = Set<(Text, Text)>()
    for (method, pattern) in routes {
      var replies = List<Reply>()
      for path in scenarios.fill_in_path(pattern.replace(":mold_id", "1"), ["3", "1"]) {
        for person in [bench.designer, bench.inspector] {
          if method == "GET" {
            replies.push(person.get("{path}?from_face=5&to_face=2"))
          } else {
            replies.append(bodies.map(body => person.call(method, path, body)))
          }
        }
      }

      expect (pattern, replies.any(reply => reply.status() < 300)) == (pattern, true)
      for reply in replies.filter(reply => reply.body.contains(`"range"`)) {
        expect reply.json_at("bypassed_seats") == "[2]"
        ranged.add((method, pattern))
      }
    }

    expect ranged.size == 7
  })
}

// ## Backward seats

test "a seat that's plainly backward can't be added, or marked later" {
  with_server(() => {
    bench = Bench()
    (pocket, _) = bench.example()
    _ = bench.designer.delete("{bench.mold}/dimensions/{pocket.seat}")
    expect bad_request_of(
      bench.add_dimension(pocket.base, pocket.floor, 0, -45, -43, takes_shim: true)
    ) == "seat_backward"

    solid = bench.add_dimension(pocket.base, pocket.floor, 0, -45, -43)
    expect solid.status() == 201
    path = "{bench.mold}/dimensions/{solid.int_at("id")}"
    expect bad_request_of(bench.designer.patch(path, `{"takes_shim":true}`)) == "seat_backward"
    expect bench.gap(pocket.vent).text_at("why_no_shim") == "no_seat"

    _ = bench.designer.delete(path)
    seat = bench.add_dimension(pocket.floor, pocket.base, 0, 43, 45, takes_shim: true).int_at("id")
    entered = bench.measure(pocket.height, 20_026)
    expect range_at(entered, "gaps.0.range") == (-61, -59)
    expect entered.text_at("gaps.0.why_no_shim") == "no_thickness_fits"
    expect bench.measure(seat, -3).status() == 201
  })
}

test "a seat can be revised until it only just reaches 0, and no further" {
  with_server(() => {
    bench = Bench()
    (pocket, shim) = bench.example()
    expect bad_request_of(bench.revise(pocket.seat, 5, -9, -6)) == "seat_backward"
    expect range_at(bench.gap(pocket.vent)) == (98, 98)

    expect bench.revise(pocket.seat, 5, -9, -5).status() == 200
    vent = bench.gap(pocket.vent)
    expect range_at(vent) == (98, 102) and suggested(vent) == ([shim], (16, 24))
    expect bad_request_of(bench.designer.patch("{bench.mold}/dimensions/2", `{"nominal_um":4}`))
      == "seat_backward"
    for reply in [vent, bench.fit(pocket.vent, pocket.seat, shim)] {
      expect reply.json_at("bypassed_seats") == "[]"
    }
  })
}

test "the database refuses a seat that can't reach 0, whoever writes it" {
  with_server(() => {
    _ = Bench().draw_pocket()
    expect broken_by("update dimension set lower_um = -nominal_um - 9, upper_um = -nominal_um")
      is none
    expect broken_by("update dimension set upper_um = upper_um - 1 where takes_shim") is not none
    expect broken_by("update dimension set upper_um = upper_um - 1 where not takes_shim") is none
    expect broken_by("update dimension set takes_shim = true") is not none
  })
}

const its_seat_backward: Sql = """
  update dimension set from_face = 3, to_face = 1, lower_um = -45, upper_um = -43 where id = 2
  """

test "a seat that was stored backward is taken as it is, until it's revised" {
  with_old_mold([old_example, its_insert_revised, its_seat_backward], bench => {
    (vent, seat, height, shim, path) = (1, 2, 3, 1, "/molds/1/dimensions/2")
    _ = bench.measure(seat, -44)
    _ = bench.measure(height, 20_026)
    expect range_at(bench.fit(vent, seat, shim), "gaps.0.range") == (18, 22)
    expect bench.inspector.delete("{path}/shim").status() == 204

    for body in [`{}`, `{"upper_um":-1}`] {
      expect bad_request_of(bench.designer.patch(path, body)) == "seat_backward"
    }

    expect bench.designer.patch(path, each(`{"upper_um":0}`, `{"takes_shim":false}`)).status()
      == 200
  })
}

// ## The order of refusals

test "a seat with several faults gets the first refusal that applies" {
  with_server(() => {
    bench = Bench()
    (pocket, shim) = bench.example()
    (floor, base, top) = (pocket.floor, pocket.base, pocket.top)
    unknown = bench.add_dimension(top, 99, 0, -45, -45, takes_shim: true)
    expect unknown.status() == 400 and unknown.text_at("field") == "to_face"
    expect bad_request_of(bench.add_dimension(top, base, 0, -45, -45, takes_shim: true))
      == "seat_in_one_part"
    expect bad_request_of(bench.add_dimension(base, floor, 0, -45, -45, takes_shim: true))
      == "seat_backward"
    expect conflict_of(bench.add_dimension(base, floor, 0, takes_shim: true)) == "second_chain"

    expect bench.fit(pocket.vent, pocket.seat, shim).status() == 200
    expect bad_request_of(bench.revise(pocket.seat, 0, -45, -45)) == "seat_backward"
    solid = `{"nominal_um":0,"lower_um":-45,"upper_um":-45,"takes_shim":false}`
    expect conflict_of(bench.designer.patch("{bench.mold}/dimensions/{pocket.seat}", solid))
      == "shim_fitted"
  })
}

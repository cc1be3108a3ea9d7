// These tests run the real server beside an empty database, on a simulated network and clock.
import sql
import tasks
import server/access_test { Customer }
import server/db { Schema }
import server/scenarios { Reply, TestClient, anonymous, as_user, kill, start }
import server/test_db
import ./scenes/bench {
  Bench, Pocket, admin, broken_by, conflict_of, force_measurement, hire, range_at, spacer_of,
  stack_at, suggested, with_token,
}
import ./scenes/old_molds {
  its_insert_revised, its_seat_bypassed, its_shim_fitted, its_step_misspelled, old_example,
  with_old_mold,
}

with main

// ## Accounts

test "only an admin hands out tokens, and a token ends when it's replaced or revoked" {
  with_server(() => {
    ann = hire("ann", :designer)
    expect ann.get("/molds").status() == 200 and anonymous().get("/molds").status() == 401
    expect ann.post("/accounts/2/token", "").status() == 403
      and ann.get("/accounts").status() == 403
    expect admin().get("/accounts").text_at("items.1.role") == "designer"

    again = with_token("ann", admin().post("/accounts/2/token", "").text_at("token"))
    expect ann.get("/molds").status() == 401 and again.get("/molds").status() == 200
    expect admin().delete("/accounts/2/token").status() == 204
    expect again.get("/molds").status() == 401
  })
}

test "whoever's token is said to be replaced or revoked, it ends, and no other does" {
  with_server(() => {
    people = [admin()] + Role.all.map(role => hire(role.name, role))
    at = each(0..people.size)
    reply = admin().call(each("POST", "DELETE"), "/accounts/{at + 1}/token", "")
    for n, person in people {
      has_ended = n == at and reply.status() < 300
      expect person.get("/molds").status() == if has_ended { 401 } else { 200 }
    }
  })
}

test "the first admin's token is a setting, so the routes don't pretend to end it" {
  with_server(() => {
    expect conflict_of(admin().delete("/accounts/1/token")) == "token_is_a_setting"
    expect conflict_of(admin().post("/accounts/1/token", "")) == "token_is_a_setting"
  })
}

// ## Fitting

test "a shim that wouldn't help, or no longer would, isn't fitted" {
  with_server(() => {
    (bench, other) = (Bench(), Bench("bo"))
    pocket = bench.measured_pocket()
    (right, wrong) =
      (bench.add_shim("0.08", 80).int_at("id"), bench.add_shim("0.05", 50).int_at("id"))
    expect other.fit(pocket.vent, pocket.seat, right).status() == 404
    for (seat, shim) in [
      (pocket.seat, wrong),
      (pocket.seat, 99),
      (pocket.height, right),
      (99, right),
    ] {
      expect conflict_of(bench.fit(pocket.vent, seat, shim)) == "would_not_help"
    }

    expect bench.gap(pocket.vent).int_at("suggestion.shim_id") == right
    _ = bench.add_gap("rise", pocket.floor, pocket.top, 19_900, 19_989)
    expect conflict_of(bench.fit(pocket.vent, pocket.seat, right)) == "would_not_help"
    expect bench.counts_on_hand() == [1, 1]
  })
}

test "a seat that holds a shim can't be measured, removed or made solid" {
  with_server(() => {
    bench = Bench()
    pocket = bench.measured_pocket()
    shim = bench.add_shim("0.08", 80).int_at("id")
    _ = bench.fit(pocket.vent, pocket.seat, shim)
    seat = "{bench.mold}/dimensions/{pocket.seat}"
    expect conflict_of(bench.measure(pocket.seat, 80)) == "shim_fitted"
    expect conflict_of(bench.designer.delete(seat)) == "shim_fitted"
    expect conflict_of(bench.designer.patch(seat, `{"takes_shim":false}`)) == "shim_fitted"
    expect conflict_of(bench.inspector.delete("/shims/{shim}")) == "in_use"
  })
}

test "of two shims that would together push a third gap out, only one is fitted" {
  with_server(() => {
    bench = Bench()
    [a, b, c] = bench.plain_faces(3) else panic("there are three")
    seats = [(a, b), (b, c)].map(
      ((from, to)) => bench.add_dimension(from, to, 0, takes_shim: true).int_at("id")
    )
    wanting = [(a, b), (b, c)].map(
      ((from, to)) => bench.add_gap("at {from}", from, to, 50, 60).int_at("id")
    )
    overall = bench.add_gap("overall", a, c, 0, 100).int_at("id")

    // They're of different kinds, so that the two requests write no row in common.
    kinds = [50, 51].map(thickness => bench.add_shim("{thickness}", thickness).int_at("id"))
    statuses = tasks.map_index(2, n => bench.fit(wanting[n], seats[n], kinds[n]).status())
    expect statuses.sorted() == [200, 409] and bench.gap(overall).text_at("verdict") == "within"
  })
}

// ## Stacks

test "a stack is fitted in any order, added to, and taken out whole" {
  with_server(() => {
    bench = Bench()
    pocket = bench.stacking_example()
    seat = "{bench.mold}/dimensions/{pocket.seat}"
    entered = bench.measure(pocket.height, 19_840)
    expect range_at(entered, "gaps.0.range") == (170, 170)
    expect suggested(entered, "gaps.0.") == ([2, 3], (16, 24))
    expect range_at(entered, "gaps.0.suggestion.thickness") == (146, 154)
    expect spacer_of(entered, "gaps.0.") is none

    fitted = bench.fit_stack(pocket.vent, pocket.seat, [3, 2])
    expect stack_at(fitted, "dimension") == [2, 3] and bench.counts_on_hand() == [5, 4, 0, 5]
    expect range_at(fitted, "gaps.0.range") == (16, 24)
    expect fitted.text_at("gaps.0.verdict") == "within"
    for kind in [2, 3] {
      expect conflict_of(bench.inspector.delete("/shims/{kind}")) == "in_use"
    }

    expect conflict_of(bench.measure(pocket.seat, 150)) == "shim_fitted"
    expect conflict_of(bench.designer.delete(seat)) == "shim_fitted"
    expect conflict_of(bench.designer.patch(seat, `{"takes_shim":false}`)) == "shim_fitted"

    again = bench.measure(pocket.height, 19_820)
    expect range_at(again, "gaps.0.range") == (36, 44)
    expect suggested(again, "gaps.0.") == ([2, 3, 4], (15, 25))
    expect bench.fit_stack(pocket.vent, pocket.seat, [2, 3, 4]).status() == 200
    expect bench.counts_on_hand() == [5, 4, 0, 4]

    expect bench.inspector.delete("{seat}/shim").status() == 204
    expect bench.stack_in(pocket.seat) == [] and bench.counts_on_hand() == [5, 5, 1, 5]
    expect range_at(bench.gap(pocket.vent)) == (190, 190)
  })
}

test "a stack that works is accepted, even if one shim would do" {
  with_server(() => {
    bench = Bench()
    pocket = bench.stacking_example()
    entered = bench.measure(pocket.height, 19_897)
    expect suggested(entered, "gaps.0.") == ([3], (11, 15))

    fitted = bench.fit_stack(pocket.vent, pocket.seat, [4, 2, 4])
    expect range_at(fitted, "gaps.0.range") == (19, 27) and bench.counts_on_hand() == [5, 4, 1, 3]
  })
}

test "a stack has at most three shims, and no more of a kind than there are" {
  with_server(() => {
    bench = Bench()
    pocket = bench.stacking_example()
    _ = bench.measure(pocket.height, 19_790)
    expect suggested(bench.gap(pocket.vent)) == ([1, 3, 4], (15, 25))
    expect conflict_of(bench.fit_stack(pocket.vent, pocket.seat, [3, 3])) == "would_not_help"
    expect conflict_of(bench.fit_stack(pocket.vent, pocket.seat, [3, 99])) == "would_not_help"
    expect bench.fit_stack(pocket.vent, pocket.seat, [2, 2, 2, 2]).status() == 400
    expect bench.counts_on_hand() == [5, 5, 1, 5]

    _ = bench.inspector.patch("/shims/3", `{"on_hand":2}`)
    expect suggested(bench.gap(pocket.vent)) == ([3, 3], (16, 24))
    expect conflict_of(bench.fit_stack(pocket.vent, pocket.seat, [3, 3, 99])) == "would_not_help"
    expect bench.fit_stack(pocket.vent, pocket.seat, [3, 3]).status() == 200
  })
}

test "a stack may be three of one kind" {
  with_server(() => {
    bench = Bench()
    pocket = bench.stacking_example()
    expect suggested(bench.measure(pocket.height, 19_750), "gaps.0.") == ([1, 1, 1], (14, 26))
    expect bench.fit_stack(pocket.vent, pocket.seat, [1, 1, 1]).status() == 200
    expect bench.counts_on_hand() == [2, 5, 1, 5]
  })
}

test "a fitting has either shim_id or shim_ids, and a null counts as neither" {
  with_server(() => {
    bench = Bench()
    path = "{bench.mold}/gaps/{bench.stacking_example().vent}/shim"
    for body in [
      `{"dimension_id":2}`,
      `{"dimension_id":2,"shim_id":null,"shim_ids":null}`,
      `{"dimension_id":2,"shim_id":1,"shim_ids":[1]}`,
      `{"dimension_id":2,"shim_id":1,"shim_ids":[]}`,
    ] {
      expect bench.inspector.post(path, body).status() == 400
    }

    fitted = bench.inspector.post(path, `{"dimension_id":2,"shim_id":null,"shim_ids":[1]}`)
    expect stack_at(fitted, "dimension") == [1]
  })
}

test "a stack is swapped wholly or not at all, whatever fails" {
  set_time_limit(5m)
  with_server(() => {
    bench = Bench()
    pocket = bench.stacking_example()
    _ = bench.measure(pocket.height, 19_840)
    _ = bench.fit_stack(pocket.vent, pocket.seat, [2, 3])
    _ = bench.measure(pocket.height, 19_790)
    _ = simulate(() => bench.fit_stack(pocket.vent, pocket.seat, [1, 3, 4]))

    stack = bench.stack_in(pocket.seat)
    expect stack == [2, 3] or stack == [1, 3, 4]
    expect bench.counts_on_hand() == if stack == [2, 3] { [5, 4, 0, 5] } else { [4, 5, 0, 4] }
  })
}

// ## Working side by side

type Chore =
  | measure
  | withdraw
  | fit
  | take_out
  | add_face
  | correct_face
  | add_dimension
  | revise_dimension
  | add_gap
  | revise_gap

// A mold where each chore can be done, with a kind of shim that no other mold uses.
data Station { bench: Bench, pocket: Pocket, shim: Int, tip: Int, measurement: Int, pin_seat: Int }

fn Station.new(name: Str) -> Station {
  bench = Bench(name)
  pocket = bench.measured_pocket()
  shim = bench.add_shim("{name}'s shim", 80, on_hand: 2).int_at("id")
  foot = bench.face("pin", "foot")
  pin_seat = bench.add_dimension(pocket.rim, foot, 0, takes_shim: true).int_at("id")
  _ = bench.fit(bench.add_gap("lift", pocket.rim, foot, 70, 90).int_at("id"), pin_seat, shim)
  measurement = bench.measure(pocket.depth, 20_010).int_at("measurement.id")
  Station { bench, pocket, shim, tip: bench.face("probe", "tip"), measurement, pin_seat }
}

fn Station.work(self, chore: Chore) -> Reply {
  (bench, pocket) = (@bench, @pocket)
  match chore {
    :measure => bench.measure(pocket.depth, 20_011)
    :withdraw => bench.inspector.delete("{bench.measurements(pocket.depth)}/{@measurement}")
    :fit => bench.fit(pocket.vent, pocket.seat, @shim)
    :take_out => bench.inspector.delete("{bench.mold}/dimensions/{@pin_seat}/shim")
    :add_face => bench.add_face("plate", "ledge")
    :correct_face => bench.correct(@tip, `{"part":"insert"}`)
    :add_dimension => bench.add_dimension(pocket.top, @tip, 5)
    :revise_dimension => bench.revise(pocket.depth, 20_000, 0, 21)
    :add_gap => bench.add_gap("deep", pocket.floor, pocket.rim, 0, 30_000)
    :revise_gap => bench.designer.patch("{bench.mold}/gaps/{pocket.vent}", `{"max_um":31}`)
  }
}

fn Station.time(self, chore: Chore) -> Duration {
  began = Clock.monotonic()
  expect @work(chore).status() < 300
  Clock.monotonic() - began
}

test "work on one mold takes no longer for any work on another" {
  set_time_limit(5m)
  with_server(() => {
    stations = ["ann", "bo", "cy", "di"].map(name => Station(name))
    chores = [each(Chore.measure, Chore.fit), each(Chore.all)]

    // Postgres then reads whole tables, and each round trip to it takes long enough to overlap.
    expect broken_by("analyze mold, face, dimension, gap, measurement, shim, fitting") is none
    _ = tasks.map_index(4, n => stations[n].bench.gap(stations[n].pocket.vent))
    scenarios.set_peer("sql", :slow(100ms))

    // A few round trips more may go on preparing a connection, but a second try takes longer.
    alone = [stations[0].time(chores[0]), stations[1].time(chores[1])]
    together = tasks.map_index(2, n => stations[2 + n].time(chores[n]))
    for n in 0..2 { expect together[n] < alone[n] + 400ms }
  })
}

test "of using something and removing it at once, one is refused as if it came second" {
  set_time_limit(5m)
  with_server(() => {
    bench = Bench()
    used = each("mold", "face", "dimension")
    if used != "mold" { _ = bench.plain_faces(2) }
    if used == "dimension" { _ = bench.add_dimension(1, 2, 10) }
    statuses = simulate(only: [], () => tasks.map_index(2, n => match (used, n) {
      ("mold", 0) => bench.add_face("pin", "tip").status()
      ("face", 0) => bench.add_gap("vent", 1, 2, 0, 10).status()
      (_, 0) => bench.measure(1, 10).status()
      ("mold", _) => bench.designer.delete(bench.mold).status()
      else => bench.designer.delete("{bench.mold}/{used}s/1").status()
    }))

    expect statuses == [201, 409] or statuses == [if used == "face" { 400 } else { 404 }, 204]
  })
}

// ## What the database refuses
// These write as a careless new route would, with none of the handlers' checks.

test "a stored stack adds up, has no room for a fourth shim, and comes out whole" {
  with_server(() => {
    bench = Bench()
    pocket = bench.measured_pocket()
    _ = bench.add_shim("0.05", 50, 2, on_hand: 5)
    _ = bench.add_shim("0.02", 20, 1, on_hand: 5)
    expect broken_by("""
      with taken as (update shim set on_hand = on_hand - id)
      insert into fitting values (2, 2, 1), (2, 1, 2), (2, 2, 3)
      """)
      is none
    expect bench.stack_in(pocket.seat) == [1, 2, 2] and range_at(bench.gap(pocket.vent)) == (6, 14)

    for slot in [0, 3, 4] {
      expect broken_by("""
        with taken as (update shim set on_hand = on_hand - 1 where id = 1)
        insert into fitting values (2, 1, {slot})
        """)
        is not none
    }

    expect bench.inspector.delete("{bench.mold}/dimensions/{pocket.seat}/shim").status() == 204
    expect bench.stack_in(pocket.seat) == [] and bench.counts_on_hand() == [5, 5]
  })
}

// ## Upgrading

const second_admin_token: Sql =
  "update account set token_hash = sha256('a second token') where id = 1"

test "a second token that was issued to the first admin ends with the upgrade" {
  with_upgraded_server([second_admin_token], () => {
    expect with_token("admin", "a second token").get("/accounts").status() == 401
    expect admin().get("/accounts").status() == 200
  })
}

test "a shim from before the upgrade is a stack of one, and taking it out can be suggested" {
  with_old_mold([old_example, its_insert_revised, its_shim_fitted], bench => {
    (vent, seat, height) = (1, 2, 3)
    expect bench.stack_in(seat) == [1]

    entered = bench.measure(height, 19_990)
    expect range_at(entered, "gaps.0.range") == (-62, -58)
    expect suggested(entered, "gaps.0.") == ([], (20, 20))
    expect range_at(entered, "gaps.0.suggestion.thickness") == (0, 0)
    expect stack_at(bench.fit_stack(vent, seat, []), "dimension") == []
    expect bench.counts_on_hand() == [5]

    too_tall = bench.measure(height, 20_040)
    expect range_at(too_tall, "gaps.0.range") == (-30, -30)
    expect too_tall.text_at("gaps.0.why_no_shim") == "no_thickness_fits"
    expect spacer_of(too_tall, "gaps.0.") is none
  })
}

test "the empty stack is judged like any other, though a seat can always be emptied" {
  with_old_mold([old_example, its_seat_bypassed, its_shim_fitted], bench => {
    (vent, seat, height, base, step) = (1, 2, 3, 3, 5)
    expect bench.measure(height, 19_990).text_at("gaps.0.why_no_shim") == "seat_bypassed"
    expect conflict_of(bench.fit_stack(vent, seat, [])) == "would_not_help"

    _ = bench.designer.delete("/molds/1/dimensions/4")
    expect bench.gap(vent).text_at("why_no_shim") == "other_gap_has_no_chain"
    expect conflict_of(bench.fit_stack(vent, seat, [])) == "would_not_help"

    _ = bench.add_dimension(base, step, 19_925)
    expect bench.gap(vent).text_at("why_no_shim") == "would_harm_other_gaps"
    expect conflict_of(bench.fit_stack(vent, seat, [])) == "would_not_help"
    expect bench.inspector.delete("/molds/1/dimensions/{seat}/shim").status() == 204
  })
}

// ## Roles

// Sends each route a request that works, for the test below to copy.
fn set_up_toolroom(name: Str) -> Customer {
  bench = Bench(name)
  pocket = bench.measured_pocket()
  shim = bench.add_shim("{name}'s shim", 80, on_hand: 9).int_at("id")
  _ = bench.fit(pocket.vent, pocket.seat, shim)
  _ = bench.measure(pocket.height, 19_830)
  _ = bench.fit_stack(pocket.vent, pocket.seat, [shim, shim])
  _ = bench.designer.patch("{bench.mold}/gaps/{pocket.vent}", `{"min_um":10,"max_um":31}`)
  _ = bench.correct(pocket.top, `{"name":"shut-off"}`)
  _ = bench.inspector.get("{bench.mold}/chain?from_face={pocket.top}&to_face={pocket.rim}")
  (designer, inspector, boss) = (bench.designer, bench.inspector, hire("{name} the admin", :admin))
  Customer {
    people: [designer, inspector, boss],
    never_changes: [
      ([inspector, boss], "select * from mold"),
      ([inspector, boss], "select * from face"),
      ([inspector, boss], "select * from dimension"),
      ([inspector, boss], "select * from gap"),
      ([designer, boss], "select * from measurement"),
      ([designer, boss], "select * from shim"),
      ([designer, boss], "select * from fitting"),
      ([designer, inspector], "select id, name, role, token_hash::text from account"),
    ],
  }
}

// This finds each route by itself, including any that's added later.
test "no route lets one role do another's work" {
  set_time_limit(5m)
  access_test.run(
    with_server,
    set_up_toolroom,
    [:shared("/*"), :untested("/accounts/*")],  // The first test has the admin's routes.
    read_rows: test_db.rows,
  )
}

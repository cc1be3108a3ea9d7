// These tests run the real server beside an empty database, on a simulated network and clock.
import sql
import tasks
import server/access_test { Customer }
import server/db { Schema }
import server/scenarios { Reply, TestClient, anonymous, as_user, kill, start }
import server/test_db
import ./scenes/bench {
  Bench, Pocket, admin, broken_by, conflict_of, force_measurement, hire, range_at, spacer_of,
  stack_at, suggested, with_token,
}

with main

// ## Accounts

test "only an admin hands out tokens, and a token ends when it's replaced or revoked" {
  with_server(() => {
    ann = hire("ann", :designer)
    expect ann.get("/molds").status() == 200 and anonymous().get("/molds").status() == 401
    expect ann.post("/accounts/2/token", "").status() == 403
      and ann.get("/accounts").status() == 403
    expect admin().get("/accounts").text_at("items.1.role") == "designer"

    again = with_token("ann", admin().post("/accounts/2/token", "").text_at("token"))
    expect ann.get("/molds").status() == 401 and again.get("/molds").status() == 200
    expect admin().delete("/accounts/2/token").status() == 204
    expect again.get("/molds").status() == 401
  })
}

test "whoever's token is said to be replaced or revoked, it ends, and no other does" {
  with_server(() => {
    people = [admin()] + Role.all.map(role => hire(role.name, role))
    at = each(0..people.size)
    reply = admin().call(each("POST", "DELETE"), "/accounts/{at + 1}/token", "")
    for n, person in people {
      has_ended = n == at and reply.status() < 300
      expect person.get("/molds").status() == if has_ended { 401 } else { 200 }
    }
  })
}

test "the first admin's token is a setting, so the routes don't pretend to end it" {
  with_server(() => {
    expect conflict_of(admin().delete("/accounts/1/token")) == "token_is_a_setting"
    expect conflict_of(admin().post("/accounts/1/token", "")) == "token_is_a_setting"
  })
}

// ## Working side by side

type Chore =
  | measure
  | withdraw
  | fit
  | take_out
  | add_face
  | correct_face
  | add_dimension
  | revise_dimension
  | add_gap
  | revise_gap

// A mold where each chore can be done, with a kind of shim that no other mold uses.
data Station { bench: Bench, pocket: Pocket, shim: Int, tip: Int, measurement: Int, pin_seat: Int }

fn Station.new(name: Str) -> Station {
  bench = Bench(name)
  pocket = bench.measured_pocket()
  shim = bench.add_shim("{name}'s shim", 80, on_hand: 2).int_at("id")
  foot = bench.face("pin", "foot")
  pin_seat = bench.add_dimension(pocket.rim, foot, 0, takes_shim: true).int_at("id")
  _ = bench.fit(bench.add_gap("lift", pocket.rim, foot, 70, 90).int_at("id"), pin_seat, shim)
  measurement = bench.measure(pocket.depth, 20_010).int_at("measurement.id")
  Station { bench, pocket, shim, tip: bench.face("probe", "tip"), measurement, pin_seat }
}

fn Station.work(self, chore: Chore) -> Reply {
  (bench, pocket) = (@bench, @pocket)
  match chore {
    :measure => bench.measure(pocket.depth, 20_011)
    :withdraw => bench.inspector.delete("{bench.measurements(pocket.depth)}/{@measurement}")
    :fit => bench.fit(pocket.vent, pocket.seat, @shim)
    :take_out => bench.inspector.delete("{bench.mold}/dimensions/{@pin_seat}/shim")
    :add_face => bench.add_face("plate", "ledge")
    :correct_face => bench.correct(@tip, `{"part":"insert"}`)
    :add_dimension => bench.add_dimension(pocket.top, @tip, 5)
    :revise_dimension => bench.revise(pocket.depth, 20_000, 0, 21)
    :add_gap => bench.add_gap("deep", pocket.floor, pocket.rim, 0, 30_000)
    :revise_gap => bench.designer.patch("{bench.mold}/gaps/{pocket.vent}", `{"max_um":31}`)
  }
}

fn Station.time(self, chore: Chore) -> Duration {
  began = Clock.monotonic()
  expect @work(chore).status() < 300
  Clock.monotonic() - began
}

test "work on one mold takes no longer for any work on another" {
  set_time_limit(5m)
  with_server(() => {
    stations = ["ann", "bo", "cy", "di"].map(name => Station(name))
    chores = [each(Chore.measure, Chore.fit), each(Chore.all)]

    // Postgres then reads whole tables, and each round trip to it takes long enough to overlap.
    expect broken_by("analyze mold, face, dimension, gap, measurement, shim, fitting") is none
    _ = tasks.map_index(4, n => stations[n].bench.gap(stations[n].pocket.vent))
    scenarios.set_peer("sql", :slow(100ms))

    // A few round trips more may go on preparing a connection, but a second try takes longer.
    alone = [stations[0].time(chores[0]), stations[1].time(chores[1])]
    together = tasks.map_index(2, n => stations[2 + n].time(chores[n]))
    for n in 0..2 { expect together[n] < alone[n] + 400ms }
  })
}

test "of using something and removing it at once, one is refused as if it came second" {
  set_time_limit(5m)
  with_server(() => {
    bench = Bench()
    used = each("mold", "face", "dimension")
    if used != "mold" { _ = bench.plain_faces(2) }
    if used == "dimension" { _ = bench.add_dimension(1, 2, 10) }
    statuses = simulate(only: [], () => tasks.map_index(2, n => match (used, n) {
      ("mold", 0) => bench.add_face("pin", "tip").status()
      ("face", 0) => bench.add_gap("vent", 1, 2, 0, 10).status()
      (_, 0) => bench.measure(1, 10).status()
      ("mold", _) => bench.designer.delete(bench.mold).status()
      else => bench.designer.delete("{bench.mold}/{used}s/1").status()
    }))

    expect statuses == [201, 409] or statuses == [if used == "face" { 400 } else { 404 }, 204]
  })
}

// ## Upgrading

const second_admin_token: Sql =
  "update account set token_hash = sha256('a second token') where id = 1"

test "a second token that was issued to the first admin ends with the upgrade" {
  with_upgraded_server([second_admin_token], () => {
    expect with_token("admin", "a second token").get("/accounts").status() == 401
    expect admin().get("/accounts").status() == 200
  })
}

// ## Roles

// Sends each route a request that works, for the test below to copy.
fn set_up_toolroom(name: Str) -> Customer {
  bench = Bench(name)
  pocket = bench.measured_pocket()
  shim = bench.add_shim("{name}'s shim", 80, on_hand: 9).int_at("id")
  _ = bench.fit(pocket.vent, pocket.seat, shim)
  _ = bench.measure(pocket.height, 19_830)
  _ = bench.fit_stack(pocket.vent, pocket.seat, [shim, shim])
  _ = bench.designer.patch("{bench.mold}/gaps/{pocket.vent}", `{"min_um":10,"max_um":31}`)
  _ = bench.correct(pocket.top, `{"name":"shut-off"}`)
  _ = bench.inspector.get("{bench.mold}/chain?from_face={pocket.top}&to_face={pocket.rim}")
  (designer, inspector, boss) = (bench.designer, bench.inspector, hire("{name} the admin", :admin))
  Customer {
    people: [designer, inspector, boss],
    never_changes: [
      ([inspector, boss], "select * from mold"),
      ([inspector, boss], "select * from face"),
      ([inspector, boss], "select * from dimension"),
      ([inspector, boss], "select * from gap"),
      ([designer, boss], "select * from measurement"),
      ([designer, boss], "select * from shim"),
      ([designer, boss], "select * from fitting"),
      ([designer, inspector], "select id, name, role, token_hash::text from account"),
    ],
  }
}

// This finds each route by itself, including any that's added later.
test "no route lets one role do another's work" {
  set_time_limit(5m)
  access_test.run(
    with_server,
    set_up_toolroom,
    [:shared("/*"), :untested("/accounts/*")],  // The first test has the admin's routes.
    read_rows: test_db.rows,
  )
}

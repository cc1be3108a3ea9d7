// Tokens, and what each role may do.
import sql
import server/access_test { Customer }
import server/scenarios { anonymous }
import server/test_db
import ../access { Role }
import ../main { with_server, with_upgraded_server }
import ./bench { Bench, admin, conflict_of, hire, with_token }

with main

// ## Tokens

test "only an admin hands out tokens, and a token ends when it's replaced or revoked" {
  with_server(() => {
    ann = hire("ann", :designer)
    expect ann.get("/molds").status() == 200 and anonymous().get("/molds").status() == 401
    expect ann.post("/accounts/2/token", "").status() == 403
      and ann.get("/accounts").status() == 403
    expect admin().get("/accounts").text_at("items.1.role") == "designer"

    again = with_token("ann", admin().post("/accounts/2/token", "").text_at("token"))
    expect ann.get("/molds").status() == 401 and again.get("/molds").status() == 200
    expect admin().delete("/accounts/2/token").status() == 204
    expect again.get("/molds").status() == 401
  })
}

test "whoever's token is said to be replaced or revoked, it ends, and no other does" {
  with_server(() => {
    people = [admin()] + Role.all.map(role => hire(role.name, role))
    at = each(0..people.size)
    reply = admin().call(each("POST", "DELETE"), "/accounts/{at + 1}/token", "")
    for n, person in people {
      has_ended = n == at and reply.status() < 300
      expect person.get("/molds").status() == if has_ended { 401 } else { 200 }
    }
  })
}

test "the first admin's token is a setting, so the routes don't pretend to end it" {
  with_server(() => {
    expect conflict_of(admin().delete("/accounts/1/token")) == "token_is_a_setting"
    expect conflict_of(admin().post("/accounts/1/token", "")) == "token_is_a_setting"
  })
}

const second_admin_token: Sql =
  "update account set token_hash = sha256('a second token') where id = 1"

test "a second token that was issued to the first admin ends with the upgrade" {
  with_upgraded_server([second_admin_token], () => {
    expect with_token("admin", "a second token").get("/accounts").status() == 401
    expect admin().get("/accounts").status() == 200
  })
}

// ## Roles

// Sends each route a request that works, for the test below to copy.
fn set_up_toolroom(name: Str) -> Customer {
  bench = Bench(name)
  pocket = bench.measured_pocket()
  shim = bench.add_kind("{name}'s shim", 80, on_hand: 9).int_at("id")
  _ = bench.fit(pocket.vent, pocket.seat, shim)
  _ = bench.measure(pocket.height, 19_830)
  _ = bench.fit_stack(pocket.vent, pocket.seat, [shim, shim])
  _ = bench.designer.patch("{bench.mold}/gaps/{pocket.vent}", `{"min_um":10,"max_um":31}`)
  _ = bench.correct(pocket.top, `{"name":"shut-off"}`)
  _ = bench.inspector.get("{bench.mold}/chain?from_face={pocket.top}&to_face={pocket.rim}")
  (designer, inspector, boss) = (bench.designer, bench.inspector, hire("{name} the admin", :admin))
  Customer {
    people: [designer, inspector, boss],
    never_changes: [
      ([inspector, boss], "select * from mold"),
      ([inspector, boss], "select * from face"),
      ([inspector, boss], "select * from dimension"),
      ([inspector, boss], "select * from gap"),
      ([designer, boss], "select * from measurement"),
      ([designer, boss], "select * from shim"),
      ([designer, boss], "select * from fitting"),
      ([designer, inspector], "select id, name, role, token_hash::text from account"),
    ],
  }
}

// This finds each route by itself, including any that's added later.
test "no route lets one role do another's work" {
  set_time_limit(5m)
  access_test.run(
    with_server,
    set_up_toolroom,
    [:shared("/*"), :untested("/accounts/*")],  // The tests above have the admin's routes.
    read_rows: test_db.rows,
  )
}

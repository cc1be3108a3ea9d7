// These tests run the real server beside an empty database, on a simulated network and clock.
import json
import keys { FakeKeys }
import tasks
import server/db { Schema }
import server/scenarios { Reply, TestClient, anonymous, as_user }
import server/test_db

with scenarios

const admin_token: Str = "the admin's token for tests"

// The test database accepts any client, so its password is empty.
with Keys, KeyChecks =
  FakeKeys.with_keys([("DATABASE_URL", "".bytes), ("ADMIN_TOKEN", admin_token.bytes)])

fn with_server(scene: fn()) { test_db.run(main, database.Migrations.steps, scene) }

fn with_token(name: Str, token: Str) -> TestClient {
  as_user(name).with_header("authorization", "Bearer {token}")
}

fn admin() -> TestClient { with_token("admin", admin_token) }

fn hire(name: Str, role: Role) -> TestClient {
  body = json.object().put("name", name).put("role", role).finish()
  id = admin().post("/accounts", body).int_at("id")
  with_token(name, admin().post("/accounts/{id}/token", "").text_at("token"))
}

// One mold, and the people who work on it.
data Bench { designer: TestClient, inspector: TestClient, mold: Text }

fn Bench.new(name: Str = "ann") -> Bench {
  designer = hire("{name} the designer", :designer)
  id = designer.post("/molds", json.object().put("name", "{name}'s mold").finish()).int_at("id")
  Bench { designer, inspector: hire("{name} the inspector", :inspector), mold: "/molds/{id}" }
}

fn Bench.add_face(self, part: Str, name: Str) -> Reply {
  @designer.post("{@mold}/faces", json.object().put("part", part).put("name", name).finish())
}

fn Bench.face(self, part: Str, name: Str) -> Int { @add_face(part, name).int_at("id") }

fn Bench.add_dimension(
  self,
  from: Int,
  to: Int,
  nominal: Int,
  lower: Int = 0,
  upper: Int = 0,
  takes_shim: Bool = false,
) -> Reply {
  body = json.object()
    .put("from_face", from)
    .put("to_face", to)
    .put("nominal_um", nominal)
    .put("lower_um", lower)
    .put("upper_um", upper)
    .put("takes_shim", takes_shim)
  @designer.post("{@mold}/dimensions", body.finish())
}

fn Bench.plain_faces(self, count: Size) -> List<Int> {
  List.filled_by(count, n => @face("part {n}", "top"))
}

fn conflict_of(reply: Reply) -> Text? {
  if reply.status() == 409 { reply.text_at("code") } else { none }
}

// ## Accounts

test "only an admin hands out tokens, and a token ends when it's replaced or revoked" {
  with_server(() => {
    ann = hire("ann", :designer)
    expect ann.get("/molds").status() == 200 and anonymous().get("/molds").status() == 401
    expect ann.post("/accounts/2/token", "").status() == 403
      and ann.get("/accounts").status() == 403
    expect admin().get("/accounts").text_at("items.1.role") == "designer"

    again = with_token("ann", admin().post("/accounts/2/token", "").text_at("token"))
    expect ann.get("/molds").status() == 401 and again.get("/molds").status() == 200
    expect admin().delete("/accounts/2/token").status() == 204
    expect again.get("/molds").status() == 401
  })
}

// ## Molds and faces

test "a designer adds a mold, under a name of its own" {
  with_server(() => {
    bench = Bench()
    expect bench.designer.post("/molds", `{"name":"M-1"}`).text_at("name") == "M-1"
    expect conflict_of(bench.designer.post("/molds", `{"name":"M-1"}`)) == "name_taken"
    expect bench.designer.post("/molds", `{"name":" "}`).status() == 400
    expect anonymous().post("/molds", `{"name":"M-2"}`).status() == 401
    expect bench.inspector.post("/molds", `{"name":"M-2"}`).status() == 403
    expect admin().post("/molds", `{"name":"M-2"}`).status() == 403
    expect bench.inspector.get("/molds").int_at("items.size") == 2
  })
}

test "a face is named once in its part, and keeps its mold from being removed" {
  with_server(() => {
    (bench, other) = (Bench(), Bench("bo"))
    top = bench.face("前模板", "top")
    expect conflict_of(bench.add_face("前模板", "top")) == "name_taken"
    expect other.add_face("前模板", "top").status() == 201
    expect bench.inspector.get("{bench.mold}/faces").int_at("items.size") == 1

    expect conflict_of(bench.designer.delete(bench.mold)) == "in_use"
    expect other.designer.delete("{other.mold}/faces/{top}").status() == 404
    expect bench.designer.delete("{bench.mold}/faces/{top}").status() == 204
    expect bench.designer.delete(bench.mold).status() == 204
    expect bench.add_face("pin", "tip").status() == 404
    expect bench.designer.get("{bench.mold}/faces").status() == 404
  })
}

// ## Dimensions

test "a second chain is refused, however long or whichever way, until the first is broken" {
  with_server(() => {
    bench = Bench()
    [a, b, c, d] = bench.plain_faces(4) else panic("there are four")
    first = bench.add_dimension(a, b, 100).int_at("id")
    expect bench.add_dimension(d, c, 100).status() == 201
    expect bench.add_dimension(b, c, 100).status() == 201
    for (from, to) in [(a, b), (b, a), (a, c), (d, a)] {
      expect conflict_of(bench.add_dimension(from, to, 100)) == "second_chain"
    }

    expect conflict_of(bench.designer.delete("{bench.mold}/faces/{a}")) == "in_use"
    expect bench.designer.delete("{bench.mold}/dimensions/{first}").status() == 204
    expect bench.add_dimension(d, a, 100).status() == 201
    expect bench.inspector.get("{bench.mold}/dimensions").int_at("items.size") == 3
  })
}

test "of dimensions that are sent at once and would close a ring, one is refused" {
  with_server(() => {
    bench = Bench()
    ring = bench.plain_faces(4)
    statuses = tasks.map_index(4, n => bench.add_dimension(ring[n], ring[(n + 1) % 4], 10).status())
    expect statuses.sorted() == [201, 201, 201, 409]
    expect bench.designer.get("{bench.mold}/dimensions").int_at("items.size") == 3
  })
}

test "a dimension needs two faces of its own mold, and a size in whole microns" {
  with_server(() => {
    (bench, other) = (Bench(), Bench("bo"))
    (top, bottom) = (bench.face("plate", "top"), bench.face("plate", "bottom"))
    expect bench.add_dimension(top, top, 0).status() == 400
    expect bench.add_dimension(top, other.face("pin", "tip"), 10).text_at("field") == "to_face"
    expect bench.add_dimension(bottom, top, each(-1, 10_000_001)).status() == 400
    expect bench.add_dimension(bottom, top, 10, lower: 1, upper: 0).status() == 400
    expect bench.add_dimension(bottom, top, 10, takes_shim: true).text_at("code")
      == "seat_in_one_part"

    body = `{"from_face":2,"to_face":1,"nominal_um":10.5,"lower_um":0,"upper_um":0}`
    expect bench.designer.post("{bench.mold}/dimensions", body).text_at("field") == "nominal_um"
    expect bench.designer.get("{bench.mold}/dimensions").int_at("items.size") == 0
  })
}

test "a dimension's size can be revised, but not its faces" {
  with_server(() => {
    (bench, other) = (Bench(), Bench("bo"))
    added =
      bench.add_dimension(bench.face("plate", "bottom"), bench.face("plate", "top"), 100, -5, 5)
    path = "/dimensions/{added.int_at("id")}"
    revised = bench.designer.patch(bench.mold + path, `{"upper_um":9}`)
    expect revised.int_at("upper_um") == 9 and revised.int_at("lower_um") == -5
    for body in [`{"upper_um":-6}`, `{"takes_shim":true}`, `{"to_face":1}`] {
      expect bench.designer.patch(bench.mold + path, body).status() == 400
    }

    expect other.designer.patch(other.mold + path, `{"upper_um":7}`).status() == 404
    expect other.designer.delete(other.mold + path).status() == 404
  })
}

// These tests run the real server beside an empty database, on a simulated network and clock.
import json
import keys { FakeKeys }
import server/db { Schema }
import server/scenarios { Reply, TestClient, anonymous, as_user }
import server/test_db

with scenarios

const admin_token: Str = "the admin's token for tests"

// The test database accepts any client, so its password is empty.
with Keys, KeyChecks =
  FakeKeys.with_keys([("DATABASE_URL", "".bytes), ("ADMIN_TOKEN", admin_token.bytes)])

fn with_server(scene: fn()) { test_db.run(main, database.Migrations.steps, scene) }

fn with_token(name: Str, token: Str) -> TestClient {
  as_user(name).with_header("authorization", "Bearer {token}")
}

fn admin() -> TestClient { with_token("admin", admin_token) }

fn hire(name: Str, role: Role) -> TestClient {
  body = json.object().put("name", name).put("role", role).finish()
  id = admin().post("/accounts", body).int_at("id")
  with_token(name, admin().post("/accounts/{id}/token", "").text_at("token"))
}

// One mold, and the people who work on it.
data Bench { designer: TestClient, inspector: TestClient, mold: Text }

fn Bench.new(name: Str = "ann") -> Bench {
  designer = hire("{name} the designer", :designer)
  id = designer.post("/molds", json.object().put("name", "{name}'s mold").finish()).int_at("id")
  Bench { designer, inspector: hire("{name} the inspector", :inspector), mold: "/molds/{id}" }
}

fn Bench.add_face(self, part: Str, name: Str) -> Reply {
  @designer.post("{@mold}/faces", json.object().put("part", part).put("name", name).finish())
}

fn Bench.face(self, part: Str, name: Str) -> Int { @add_face(part, name).int_at("id") }

fn conflict_of(reply: Reply) -> Text? {
  if reply.status() == 409 { reply.text_at("code") } else { none }
}

// ## Accounts

test "only an admin hands out tokens, and a token ends when it's replaced or revoked" {
  with_server(() => {
    ann = hire("ann", :designer)
    expect ann.get("/molds").status() == 200 and anonymous().get("/molds").status() == 401
    expect ann.post("/accounts/2/token", "").status() == 403
      and ann.get("/accounts").status() == 403
    expect admin().get("/accounts").text_at("items.1.role") == "designer"

    again = with_token("ann", admin().post("/accounts/2/token", "").text_at("token"))
    expect ann.get("/molds").status() == 401 and again.get("/molds").status() == 200
    expect admin().delete("/accounts/2/token").status() == 204
    expect again.get("/molds").status() == 401
  })
}

// ## Molds and faces

test "a designer adds a mold, under a name of its own" {
  with_server(() => {
    bench = Bench()
    expect bench.designer.post("/molds", `{"name":"M-1"}`).text_at("name") == "M-1"
    expect conflict_of(bench.designer.post("/molds", `{"name":"M-1"}`)) == "name_taken"
    expect bench.designer.post("/molds", `{"name":" "}`).status() == 400
    expect anonymous().post("/molds", `{"name":"M-2"}`).status() == 401
    expect bench.inspector.post("/molds", `{"name":"M-2"}`).status() == 403
    expect admin().post("/molds", `{"name":"M-2"}`).status() == 403
    expect bench.inspector.get("/molds").int_at("items.size") == 2
  })
}

test "a face is named once in its part, and keeps its mold from being removed" {
  with_server(() => {
    (bench, other) = (Bench(), Bench("bo"))
    top = bench.face("前模板", "top")
    expect conflict_of(bench.add_face("前模板", "top")) == "name_taken"
    expect other.add_face("前模板", "top").status() == 201
    expect bench.inspector.get("{bench.mold}/faces").int_at("items.size") == 1

    expect conflict_of(bench.designer.delete(bench.mold)) == "in_use"
    expect other.designer.delete("{other.mold}/faces/{top}").status() == 404
    expect bench.designer.delete("{bench.mold}/faces/{top}").status() == 204
    expect bench.designer.delete(bench.mold).status() == 204
    expect bench.add_face("pin", "tip").status() == 404
    expect bench.designer.get("{bench.mold}/faces").status() == 404
  })
}

// The helpers that scenes share: the people, their requests, README.md's mold, and ways to read a
// reply.
import json
import sql
import server/db { Db }
import server/scenarios { Reply, TestClient, as_user }
import server/test_db
import ../access { Role }
import ../main { admin_token }

// ## People

pub fn with_token(name: Str, token: Str) -> TestClient {
  as_user(name).with_header("authorization", "Bearer {token}")
}

pub fn admin() -> TestClient { with_token("admin", admin_token) }

pub fn hire(name: Str, role: Role) -> TestClient {
  body = json.object().put("name", name).put("role", role).finish()
  id = admin().post("/accounts", body).int_at("id")
  with_token(name, admin().post("/accounts/{id}/token", "").text_at("token"))
}

// One mold, and the people who work on it.
pub data Bench { designer: TestClient, inspector: TestClient, mold: Text }

pub fn Bench.new(name: Str = "ann") -> Bench {
  designer = hire("{name} the designer", :designer)
  id = designer.post("/molds", json.object().put("name", "{name}'s mold").finish()).int_at("id")
  Bench { designer, inspector: hire("{name} the inspector", :inspector), mold: "/molds/{id}" }
}

// ## Drawing

pub fn Bench.add_face(self, part: Str, name: Str) -> Reply {
  @designer.post("{@mold}/faces", json.object().put("part", part).put("name", name).finish())
}

pub fn Bench.face(self, part: Str, name: Str) -> Int { @add_face(part, name).int_at("id") }

pub fn Bench.plain_faces(self, count: Size) -> List<Int> {
  List.filled_by(count, n => @face("part {n}", "top"))
}

pub fn Bench.correct(self, face: Int, body: Str) -> Reply {
  @designer.patch("{@mold}/faces/{face}", body)
}

// Each face as it's listed, such as "plate/rim".
pub fn Bench.face_names(self) -> List<Text> {
  listed = json.parse(@inspector.get("{@mold}/faces").body)
  listed.at("items").items().map(item => "{item.at("part").text()}/{item.at("name").text()}")
}

pub fn Bench.add_dimension(
  self,
  from: Int,
  to: Int,
  nominal: Int,
  lower: Int = 0,
  upper: Int = 0,
  takes_shim: Bool = false,
) -> Reply {
  body = json.object()
    .put("from_face", from)
    .put("to_face", to)
    .put("nominal_um", nominal)
    .put("lower_um", lower)
    .put("upper_um", upper)
    .put("takes_shim", takes_shim)
  @designer.post("{@mold}/dimensions", body.finish())
}

pub fn Bench.revise(self, dimension: Int, nominal: Int, lower: Int, upper: Int) -> Reply {
  body = json.object().put("nominal_um", nominal).put("lower_um", lower).put("upper_um", upper)
  @designer.patch("{@mold}/dimensions/{dimension}", body.finish())
}

pub fn Bench.add_gap(self, name: Str, from: Int, to: Int, least: Int, most: Int) -> Reply {
  body = json.object()
    .put("name", name)
    .put("from_face", from)
    .put("to_face", to)
    .put("min_um", least)
    .put("max_um", most)
  @designer.post("{@mold}/gaps", body.finish())
}

pub fn Bench.gap(self, id: Int) -> Reply { @inspector.get("{@mold}/gaps/{id}") }

// ## Measuring and fitting

pub fn Bench.measurements(self, dimension: Int) -> Text {
  "{@mold}/dimensions/{dimension}/measurements"
}

pub fn Bench.measure(self, dimension: Int, length: Int) -> Reply {
  @inspector.post(@measurements(dimension), json.object().put("measured_um", length).finish())
}

// The ids of the dimensions that are listed as needing it.
pub fn Bench.to_measure(self) -> List<Int> {
  listed = json.parse(@inspector.get("{@mold}/dimensions").body)
  needing = listed.at("items").items().filter(item => item.at("needs_measuring").bool())
  needing.map(item => item.at("id").int())
}

pub fn Bench.add_kind(
  self,
  name: Str,
  thickness: Int,
  tolerance: Int = 0,
  on_hand: Int = 1,
) -> Reply {
  body = json.object()
    .put("name", name)
    .put("thickness_um", thickness)
    .put("tolerance_um", tolerance)
    .put("on_hand", on_hand)
  @inspector.post("/shims", body.finish())
}

pub fn Bench.counts_on_hand(self) -> List<Int> {
  listed = @inspector.get("/shims")
  List.filled_by(listed.int_at("items.size"), n => listed.int_at("items.{n}.on_hand"))
}

pub fn Bench.fit(self, gap: Int, seat: Int, shim: Int) -> Reply {
  body = json.object().put("dimension_id", seat).put("shim_id", shim)
  @inspector.post("{@mold}/gaps/{gap}/shim", body.finish())
}

pub fn Bench.fit_stack(self, gap: Int, seat: Int, shims: [Int]) -> Reply {
  body = json.object().put("dimension_id", seat).put("shim_ids", copy shims)
  @inspector.post("{@mold}/gaps/{gap}/shim", body.finish())
}

pub fn Bench.stack_in(self, seat: Int) -> List<Int>? {
  listed = @inspector.get("{@mold}/dimensions")
  ids = List.filled_by(listed.int_at("items.size"), n => listed.int_at("items.{n}.id"))
  stack_at(listed, "items.{try ids.find(seat)}")
}

// ## README.md's mold

// An insert stands on a seat in a pocket. The vent is from the insert's top up to the pocket's rim,
// and is drawn as 80 to 120, but should be 10 to 30.
pub data Pocket {
  floor: Int,
  rim: Int,
  base: Int,
  top: Int,
  depth: Int,
  seat: Int,
  height: Int,
  vent: Int,
}

pub fn Bench.draw_pocket(self) -> Pocket {
  (floor, rim) = (@face("plate", "floor"), @face("plate", "rim"))
  (base, top) = (@face("insert", "base"), @face("insert", "top"))
  Pocket {
    floor,
    rim,
    base,
    top,
    depth: @add_dimension(floor, rim, 20_000, 0, 20).int_at("id"),
    seat: @add_dimension(floor, base, 0, takes_shim: true).int_at("id"),
    height: @add_dimension(base, top, 19_915, -15, 5).int_at("id"),
    vent: @add_gap("vent", top, rim, 10, 30).int_at("id"),
  }
}

// The vent is then exactly 20_010 less the insert's height, which by default leaves 100.
pub fn Bench.measured_pocket(self, height: Int = 19_910) -> Pocket {
  pocket = @draw_pocket()
  _ = @measure(pocket.depth, 20_010)
  _ = @measure(pocket.height, height)
  pocket
}

// With README.md's own measurements, and its one kind of shim. The vent is exactly 98.
pub fn Bench.example(self) -> (Pocket, Int) {
  (@measured_pocket(19_912), @add_kind("0.08 steel", 80, 2, on_hand: 5).int_at("id"))
}

// README.md's mold, with kinds 1 to 4 in stock.
pub fn Bench.stacking_example(self) -> Pocket {
  (pocket, _) = @example()
  _ = @add_kind("0.05", 50, 2, on_hand: 5)
  _ = @add_kind("0.10", 100, 2, on_hand: 1)
  _ = @add_kind("0.02", 20, 1, on_hand: 5)
  pocket
}

// All that's shown of a pocket, apart from its faces.
pub fn Bench.work_on(self, pocket: Pocket) -> List<Text> {
  paths: List<Text> = [
    "{@mold}/gaps/{pocket.vent}",
    "{@mold}/dimensions",
    @measurements(pocket.depth),
    @measurements(pocket.height),
    "/shims",
  ]

  paths.map(path => @inspector.get(path).body)
}

// ## Reading replies

pub fn conflict_of(reply: Reply) -> Text? {
  if reply.status() == 409 { reply.text_at("code") } else { none }
}

pub fn bad_request_of(reply: Reply) -> Text? {
  if reply.status() == 400 { reply.text_at("code") } else { none }
}

pub fn range_at(reply: Reply, path: Str = "range") -> (Int, Int) {
  (reply.int_at("{path}.min_um"), reply.int_at("{path}.max_um"))
}

// The `shim_ids` of a dimension or a suggestion, whose `shim_id` has to agree.
pub fn stack_at(reply: Reply, path: Str) -> List<Int> {
  ids = json.decode<List<Int>>(reply.json_at("{path}.shim_ids"))
  expect reply.json_at("{path}.shim_id") == if ids.size == 1 { "{ids[0]}" } else { "null" }
  ids
}

// A gap's suggested stack, and the range that it would leave.
pub fn suggested(reply: Reply, prefix: Str = "") -> (List<Int>, (Int, Int)) {
  (stack_at(reply, "{prefix}suggestion"), range_at(reply, "{prefix}suggestion.range"))
}

// A gap's spacer, as its seat and its range.
pub fn spacer_of(reply: Reply, prefix: Str = "") -> (Int, (Int, Int))? {
  if reply.json_at("{prefix}spacer") == "null" { return none }
  (reply.int_at("{prefix}spacer.dimension_id"), range_at(reply, "{prefix}spacer"))
}

// ## Going around the routes

// Writes as a careless new route would, with none of the handlers' checks. Returns the rule that
// the statement broke, or none if it was committed.
pub fn broken_by(statement: sql.Statement) -> Text? {
  with db.Pool = db.new_pool(), Db = test_db.of_scene() {
    db.transaction(tx => tx.execute(statement)) catch e {
      return "{e}".replace("it broke the rule ", "")
    }
  }

  none
}

pub fn force_measurement(dimension: Int, against_min: Int, against_max: Int) -> Text? {
  broken_by("""
    insert into measurement
    values (default, {dimension}, 80, 1, default, {against_min}, {against_max})
    """)
}

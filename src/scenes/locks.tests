// Changes to one mold take turns, and don't hold up another mold. A race to break one rule is with
// that rule's other tests.
import tasks
import server/scenarios { Reply }
import ../main { with_server }
import ./bench { Bench, Pocket, broken_by }

with main

test "of using something and removing it at once, one is refused as if it came second" {
  set_time_limit(5m)
  with_server(() => {
    bench = Bench()
    used = each("mold", "face", "dimension")
    if used != "mold" { _ = bench.plain_faces(2) }
    if used == "dimension" { _ = bench.add_dimension(1, 2, 10) }
    statuses = simulate(only: [], () => tasks.map_index(2, n => match (used, n) {
      ("mold", 0) => bench.add_face("pin", "tip").status()
      ("face", 0) => bench.add_gap("vent", 1, 2, 0, 10).status()
      (_, 0) => bench.measure(1, 10).status()
      ("mold", _) => bench.designer.delete(bench.mold).status()
      else => bench.designer.delete("{bench.mold}/{used}s/1").status()
    }))

    expect statuses == [201, 409] or statuses == [if used == "face" { 400 } else { 404 }, 204]
  })
}

type Chore =
  | measure
  | withdraw
  | fit
  | take_out
  | add_face
  | correct_face
  | add_dimension
  | revise_dimension
  | add_gap
  | revise_gap

// A mold where each chore can be done, with a kind of shim that no other mold uses.
data Station { bench: Bench, pocket: Pocket, shim: Int, tip: Int, measurement: Int, pin_seat: Int }

fn Station.new(name: Str) -> Station {
  bench = Bench(name)
  pocket = bench.measured_pocket()
  shim = bench.add_kind("{name}'s shim", 80, on_hand: 2).int_at("id")
  foot = bench.face("pin", "foot")
  pin_seat = bench.add_dimension(pocket.rim, foot, 0, takes_shim: true).int_at("id")
  _ = bench.fit(bench.add_gap("lift", pocket.rim, foot, 70, 90).int_at("id"), pin_seat, shim)
  measurement = bench.measure(pocket.depth, 20_010).int_at("measurement.id")
  Station { bench, pocket, shim, tip: bench.face("probe", "tip"), measurement, pin_seat }
}

fn Station.work(self, chore: Chore) -> Reply {
  (bench, pocket) = (@bench, @pocket)
  match chore {
    :measure => bench.measure(pocket.depth, 20_011)
    :withdraw => bench.inspector.delete("{bench.measurements(pocket.depth)}/{@measurement}")
    :fit => bench.fit(pocket.vent, pocket.seat, @shim)
    :take_out => bench.inspector.delete("{bench.mold}/dimensions/{@pin_seat}/shim")
    :add_face => bench.add_face("plate", "ledge")
    :correct_face => bench.correct(@tip, `{"part":"insert"}`)
    :add_dimension => bench.add_dimension(pocket.top, @tip, 5)
    :revise_dimension => bench.revise(pocket.depth, 20_000, 0, 21)
    :add_gap => bench.add_gap("deep", pocket.floor, pocket.rim, 0, 30_000)
    :revise_gap => bench.designer.patch("{bench.mold}/gaps/{pocket.vent}", `{"max_um":31}`)
  }
}

fn Station.time(self, chore: Chore) -> Duration {
  began = Clock.monotonic()
  expect @work(chore).status() < 300
  Clock.monotonic() - began
}

test "work on one mold takes no longer for any work on another" {
  set_time_limit(5m)
  with_server(() => {
    stations = ["ann", "bo", "cy", "di"].map(name => Station(name))
    chores = [each(Chore.measure, Chore.fit), each(Chore.all)]

    // Postgres then reads whole tables, and each round trip to it takes long enough to overlap.
    expect broken_by("analyze mold, face, dimension, gap, measurement, shim, fitting") is none
    _ = tasks.map_index(4, n => stations[n].bench.gap(stations[n].pocket.vent))
    scenarios.set_peer("sql", :slow(100ms))

    // A few round trips more may go on preparing a connection, but a second try takes longer.
    alone = [stations[0].time(chores[0]), stations[1].time(chores[1])]
    together = tasks.map_index(2, n => stations[2 + n].time(chores[n]))
    for n in 0..2 { expect together[n] < alone[n] + 400ms }
  })
}

// Entering and withdrawing measurements, and what they do to a gap.
import server/db { Db }
import server/scenarios { Reply }
import server/test_db
import ../main { with_server }
import ../reports
import ./bench { Bench, admin, conflict_of, range_at, spacer_of }

with main

test "each measurement narrows the gaps whose chains cross it, and no others" {
  with_server(() => {
    bench = Bench()
    pocket = bench.draw_pocket()
    rise = bench.add_gap("rise", pocket.floor, pocket.top, 19_900, 20_000).int_at("id")

    first = bench.measure(pocket.depth, 20_020)
    expect first.int_at("gaps.size") == 1 and range_at(first, "gaps.0.range") == (100, 120)
    expect first.json_at("dimension.is_in_tolerance") == "true"
    expect first.int_at("measurement.inspector_id") == 3
    expect range_at(bench.gap(rise)) == (19_900, 19_920)

    second = bench.measure(pocket.height, 19_905)
    expect second.int_at("gaps.size") == 2 and range_at(second, "gaps.0.range") == (115, 115)
  })
}

test "the latest measurement counts, even out of tolerance, until it's withdrawn" {
  with_server(() => {
    bench = Bench()
    pocket = bench.draw_pocket()
    history = bench.measurements(pocket.depth)
    first = bench.measure(pocket.depth, 20_010).int_at("measurement.id")
    second = bench.measure(pocket.depth, 19_999)
    expect second.json_at("dimension.is_in_tolerance") == "false"
    expect range_at(bench.gap(pocket.vent)) == (79, 99)
    expect bench.designer.get(history).int_at("items.1.measured_um") == 20_010
    expect conflict_of(bench.designer.delete("{bench.mold}/dimensions/{pocket.depth}")) == "in_use"

    expect bench.inspector.delete("{history}/{second.int_at("measurement.id")}").status() == 204
    expect range_at(bench.gap(pocket.vent)) == (90, 110)
    expect bench.inspector.delete("{bench.measurements(pocket.height)}/{first}").status() == 404
    expect bench.inspector.delete("{history}/{first}").status() == 204
    expect range_at(bench.gap(pocket.vent)) == (80, 120)
  })
}

// The lengths on one page of a dimension's measurements.
fn lengths_in(page: Reply) -> List<Int> {
  List.filled_by(page.int_at("items.size"), n => page.int_at("items.{n}.measured_um"))
}

test "a long history is listed a hundred at a time, with the latest first" {
  with_server(() => {
    bench = Bench()
    (pocket, _) = bench.example()
    for length in 19_800..19_900 { _ = bench.measure(pocket.height, length) }
    history = bench.measurements(pocket.height)
    first = bench.inspector.get(history)
    expect lengths_in(first) == List.filled_by(100, n => 19_899 - n)
    second = bench.inspector.get("{history}?after={first.text_at("next")}")
    expect lengths_in(second) == [19_912] and not second.body.contains(`"next"`)

    vent = bench.gap(pocket.vent)
    expect range_at(vent) == (111, 111) and vent.text_at("why_no_shim") == "nothing_in_stock_fits"
    expect spacer_of(vent) == (pocket.seat, (81, 101))
  })
}

test "only an inspector measures, and only a dimension of the mold in the path" {
  with_server(() => {
    (bench, other) = (Bench(), Bench("bo"))
    pocket = bench.draw_pocket()
    expect bench.designer.post(bench.measurements(pocket.depth), `{"measured_um":1}`).status()
      == 403
    expect admin().post(bench.measurements(pocket.depth), `{"measured_um":1}`).status() == 403
    expect other.measure(pocket.depth, 20_000).status() == 404
    expect bench.measure(pocket.depth, 10_000_001).status() == 400
    expect range_at(bench.gap(pocket.vent)) == (80, 120)
  })
}

// This runs many times, and loses a different reply inside `simulate` each time.
test "a retry doesn't enter a measurement twice, even if a reply is lost" {
  with_server(() => {
    var bench = Bench()
    pocket = bench.draw_pocket()
    bench.inspector = bench.inspector.with_header("idempotency-key", "k")
    _ = simulate(only: [:lost_reply], () => bench.measure(pocket.depth, 20_010))
    expect bench.measure(pocket.depth, 20_010).status() == 201
    expect bench.designer.get(bench.measurements(pocket.depth)).int_at("items.size") == 1
  })
}

test "a retry gets the reply that was stored, and its key can't be used for another length" {
  with_server(() => {
    bench = Bench()
    (pocket, _) = bench.example()
    keyed = Bench { ..bench, inspector: bench.inspector.with_header("idempotency-key", "k") }
    first = keyed.measure(pocket.height, 19_910)
    expect range_at(first, "gaps.0.range") == (100, 100)

    _ = bench.measure(pocket.height, 19_914)
    again = keyed.measure(pocket.height, 19_910)
    expect again.status() == 201 and again.body == first.body
    expect conflict_of(keyed.measure(pocket.height, 19_911)) == "key_reused"
    expect lengths_in(bench.inspector.get(bench.measurements(pocket.height)))
      == [19_914, 19_910, 19_912]
    expect range_at(bench.gap(pocket.vent)) == (96, 96)
  })
}

// ## What a reading costs

// A chain of 50 dimensions. The first few have been measured 5,000 times between them.
fn store_long_history(measured: Int) {
  with db.Pool = db.new_pool(), Db = test_db.of_scene() {
    db.transaction(tx => {
      tx.execute("insert into mold (name) values ('busy')")
      tx.execute("insert into face select n, 1, n, 'top' from generate_series(1, 51) n")
      tx.execute(
        "insert into dimension select n, 1, n, n + 1, 9, 0, 0, false from generate_series(1, 50) n"
      )
      tx.execute("""
        insert into measurement
          (dimension_id, measured_um, inspector_id, against_min_um, against_max_um)
        select 1 + n % {measured}, 9, 1, 9, 9 from generate_series(1, 5000) n
        """)
      tx.execute("analyze measurement")
    })
  }
}

// How many rows of measurements Postgres goes through for that mold's gaps.
fn measurements_read() -> Int {
  with db.Pool = db.new_pool(), Db = test_db.of_scene() {
    db.snapshot(tx => {
      _ = reports.load(edit tx, 1)
      tx.one<Int>("""
        select coalesce(seq_tup_read + idx_tup_fetch, 0) from pg_stat_xact_user_tables
        where relname = 'measurement'
        """)
        else panic("the table exists")
    })
  }
}

test "a dimension that's measured again and again doesn't slow down reading the others" {
  with_server(() => {
    store_long_history(1)
    expect measurements_read() == 1
  })
}

test "however the measurements are spread, a reading goes through only each dimension's latest" {
  with_server(() => {
    measured = each(2, 3, 5, 10, 25, 50)
    store_long_history(measured)
    expect measurements_read() == measured
  })
}

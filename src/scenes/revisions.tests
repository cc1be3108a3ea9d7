// A part that's revised after it's measured may have been remade, and then needs measuring.
import tasks
import server/test_db
import ../main { with_server, with_upgraded_server }
import ./bench { Bench, conflict_of, force_measurement, range_at }
import ./old_molds { its_insert_revised, its_shim_fitted, old_example, with_old_mold }

with main

test "a measurement of the old insert doesn't get a shim fitted under the new one" {
  with_server(() => {
    bench = Bench()
    (pocket, shim) = bench.example()
    revised = bench.revise(pocket.height, 19_995, -15, 5)
    expect revised.json_at("needs_measuring") == "true" and revised.int_at("measured_um") == 19_912
    expect bench.to_measure() == [pocket.height]

    vent = bench.gap(pocket.vent)
    expect range_at(vent) == (10, 98)
    expect vent.text_at("verdict") == "at_risk" and vent.text_at("why_no_shim") == "range_too_wide"
    expect range_at(vent, "chain.0.travel") == (-20_000, -19_912)
    expect conflict_of(bench.fit(pocket.vent, pocket.seat, shim)) == "would_not_help"
  })
}

test "a new measurement settles which insert is in the mold, until it's withdrawn" {
  with_server(() => {
    bench = Bench()
    (pocket, _) = bench.example()
    _ = bench.revise(pocket.height, 19_995, -15, 5)
    entered = bench.measure(pocket.height, 19_990)
    expect entered.json_at("dimension.needs_measuring") == "false"
    expect range_at(entered, "gaps.0.range") == (20, 20)
    expect entered.text_at("gaps.0.verdict") == "within"

    history = bench.measurements(pocket.height)
    _ = bench.inspector.delete("{history}/{entered.int_at("measurement.id")}")
    expect bench.to_measure() == [pocket.height] and range_at(bench.gap(pocket.vent)) == (10, 98)
  })
}

test "measuring the old insert again settles it too, though it's now out of tolerance" {
  with_server(() => {
    bench = Bench()
    (pocket, shim) = bench.example()
    _ = bench.revise(pocket.height, 19_995, -15, 5)
    entered = bench.measure(pocket.height, 19_912)
    expect entered.json_at("dimension.needs_measuring") == "false"
    expect entered.json_at("dimension.is_in_tolerance") == "false"
    expect range_at(entered, "gaps.0.range") == (98, 98)
    expect entered.int_at("gaps.0.suggestion.shim_id") == shim
    expect range_at(entered, "gaps.0.suggestion.range") == (16, 20)
  })
}

test "a measurement that's exactly on a revised limit still counts exactly" {
  with_server(() => {
    bench = Bench()
    (pocket, _) = bench.example()
    expect bench.revise(pocket.height, 19_915, -3, 5).json_at("needs_measuring") == "false"
    expect range_at(bench.gap(pocket.vent)) == (98, 98)

    expect bench.revise(pocket.height, 19_915, -2, 5).json_at("needs_measuring") == "true"
    vent = bench.gap(pocket.vent)
    expect range_at(vent) == (90, 98) and vent.text_at("verdict") == "out"
    expect vent.text_at("why_no_shim") == "nothing_in_stock_fits"
  })
}

test "a revision only casts doubt while the range isn't the one that was measured against" {
  with_server(() => {
    bench = Bench()
    (pocket, _) = bench.example()
    expect range_at(bench.measure(pocket.height, 19_890), "gaps.0.range") == (120, 120)
    expect bench.revise(pocket.height, 19_900, 0, 20).json_at("needs_measuring") == "false"
    expect range_at(bench.gap(pocket.vent)) == (120, 120)
    expect bench.revise(pocket.height, 19_900, 0, 25).json_at("needs_measuring") == "true"
    expect range_at(bench.gap(pocket.vent)) == (85, 120)
    expect bench.revise(pocket.height, 19_915, -15, 5).json_at("needs_measuring") == "false"
    expect range_at(bench.gap(pocket.vent)) == (120, 120)
  })
}

// ## Shims beside a revised part

test "a fitted shim stays when the insert on it is revised, and the vent shows the risk" {
  with_server(() => {
    bench = Bench()
    (pocket, shim) = bench.example()
    _ = bench.fit(pocket.vent, pocket.seat, shim)
    _ = bench.revise(pocket.height, 19_995, -15, 5)
    expect bench.designer.get("{bench.mold}/dimensions").int_at("items.1.shim_id") == shim
    expect bench.counts_on_hand() == [4]
    vent = bench.gap(pocket.vent)
    expect range_at(vent) == (-72, 20) and vent.text_at("verdict") == "at_risk"
  })
}

test "a revised seat needs measuring too, and a shim adds to whichever size it is" {
  with_server(() => {
    bench = Bench()
    (pocket, shim) = bench.example()
    _ = bench.measure(pocket.seat, 0)
    _ = bench.revise(pocket.seat, 4, -1, 1)
    expect range_at(bench.gap(pocket.vent)) == (93, 98)

    fitted = bench.fit(pocket.vent, pocket.seat, shim)
    expect fitted.json_at("dimension.needs_measuring") == "true"
    expect range_at(fitted, "gaps.0.range") == (11, 20)
    expect conflict_of(bench.measure(pocket.seat, 4)) == "shim_fitted"
  })
}

test "a shim waits while it would push another gap out if a revised part has been remade" {
  with_server(() => {
    bench = Bench()
    (pocket, shim) = bench.example()
    step = bench.face("insert", "step")
    rise = bench.add_dimension(pocket.base, step, 19_900).int_at("id")
    _ = bench.add_gap("shutoff", step, pocket.rim, 0, 200)
    _ = bench.measure(rise, 19_900)
    _ = bench.revise(rise, 20_000, 0, 0)
    expect bench.gap(pocket.vent).text_at("why_no_shim") == "would_harm_other_gaps"
    expect conflict_of(bench.fit(pocket.vent, pocket.seat, shim)) == "would_not_help"

    _ = bench.measure(rise, 19_900)
    expect bench.fit(pocket.vent, pocket.seat, shim).status() == 200
  })
}

// ## Which drawing a measurement is against

test "a measurement that's sent along with a revision is against the drawing in its reply" {
  set_time_limit(5m)
  with_server(() => {
    bench = Bench()
    height = bench.draw_pocket().height
    replies = simulate(only: [], () => tasks.map_index(2, n => {
      if n == 0 { bench.measure(height, 19_912) } else { bench.revise(height, 19_995, -15, 5) }
    }))

    was_measured_first = replies[0].int_at("dimension.nominal_um") == 19_915
    expect replies[1].json_at("needs_measuring") == "{was_measured_first}"
    expect bench.to_measure().has(height) == was_measured_first
  })
}

test "the database refuses a measurement that's entered against any drawing but today's" {
  with_server(() => {
    depth = Bench().draw_pocket().depth
    for (low, high) in [(19_999, 20_020), (20_000, 20_021), (19_900, 19_920)] {
      expect force_measurement(depth, low, high) == "measured_against_todays_drawing"
    }

    expect force_measurement(depth, 20_000, 20_020) is none
  })
}

test "each stored measurement is given its own dimension's drawing, even under a shim" {
  with_upgraded_server([old_example, its_insert_revised, its_shim_fitted], () => {
    expect test_db.rows("select against_min_um, against_max_um from measurement order by id")
      == [["20000", "20020"], ["0", "0"], ["19980", "20000"], ["19980", "20000"]]
  })
}

test "a measurement from before the upgrade counts exactly until the next revision" {
  with_old_mold([old_example, its_insert_revised], bench => {
    (vent, height) = (1, 3)
    expect bench.to_measure().is_empty() and range_at(bench.gap(vent)) == (98, 98)
    expect bench.revise(height, 19_996, -15, 5).json_at("needs_measuring") == "true"
    expect range_at(bench.gap(vent)) == (9, 98)
  })
}

// Which stack or spacer a gap is shown with, and why it may have none.
import ../main { with_server }
import ./bench { Bench, conflict_of, range_at, spacer_of, suggested }

with main

test "a shim is suggested once measurements have narrowed the gap enough, and while it's in stock" {
  with_server(() => {
    bench = Bench()
    pocket = bench.draw_pocket()
    _ = bench.add_kind("0.05", 50, 2)
    shim = bench.add_kind("0.08", 80, 2).int_at("id")
    expect bench.gap(pocket.vent).text_at("why_no_shim") == "range_too_wide"
    expect bench.measure(pocket.depth, 20_010).text_at("gaps.0.why_no_shim")
      == "nothing_in_stock_fits"

    entered = bench.measure(pocket.height, 19_912)
    expect range_at(entered, "gaps.0.range") == (98, 98)
    expect entered.int_at("gaps.0.suggestion.shim_id") == shim
    expect entered.int_at("gaps.0.suggestion.dimension_id") == pocket.seat
    expect range_at(entered, "gaps.0.suggestion.thickness") == (78, 82)
    expect range_at(entered, "gaps.0.suggestion.range") == (16, 20)
    expect entered.json_at("gaps.0.why_no_shim") == "null"

    expect bench.inspector.patch("/shims/{shim}", `{"on_hand":0}`).int_at("on_hand") == 0
    expect bench.gap(pocket.vent).json_at("suggestion") == "null"
    expect bench.gap(pocket.vent).text_at("why_no_shim") == "nothing_in_stock_fits"
  })
}

test "a tie goes to the kind of shim that was added first, even after it's recounted" {
  with_server(() => {
    bench = Bench()
    pocket = bench.measured_pocket()
    thickness = each(75, 85)
    first = bench.add_kind("steel", thickness).int_at("id")
    _ = bench.add_kind("brass", 160 - thickness)
    _ = bench.inspector.patch("/shims/{first}", `{"on_hand":2}`)
    expect bench.gap(pocket.vent).int_at("suggestion.shim_id") == first
  })
}

test "a tie goes to the least tolerance, and only then to the lowest id" {
  with_server(() => {
    bench = Bench()
    pocket = bench.stacking_example()
    _ = bench.add_kind("0.081", 81, 1)
    _ = bench.add_kind("0.075", 75, 1)
    expect suggested(bench.gap(pocket.vent)) == ([5], (16, 18))
  })
}

test "a tie between seats goes to the first in the gap's own direction" {
  with_server(() => {
    bench = Bench()
    (pocket, shim) = bench.example()
    foot = bench.face("pin", "foot")
    pin_seat = bench.add_dimension(pocket.top, foot, 0, takes_shim: true).int_at("id")
    up = bench.add_gap("up", pocket.floor, foot, 19_982, 20_002)
    expect range_at(up) == (19_912, 19_912) and suggested(up) == ([shim], (19_990, 19_994))
    expect up.int_at("suggestion.dimension_id") == pocket.seat

    down = bench.add_gap("down", foot, pocket.floor, -20_002, -19_982)
    expect range_at(down) == (-19_912, -19_912) and suggested(down) == ([shim], (-19_994, -19_990))
    expect down.int_at("suggestion.dimension_id") == pin_seat
  })
}

test "when no stack works, the spacer has every thickness that would, and harm no other gap" {
  with_server(() => {
    bench = Bench()
    pocket = bench.stacking_example()
    entered = bench.measure(pocket.height, 19_610)
    expect range_at(entered, "gaps.0.range") == (400, 400)
    expect entered.text_at("gaps.0.why_no_shim") == "nothing_in_stock_fits"
    expect entered.json_at("gaps.0.spacer") == `{"dimension_id":2,"min_um":370,"max_um":390}`

    lift = bench.add_gap("lift", pocket.floor, pocket.base, 0, 380)
    expect spacer_of(lift) is none and spacer_of(bench.gap(pocket.vent)) == (2, (370, 380))

    _ = bench.designer.patch("{bench.mold}/gaps/{lift.int_at("id")}", `{"max_um":369}`)
    vent = bench.gap(pocket.vent)
    expect spacer_of(vent) is none and vent.text_at("why_no_shim") == "nothing_in_stock_fits"
  })
}

// ## Sparing the other gaps

test "a shim isn't suggested if it would push another gap out, or has nowhere to go" {
  with_server(() => {
    bench = Bench()
    pocket = bench.measured_pocket()
    _ = bench.add_kind("0.08", 80)
    rise = bench.add_gap("rise", pocket.floor, pocket.top, 19_900, 19_989)
    expect rise.text_at("verdict") == "within" and rise.json_at("why_no_shim") == "null"
    expect bench.gap(pocket.vent).text_at("why_no_shim") == "would_harm_other_gaps"

    _ = bench.designer.patch("{bench.mold}/gaps/{rise.int_at("id")}", `{"max_um":19990}`)
    expect range_at(bench.gap(pocket.vent), "suggestion.range") == (20, 20)
    expect bench.add_gap("deep", pocket.floor, pocket.rim, 0, 1).text_at("why_no_shim") == "no_seat"
  })
}

test "a gap is still spared while its chain is being redrawn" {
  with_server(() => {
    bench = Bench()
    pocket = bench.measured_pocket()
    shim = bench.add_kind("0.08", 80).int_at("id")
    tip = bench.face(each("insert", "pin"), "tip")
    length = bench.add_dimension(pocket.base, tip, 20_005).int_at("id")
    shutoff = bench.add_gap("shutoff", tip, pocket.rim, 0, 10).int_at("id")
    expect bench.gap(pocket.vent).text_at("why_no_shim") == "would_harm_other_gaps"

    _ = bench.designer.delete("{bench.mold}/dimensions/{length}")
    expect bench.gap(pocket.vent).json_at("suggestion") == "null"
    expect bench.gap(pocket.vent).text_at("why_no_shim") == "other_gap_has_no_chain"
    expect conflict_of(bench.fit(pocket.vent, pocket.seat, shim)) == "would_not_help"

    _ = bench.add_dimension(pocket.top, tip, 95)
    expect bench.gap(shutoff).text_at("verdict") == "within"
  })
}

test "a gap that has no chain doesn't hold up a shim that can't move it" {
  with_server(() => {
    bench = Bench()
    pocket = bench.measured_pocket()
    shim = bench.add_kind("0.08", 80).int_at("id")
    ledge = bench.add_gap("ledge", bench.face("plate", "ledge"), pocket.rim, 0, 10)
    expect ledge.text_at("verdict") == "no_chain"
    expect bench.gap(pocket.vent).int_at("suggestion.shim_id") == shim
    expect bench.fit(pocket.vent, pocket.seat, shim).status() == 200
  })
}

test "a shim that stays in its seat can't move another gap" {
  with_server(() => {
    bench = Bench()
    pocket = bench.stacking_example()
    _ = bench.fit(pocket.vent, pocket.seat, 1)
    _ = bench.add_kind("foil", 3)
    expect range_at(bench.measure(pocket.height, 19_900), "gaps.0.range") == (28, 32)
    lift = bench.add_gap("lift", pocket.floor, pocket.base, 200, 300)
    expect range_at(lift) == (78, 82) and lift.text_at("verdict") == "out"
    expect suggested(bench.gap(pocket.vent)) == ([1, 5], (25, 29))

    // Another kind of the same size would replace the 80, and might be 4 thinner than it.
    twin = bench.add_kind("0.08 brass", 80, 2).int_at("id")
    expect conflict_of(bench.fit_stack(pocket.vent, pocket.seat, [twin, 5])) == "would_not_help"
    expect bench.fit_stack(pocket.vent, pocket.seat, [1, 5]).status() == 200
  })
}

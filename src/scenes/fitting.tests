// Fitting a stack in a seat, swapping it and taking it out. stock.tests has more on the counts.
import tasks
import ../main { with_server }
import ./bench { Bench, broken_by, conflict_of, range_at, spacer_of, stack_at, suggested }
import ./old_molds {
  its_insert_revised, its_seat_bypassed, its_shim_fitted, old_example, with_old_mold,
}

with main

test "a shim that wouldn't help, or no longer would, isn't fitted" {
  with_server(() => {
    (bench, other) = (Bench(), Bench("bo"))
    pocket = bench.measured_pocket()
    (right, wrong) =
      (bench.add_kind("0.08", 80).int_at("id"), bench.add_kind("0.05", 50).int_at("id"))
    expect other.fit(pocket.vent, pocket.seat, right).status() == 404
    for (seat, shim) in [
      (pocket.seat, wrong),
      (pocket.seat, 99),
      (pocket.height, right),
      (99, right),
    ] {
      expect conflict_of(bench.fit(pocket.vent, seat, shim)) == "would_not_help"
    }

    expect bench.gap(pocket.vent).int_at("suggestion.shim_id") == right
    _ = bench.add_gap("rise", pocket.floor, pocket.top, 19_900, 19_989)
    expect conflict_of(bench.fit(pocket.vent, pocket.seat, right)) == "would_not_help"
    expect bench.counts_on_hand() == [1, 1]
  })
}

test "of two shims that would together push a third gap out, only one is fitted" {
  with_server(() => {
    bench = Bench()
    [a, b, c] = bench.plain_faces(3) else panic("there are three")
    seats = [(a, b), (b, c)].map(
      ((from, to)) => bench.add_dimension(from, to, 0, takes_shim: true).int_at("id")
    )
    wanting = [(a, b), (b, c)].map(
      ((from, to)) => bench.add_gap("at {from}", from, to, 50, 60).int_at("id")
    )
    overall = bench.add_gap("overall", a, c, 0, 100).int_at("id")

    // They're of different kinds, so that the two requests write no row in common.
    kinds = [50, 51].map(thickness => bench.add_kind("{thickness}", thickness).int_at("id"))
    statuses = tasks.map_index(2, n => bench.fit(wanting[n], seats[n], kinds[n]).status())
    expect statuses.sorted() == [200, 409] and bench.gap(overall).text_at("verdict") == "within"
  })
}

test "a seat that holds a shim can't be measured, removed or made solid" {
  with_server(() => {
    bench = Bench()
    pocket = bench.measured_pocket()
    shim = bench.add_kind("0.08", 80).int_at("id")
    _ = bench.fit(pocket.vent, pocket.seat, shim)
    seat = "{bench.mold}/dimensions/{pocket.seat}"
    expect conflict_of(bench.measure(pocket.seat, 80)) == "shim_fitted"
    expect conflict_of(bench.designer.delete(seat)) == "shim_fitted"
    expect conflict_of(bench.designer.patch(seat, `{"takes_shim":false}`)) == "shim_fitted"
    expect conflict_of(bench.inspector.delete("/shims/{shim}")) == "in_use"
  })
}

test "a fitting has either shim_id or shim_ids, and a null counts as neither" {
  with_server(() => {
    bench = Bench()
    path = "{bench.mold}/gaps/{bench.stacking_example().vent}/shim"
    for body in [
      `{"dimension_id":2}`,
      `{"dimension_id":2,"shim_id":null,"shim_ids":null}`,
      `{"dimension_id":2,"shim_id":1,"shim_ids":[1]}`,
      `{"dimension_id":2,"shim_id":1,"shim_ids":[]}`,
    ] {
      expect bench.inspector.post(path, body).status() == 400
    }

    fitted = bench.inspector.post(path, `{"dimension_id":2,"shim_id":null,"shim_ids":[1]}`)
    expect stack_at(fitted, "dimension") == [1]
  })
}

// ## Stacks of several shims

test "a stack is fitted in any order, added to, and taken out whole" {
  with_server(() => {
    bench = Bench()
    pocket = bench.stacking_example()
    seat = "{bench.mold}/dimensions/{pocket.seat}"
    entered = bench.measure(pocket.height, 19_840)
    expect range_at(entered, "gaps.0.range") == (170, 170)
    expect suggested(entered, "gaps.0.") == ([2, 3], (16, 24))
    expect range_at(entered, "gaps.0.suggestion.thickness") == (146, 154)
    expect spacer_of(entered, "gaps.0.") is none

    fitted = bench.fit_stack(pocket.vent, pocket.seat, [3, 2])
    expect stack_at(fitted, "dimension") == [2, 3] and bench.counts_on_hand() == [5, 4, 0, 5]
    expect range_at(fitted, "gaps.0.range") == (16, 24)
    expect fitted.text_at("gaps.0.verdict") == "within"
    for kind in [2, 3] {
      expect conflict_of(bench.inspector.delete("/shims/{kind}")) == "in_use"
    }

    expect conflict_of(bench.measure(pocket.seat, 150)) == "shim_fitted"
    expect conflict_of(bench.designer.delete(seat)) == "shim_fitted"
    expect conflict_of(bench.designer.patch(seat, `{"takes_shim":false}`)) == "shim_fitted"

    again = bench.measure(pocket.height, 19_820)
    expect range_at(again, "gaps.0.range") == (36, 44)
    expect suggested(again, "gaps.0.") == ([2, 3, 4], (15, 25))
    expect bench.fit_stack(pocket.vent, pocket.seat, [2, 3, 4]).status() == 200
    expect bench.counts_on_hand() == [5, 4, 0, 4]

    expect bench.inspector.delete("{seat}/shim").status() == 204
    expect bench.stack_in(pocket.seat) == [] and bench.counts_on_hand() == [5, 5, 1, 5]
    expect range_at(bench.gap(pocket.vent)) == (190, 190)
  })
}

test "a stack that works is accepted, even if one shim would do" {
  with_server(() => {
    bench = Bench()
    pocket = bench.stacking_example()
    entered = bench.measure(pocket.height, 19_897)
    expect suggested(entered, "gaps.0.") == ([3], (11, 15))

    fitted = bench.fit_stack(pocket.vent, pocket.seat, [4, 2, 4])
    expect range_at(fitted, "gaps.0.range") == (19, 27) and bench.counts_on_hand() == [5, 4, 1, 3]
  })
}

test "a stack has at most three shims, and no more of a kind than there are" {
  with_server(() => {
    bench = Bench()
    pocket = bench.stacking_example()
    _ = bench.measure(pocket.height, 19_790)
    expect suggested(bench.gap(pocket.vent)) == ([1, 3, 4], (15, 25))
    expect conflict_of(bench.fit_stack(pocket.vent, pocket.seat, [3, 3])) == "would_not_help"
    expect conflict_of(bench.fit_stack(pocket.vent, pocket.seat, [3, 99])) == "would_not_help"
    expect bench.fit_stack(pocket.vent, pocket.seat, [2, 2, 2, 2]).status() == 400
    expect bench.counts_on_hand() == [5, 5, 1, 5]

    _ = bench.inspector.patch("/shims/3", `{"on_hand":2}`)
    expect suggested(bench.gap(pocket.vent)) == ([3, 3], (16, 24))
    expect conflict_of(bench.fit_stack(pocket.vent, pocket.seat, [3, 3, 99])) == "would_not_help"
    expect bench.fit_stack(pocket.vent, pocket.seat, [3, 3]).status() == 200
  })
}

test "a stack may be three of one kind" {
  with_server(() => {
    bench = Bench()
    pocket = bench.stacking_example()
    expect suggested(bench.measure(pocket.height, 19_750), "gaps.0.") == ([1, 1, 1], (14, 26))
    expect bench.fit_stack(pocket.vent, pocket.seat, [1, 1, 1]).status() == 200
    expect bench.counts_on_hand() == [2, 5, 1, 5]
  })
}

test "a stack is swapped wholly or not at all, whatever fails" {
  set_time_limit(5m)
  with_server(() => {
    bench = Bench()
    pocket = bench.stacking_example()
    _ = bench.measure(pocket.height, 19_840)
    _ = bench.fit_stack(pocket.vent, pocket.seat, [2, 3])
    _ = bench.measure(pocket.height, 19_790)
    _ = simulate(() => bench.fit_stack(pocket.vent, pocket.seat, [1, 3, 4]))

    stack = bench.stack_in(pocket.seat)
    expect stack == [2, 3] or stack == [1, 3, 4]
    expect bench.counts_on_hand() == if stack == [2, 3] { [5, 4, 0, 5] } else { [4, 5, 0, 4] }
  })
}

test "a stored stack adds up, has no room for a fourth shim, and comes out whole" {
  with_server(() => {
    bench = Bench()
    pocket = bench.measured_pocket()
    _ = bench.add_kind("0.05", 50, 2, on_hand: 5)
    _ = bench.add_kind("0.02", 20, 1, on_hand: 5)
    expect broken_by("""
      with taken as (update shim set on_hand = on_hand - id)
      insert into fitting values (2, 2, 1), (2, 1, 2), (2, 2, 3)
      """)
      is none
    expect bench.stack_in(pocket.seat) == [1, 2, 2] and range_at(bench.gap(pocket.vent)) == (6, 14)

    for slot in [0, 3, 4] {
      expect broken_by("""
        with taken as (update shim set on_hand = on_hand - 1 where id = 1)
        insert into fitting values (2, 1, {slot})
        """)
        is not none
    }

    expect bench.inspector.delete("{bench.mold}/dimensions/{pocket.seat}/shim").status() == 204
    expect bench.stack_in(pocket.seat) == [] and bench.counts_on_hand() == [5, 5]
  })
}

// ## The empty stack

test "a shim from before the upgrade is a stack of one, and taking it out can be suggested" {
  with_old_mold([old_example, its_insert_revised, its_shim_fitted], bench => {
    (vent, seat, height) = (1, 2, 3)
    expect bench.stack_in(seat) == [1]

    entered = bench.measure(height, 19_990)
    expect range_at(entered, "gaps.0.range") == (-62, -58)
    expect suggested(entered, "gaps.0.") == ([], (20, 20))
    expect range_at(entered, "gaps.0.suggestion.thickness") == (0, 0)
    expect stack_at(bench.fit_stack(vent, seat, []), "dimension") == []
    expect bench.counts_on_hand() == [5]

    too_tall = bench.measure(height, 20_040)
    expect range_at(too_tall, "gaps.0.range") == (-30, -30)
    expect too_tall.text_at("gaps.0.why_no_shim") == "no_thickness_fits"
    expect spacer_of(too_tall, "gaps.0.") is none
  })
}

test "the empty stack is judged like any other, though a seat can always be emptied" {
  with_old_mold([old_example, its_seat_bypassed, its_shim_fitted], bench => {
    (vent, seat, height, base, step) = (1, 2, 3, 3, 5)
    expect bench.measure(height, 19_990).text_at("gaps.0.why_no_shim") == "seat_bypassed"
    expect conflict_of(bench.fit_stack(vent, seat, [])) == "would_not_help"

    _ = bench.designer.delete("/molds/1/dimensions/4")
    expect bench.gap(vent).text_at("why_no_shim") == "other_gap_has_no_chain"
    expect conflict_of(bench.fit_stack(vent, seat, [])) == "would_not_help"

    _ = bench.add_dimension(base, step, 19_925)
    expect bench.gap(vent).text_at("why_no_shim") == "would_harm_other_gaps"
    expect conflict_of(bench.fit_stack(vent, seat, [])) == "would_not_help"
    expect bench.inspector.delete("/molds/1/dimensions/{seat}/shim").status() == 204
  })
}

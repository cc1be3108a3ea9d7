// The kinds of shim and their counts. No shim is ever made or lost.
import sql
import tasks
import ../main { with_server }
import ./bench { Bench, broken_by, conflict_of, force_measurement, range_at }
import ./old_molds { with_old_mold }

with main

test "inspectors keep the stock, and a shim always has some thickness" {
  with_server(() => {
    bench = Bench()
    path = "/shims/{bench.add_kind("0.05", 50).int_at("id")}"
    expect conflict_of(bench.add_kind("0.05", 60)) == "name_taken"
    expect bench.add_kind("foil", 0).status() == 400
      and bench.add_kind("foil", 5, 5).status() == 400
    expect bench.inspector.patch(path, `{"on_hand":-1}`).status() == 400
    expect bench.designer.patch(path, `{"on_hand":9}`).status() == 403
    expect bench.designer.get("/shims").int_at("items.0.on_hand") == 1
    expect bench.inspector.delete(path).status() == 204
    expect bench.inspector.patch(path, `{"on_hand":9}`).status() == 404
  })
}

test "of three kinds of shim that want the stock's last place at once, one gets it" {
  set_time_limit(5m)
  with_server(() => {
    bench = Bench()
    expect broken_by("insert into shim select -n, n, n, 0, 1, 1 from generate_series(1, 199) n")
      is none
    replies = simulate(only: [], () => tasks.map_index(3, n => bench.add_kind("new {n}", 50)))
    expect replies.count(reply => reply.status() == 201) == 1
    expect replies.filter_map(conflict_of) == ["too_many", "too_many"]
  })
}

// ## Counting what is fitted

test "a fitted shim leaves the stock, and returns when it's swapped or taken out" {
  with_server(() => {
    bench = Bench()
    pocket = bench.measured_pocket()
    (thick, thin) =
      (bench.add_kind("0.08", 80, 2).int_at("id"), bench.add_kind("0.05", 50).int_at("id"))
    fitted = bench.fit(pocket.vent, pocket.seat, thick)
    expect range_at(fitted, "gaps.0.range") == (18, 22)
      and fitted.text_at("gaps.0.verdict") == "within"
    expect fitted.int_at("dimension.shim_id") == thick and bench.counts_on_hand() == [0, 1]

    expect bench.measure(pocket.depth, 19_980).int_at("gaps.0.suggestion.shim_id") == thin
    expect range_at(bench.fit(pocket.vent, pocket.seat, thin), "gaps.0.range") == (20, 20)
    expect bench.counts_on_hand() == [1, 0]

    path = "{bench.mold}/dimensions/{pocket.seat}/shim"
    expect bench.inspector.delete(path).status() == 204
      and bench.inspector.delete(path).status() == 404
    expect range_at(bench.gap(pocket.vent)) == (70, 70) and bench.counts_on_hand() == [1, 1]
  })
}

test "a count that's entered is at most a million, but a shim that comes back may pass that" {
  with_server(() => {
    bench = Bench()
    (pocket, shim) = bench.example()
    _ = bench.fit(pocket.vent, pocket.seat, shim)
    expect bench.inspector.patch("/shims/{shim}", `{"on_hand":1000001}`).status() == 400
    expect bench.inspector.patch("/shims/{shim}", `{"on_hand":1000000}`).status() == 200
    expect bench.inspector.delete("{bench.mold}/dimensions/{pocket.seat}/shim").status() == 204
    expect bench.counts_on_hand() == [1_000_001]
    expect bench.fit(pocket.vent, pocket.seat, shim).status() == 200
    expect bench.counts_on_hand() == [1_000_000]
  })
}

test "the database refuses to make or lose a shim, or to count one twice" {
  with_server(() => {
    bench = Bench()
    pocket = bench.measured_pocket()
    (fitted, spare) =
      (bench.add_kind("0.08", 80).int_at("id"), bench.add_kind("0.05", 50).int_at("id"))
    miscounted = "no_shim_is_made_or_lost"
    expect broken_by("insert into fitting values ({pocket.seat}, {fitted})") == miscounted
    expect broken_by("update shim set on_hand = on_hand - 1") == miscounted

    expect bench.fit(pocket.vent, pocket.seat, fitted).status() == 200
    expect broken_by("delete from fitting") == miscounted
    expect broken_by("update fitting set shim_id = {spare}") == miscounted
    expect broken_by("update shim set on_hand = on_hand + 1") == miscounted
    expect broken_by("update dimension set takes_shim = false") == "shim_is_in_a_seat"
    expect broken_by("update fitting set dimension_id = {pocket.depth}") == "shim_is_in_a_seat"
    expect force_measurement(pocket.seat, 0, 0) == "no_measurement_across_a_shim"
    expect bench.counts_on_hand() == [0, 1]
  })
}

const shimmed_mold: Sql = """
  insert into mold (name) values ('old');
  insert into face (mold_id, part, name) values (1, 'plate', 'floor'), (1, 'insert', 'base');
  insert into dimension values (default, 1, 1, 2, 0, 0, 0, true);
  insert into shim values (default, '0.05', 50, 0, 4);
  insert into fitting values (1, 1)
  """

test "a shim that was fitted before the upgrade is still counted, even after a recount" {
  with_old_mold([shimmed_mold], bench => {
    expect bench.counts_on_hand() == [4]
    expect bench.inspector.patch("/shims/1", `{"on_hand":2}`).status() == 200
    expect bench.inspector.delete("/molds/1/dimensions/1/shim").status() == 204
    expect bench.counts_on_hand() == [3]
  })
}

// ## Fitting at the same time

test "when two molds want the last shim at once, only one gets it" {
  with_server(() => {
    benches = [Bench(), Bench("bo")]
    pockets = benches.map(bench => bench.measured_pocket())
    shim = benches[0].add_kind("0.08", 80).int_at("id")
    statuses =
      tasks.map_index(2, n => benches[n].fit(pockets[n].vent, pockets[n].seat, shim).status())
    expect statuses.sorted() == [200, 409] and benches[0].counts_on_hand() == [0]
  })
}

test "of two stacks that want the last of a kind at once, one is fitted whole and one not at all" {
  set_time_limit(5m)
  with_server(() => {
    benches = [Bench(), Bench("bo")]
    pockets = benches.map(bench => bench.measured_pocket())
    _ = benches[0].add_kind("0.015", 15, on_hand: 4)
    _ = benches[0].add_kind("0.05", 50)
    wanted = [[1, 1, 2], [2, 1, 1]]
    statuses = simulate(only: [], () => tasks.map_index(2, n => {
      benches[n].fit_stack(pockets[n].vent, pockets[n].seat, wanted[n]).status()
    }))

    expect statuses.sorted() == [200, 409] and benches[0].counts_on_hand() == [2, 0]
    for n, status in statuses {
      expected: List<Int> = if status == 200 { [1, 1, 2] } else { [] }
      expect benches[n].stack_in(pockets[n].seat) == expected
    }
  })
}

test "no shim is made or lost if one is taken out twice while it's swapped, whatever fails" {
  set_time_limit(5m)
  with_server(() => {
    bench = Bench()
    pocket = bench.measured_pocket()
    (thick, thin) =
      (bench.add_kind("0.08", 80).int_at("id"), bench.add_kind("0.05", 50).int_at("id"))
    _ = bench.fit(pocket.vent, pocket.seat, thick)
    _ = bench.measure(pocket.depth, 19_980)
    path = "{bench.mold}/dimensions/{pocket.seat}/shim"
    _ = simulate(() => tasks.map_index(3, n => {
      if n == 0 { bench.fit(pocket.vent, pocket.seat, thin) } else { bench.inspector.delete(path) }
    }))

    _ = bench.inspector.delete(path)
    expect bench.counts_on_hand() == [1, 1] and range_at(bench.gap(pocket.vent)) == (70, 70)
  })
}

test "of a fitting and a change to its kind of shim that are sent at once, one goes first" {
  set_time_limit(5m)
  with_server(() => {
    bench = Bench()
    pocket = bench.measured_pocket()
    shim = bench.add_kind("0.08", 80).int_at("id")
    is_removal = each(false, true)
    replies = simulate(only: [], () => tasks.map_index(2, n => {
      if n == 0 { return bench.fit(pocket.vent, pocket.seat, shim) }
      if is_removal { return bench.inspector.delete("/shims/{shim}") }
      bench.inspector.patch("/shims/{shim}", `{"on_hand":0}`)
    }))

    is_fitted = replies[0].status() == 200
    if not is_fitted { expect conflict_of(replies[0]) == "would_not_help" }
    expect bench.stack_in(pocket.seat)?.size == if is_fitted { 1 } else { 0 }
    if not is_removal {
      expect replies[1].status() == 200 and bench.counts_on_hand() == [0]
    } else if is_fitted {
      expect conflict_of(replies[1]) == "in_use"
    } else {
      expect replies[1].status() == 204
    }
  })
}

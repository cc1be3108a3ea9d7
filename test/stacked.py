#!/usr/bin/env python3
"""Times the hardest search that the limits allow. Every gap of the largest mold crosses 999 seats,
nearly all holding their own three shims, and few stacks from the stock are equally thick.
None of that may hold up a colleague who's measuring another mold."""
import functools
import random
import sys

sys.dont_write_bytecode = True
import toolroom
from toolroom import MAX_FACES, MAX_GAPS, MAX_SHIMS, SMALL_MOLD, colleague_measuring, serve_with_psql, sql

MOLD = "/molds/1"

# The slowest takes about 3 s by itself, but here it shares the machine with the other tests.
timed = functools.partial(toolroom.timed, limit=10)


def store_mold():
    """Fitting these through the routes would take minutes. Returns the length of the chain."""
    rng = random.Random(1)
    sizes = dict(enumerate(rng.sample(range(2, 3_300_000, 2), MAX_SHIMS), 1))
    rows = ["mold values (1, 'stacked')"]
    rows += [f"shim values ({n}, {n}, {size}, 0, 9, 9)" for n, size in sizes.items()]
    rows += [f"face values ({n}, 1, {n}, 'top')" for n in range(1, MAX_FACES + 1)]
    span = 0
    for n in range(1, MAX_FACES):
        stack = rng.sample(list(sizes), 3 if n < MAX_FACES - 1 else 0)  # The last gets measured.
        ends, sign = (f"{n}, {n + 1}", 1) if span < 0 else (f"{n + 1}, {n}", -1)
        span += sign * sum(sizes[kind] for kind in stack)
        rows.append(f"dimension values ({n}, 1, {ends}, 0, 0, 0, true)")
        rows += [f"fitting values ({n}, {kind}, {slot})" for slot, kind in enumerate(stack, 1)]
    rows += [f"gap values (default, 1, {n}, 1, {MAX_FACES}, 0, 0)" for n in range(MAX_GAPS - 1)]
    sql("".join(f"insert into {row};\n" for row in rows) +
        "update shim set owned = on_hand + (select count(*) from fitting where shim_id = shim.id)")
    return span


def search(designer, inspector, span):
    # Every shim's thickness is even, so each seat is searched in vain for a stack that's 1 more.
    sql(f"update gap set min_um = {span + 1}, max_um = {span + 1} where mold_id = 1")
    gap = {"from_face": 1, "to_face": MAX_FACES, "min_um": span + 1, "max_um": span + 1}
    last = timed(designer, "POST", f"{MOLD}/gaps", {"name": "last", **gap})
    assert last["spacer"]["dimension_id"] == 1
    listed = timed(designer, "GET", f"{MOLD}/gaps")["items"]
    assert [each["why_no_shim"] for each in listed] == ["nothing_in_stock_fits"] * MAX_GAPS
    assert [each["spacer"] for each in listed] == [last["spacer"]] * MAX_GAPS
    seats = timed(designer, "GET", f"{MOLD}/dimensions")["items"]
    assert [len(each["shim_ids"]) for each in seats] == [3] * (MAX_FACES - 2) + [0]

    # Now each gap wants a different even amount, and most of those would push another gap out.
    sql("update gap set min_um = min_um + 2 * (id - 1), max_um = max_um + 2 * (id - 1)"
        " where mold_id = 1")
    path = f"{MOLD}/dimensions/{MAX_FACES - 1}/measurements"
    shorter = -1 if seats[-1]["to_face"] == MAX_FACES else 1
    entered = timed(inspector, "POST", path, {"measured_um": shorter})["gaps"]
    assert sum(each["why_no_shim"] == "would_harm_other_gaps" for each in entered) == MAX_GAPS - 1

    best = entered[0]["suggestion"]
    choice = {"dimension_id": best["dimension_id"], "shim_ids": best["shim_ids"]}
    mended = timed(inspector, "POST", f"{MOLD}/gaps/1/shim", choice)["gaps"]
    assert sum(each["verdict"] == "within" for each in mended) == 1


def stacked(designer, inspector):
    span = store_mold()
    sql(SMALL_MOLD)
    with colleague_measuring() as waits:
        search(designer, inspector, span)
    print(f"{max(waits):.3f} s  the colleague's slowest measurement")
    assert max(waits) < 2, max(waits)


serve_with_psql(stacked)

#!/usr/bin/env python3
"""Times the hardest search that the limits allow. Every gap of the largest mold crosses 999 seats,
nearly all holding their own three shims, and few stacks from the stock are equally thick.
None of that may hold up a colleague who's measuring another mold."""
import functools
import sys

sys.dont_write_bytecode = True
import harness
from harness import MAX_FACES, MAX_GAPS, serve_with_psql, sql
from stored_molds import LAST_SEAT, MOLD, colleague_measuring, random_stacks, store_molds

# The slowest takes about 3 s by itself, but here it shares the machine with the other tests.
timed = functools.partial(harness.timed, limit=10)


def search(designer, inspector, span):
    gap = {"from_face": 1, "to_face": MAX_FACES, "min_um": span + 1, "max_um": span + 1}
    last = timed(designer, "POST", f"{MOLD}/gaps", {"name": "last", **gap})
    assert last["spacer"]["dimension_id"] == 1
    listed = timed(designer, "GET", f"{MOLD}/gaps")["items"]
    assert [each["why_no_shim"] for each in listed] == ["nothing_in_stock_fits"] * MAX_GAPS
    assert [each["spacer"] for each in listed] == [last["spacer"]] * MAX_GAPS
    seats = timed(designer, "GET", f"{MOLD}/dimensions")["items"]
    assert [len(each["shim_ids"]) for each in seats] == [3] * (MAX_FACES - 2) + [0]

    # Now each gap wants a different even amount, and most of those would push another gap out.
    sql("update gap set min_um = min_um + 2 * (id - 1), max_um = max_um + 2 * (id - 1)"
        " where mold_id = 1")
    path = f"{MOLD}/dimensions/{LAST_SEAT}/measurements"
    entered = timed(inspector, "POST", path, {"measured_um": 1})["gaps"]  # The chain is 1 shorter.
    assert sum(each["why_no_shim"] == "would_harm_other_gaps" for each in entered) == MAX_GAPS - 1

    best = entered[0]["suggestion"]
    choice = {"dimension_id": best["dimension_id"], "shim_ids": best["shim_ids"]}
    mended = timed(inspector, "POST", f"{MOLD}/gaps/1/shim", choice)["gaps"]
    assert sum(each["verdict"] == "within" for each in mended) == 1


def stacked(designer, inspector):
    # Every shim's thickness is even, so each seat is searched in vain for a stack that's 1 more.
    sizes, seats, span = random_stacks(3_300_000, last_is_forward=False)
    store_molds(sizes, seats, [span + 1] * (MAX_GAPS - 1))
    with colleague_measuring() as waits:
        search(designer, inspector, span)
    print(f"{max(waits):.3f} s  the colleague's slowest measurement")
    assert max(waits) < 2, max(waits)


serve_with_psql(stacked)

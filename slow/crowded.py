#!/usr/bin/env python3
"""Fits and measures the largest molds while a second inspector keeps measuring a small one. Each
inspector's work has to be saved, and take about as long as it does alone. Run it on a quiet machine:

    stet build && DATA=$(mktemp -d) PROGRAM=tmp/main PORT=8080 kit/bin/with-database slow/crowded.py
"""
import pathlib
import sys

sys.dont_write_bytecode = True
sys.path.insert(0, str(pathlib.Path(__file__).parent.parent / "test"))
from harness import MAX_GAPS, MAX_KINDS, must, reply_and_seconds, serve, sql
from stored_molds import LAST_SEAT, MOLD, TABLES, colleague_measuring, random_stacks, store_molds


def store_and_analyze(sizes, seats, first_gap, other_gaps):
    """The statistics are taken while only the small mold's two measurements are stored."""
    store_molds(sizes, seats, [first_gap] + [other_gaps] * (MAX_GAPS - 1))
    sql("analyze " + ", ".join(TABLES))


def compare(inspector, path, body, times, undo=lambda: None):
    """Returns the longest that the request took beside the colleague."""
    def attempt():
        _, seconds = reply_and_seconds(inspector, "POST", path, body)
        undo()
        return seconds

    alone = attempt()
    with colleague_measuring() as waits:
        crowded = max(attempt() for _ in range(times))
    print(f"{alone:.2f} s alone, {crowded:.2f} s crowded, {max(waits):.2f} s for the colleague  {path}")
    assert crowded < alone + 2 and max(waits) < 0.5
    return crowded


def crowded(_designer, inspector):
    def fit(seat, kind, times):
        return compare(inspector, f"{MOLD}/gaps/1/shim", {"dimension_id": seat, "shim_id": kind}, times,
                       lambda: must(inspector, "DELETE", f"{MOLD}/dimensions/{seat}/shim"))

    seats = [(True, 100, [1, 2, 3] if n else []) for n in range(LAST_SEAT)]
    store_and_analyze({n: 2 * n for n in range(1, MAX_KINDS + 1)}, seats, 111_976, 112_177)
    assert fit(1, 50, times=8) < 5

    sizes, seats, span = random_stacks(3_300_000, last_is_forward=True)
    store_and_analyze(sizes, seats, span + sizes[1], span + sizes[1] + 1)
    fit(LAST_SEAT, 1, times=3)

    sizes, seats, span = random_stacks(5_000, last_is_forward=True)
    store_and_analyze(sizes, seats, span + 1, span + 1)
    compare(inspector, f"{MOLD}/dimensions/{LAST_SEAT}/measurements", {"measured_um": 0}, times=3)


serve(crowded)

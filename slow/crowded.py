#!/usr/bin/env python3
"""Fits and measures the largest molds while a second inspector keeps measuring a small one. Each
inspector's work has to be saved, and take about as long as it does alone. Run it on a quiet machine:

    stet build && DATA=$(mktemp -d) PROGRAM=tmp/main PORT=8080 kit/bin/with-database slow/crowded.py
"""
import pathlib
import random
import sys

sys.dont_write_bytecode = True
sys.path.insert(0, str(pathlib.Path(__file__).parent.parent / "test"))
from toolroom import (MAX_FACES, MAX_GAPS, MAX_SHIMS, SMALL_MOLD, colleague_measuring, must,
                      seconds_for, serve, sql)

MOLD, LAST_SEAT = "/molds/1", MAX_FACES - 1


def store_molds(sizes, seats, wanted):
    """Each seat is (is_forward, nominal, stack). Gap 1 has to be exactly wanted[0], and the rest
    wanted[1]. The statistics are taken while only the small mold's two measurements are stored."""
    rows = ["mold values (1, 'large')"]
    rows += [f"shim values ({n}, {n}, {size}, 0, 9, 9)" for n, size in sizes.items()]
    rows += [f"face values ({n}, 1, {n}, 'top')" for n in range(1, MAX_FACES + 1)]
    for n, (is_forward, nominal, stack) in enumerate(seats, 1):
        ends = f"{n}, {n + 1}" if is_forward else f"{n + 1}, {n}"
        rows.append(f"dimension values ({n}, 1, {ends}, {nominal}, 0, 0, true)")
        rows += [f"fitting values ({n}, {kind}, {slot})" for slot, kind in enumerate(stack, 1)]
    for n in range(1, MAX_GAPS + 1):
        size = wanted[n > 1]
        rows.append(f"gap values ({n}, 1, {n}, 1, {MAX_FACES}, {size}, {size})")
    tables = ["fitting", "shim", "measurement", "gap", "dimension", "face", "mold"]
    sql("".join(f"delete from {table};\n" for table in tables) + SMALL_MOLD +
        "".join(f"insert into {row};\n" for row in rows) +
        "update shim set owned = on_hand + (select count(*) from fitting where shim_id = shim.id)")
    sql("analyze " + ", ".join(tables))


def random_stacks(thickest):
    """Returns the kinds, the seats and the chain's length. The last seat is empty and goes forward."""
    rng = random.Random(1)
    sizes = dict(enumerate(rng.sample(range(2, thickest, 2), MAX_SHIMS), 1))
    seats, span = [], 0
    for _ in range(MAX_FACES - 2):
        stack = rng.sample(list(sizes), 3)
        seats.append((span < 0, 0, stack))
        span += (1 if span < 0 else -1) * sum(sizes[kind] for kind in stack)
    return sizes, seats + [(True, 0, [])], span


def compare(inspector, path, body, times, undo=lambda: None):
    """Returns the longest that the request took beside the colleague."""
    def attempt():
        seconds = seconds_for(inspector, "POST", path, body)
        undo()
        return seconds

    alone = attempt()
    with colleague_measuring() as waits:
        crowded = max(attempt() for _ in range(times))
    print(f"{alone:.2f} s alone, {crowded:.2f} s crowded, {max(waits):.2f} s for the colleague  {path}")
    assert crowded < alone + 2 and max(waits) < 0.5
    return crowded


def crowded(_designer, inspector):
    def fit(seat, kind, times):
        return compare(inspector, f"{MOLD}/gaps/1/shim", {"dimension_id": seat, "shim_id": kind}, times,
                       lambda: must(inspector, "DELETE", f"{MOLD}/dimensions/{seat}/shim"))

    seats = [(True, 100, [1, 2, 3] if n else []) for n in range(MAX_FACES - 1)]
    store_molds({n: 2 * n for n in range(1, MAX_SHIMS + 1)}, seats, (111_976, 112_177))
    assert fit(1, 50, times=8) < 5

    sizes, seats, span = random_stacks(3_300_000)
    store_molds(sizes, seats, (span + sizes[1], span + sizes[1] + 1))
    fit(LAST_SEAT, 1, times=3)

    sizes, seats, span = random_stacks(5_000)
    store_molds(sizes, seats, (span + 1, span + 1))
    compare(inspector, f"{MOLD}/dimensions/{LAST_SEAT}/measurements", {"measured_um": 0}, times=3)


serve(crowded)

"""Stores the largest mold as mold 1, beside a small one for a colleague to measure. Fitting its
stacks through the routes would take minutes."""
import contextlib
import random
import threading
from concurrent.futures import ThreadPoolExecutor

from harness import MAX_FACES, MAX_KINDS, hire, reply_and_seconds, sql

MOLD, LAST_SEAT = "/molds/1", MAX_FACES - 1
TABLES = ["fitting", "shim", "measurement", "gap", "dimension", "face", "mold"]

# README.md's mold and its measurements, with ids that are past those of the largest mold.
SMALL_MOLD = """
    insert into mold values (2, 'Cap 28');
    insert into face values (2001, 2, 'plate', 'floor'), (2002, 2, 'plate', 'rim'),
      (2003, 2, 'insert', 'base'), (2004, 2, 'insert', 'top');
    insert into dimension values (2001, 2, 2001, 2002, 20000, 0, 20, false),
      (2002, 2, 2001, 2003, 0, 0, 0, true), (2003, 2, 2003, 2004, 19915, -15, 5, false);
    insert into gap values (2001, 2, 'vent', 2004, 2002, 10, 30);
    insert into measurement values (default, 2001, 20010, 1, default, 20000, 20020),
      (default, 2003, 19912, 1, default, 19900, 19920);
    """


def store_molds(sizes, seats, gaps):
    """Replaces every mold and the stock. `sizes` has each kind's thickness, and each seat is
    (is_forward, nominal, stack). Each gap goes from end to end, and has to be exactly its size."""
    rows = ["mold values (1, 'large')"]
    rows += [f"shim values ({n}, {n}, {size}, 0, 9, 9)" for n, size in sizes.items()]
    rows += [f"face values ({n}, 1, {n}, 'top')" for n in range(1, MAX_FACES + 1)]
    for n, (is_forward, nominal, stack) in enumerate(seats, 1):
        ends = f"{n}, {n + 1}" if is_forward else f"{n + 1}, {n}"
        rows.append(f"dimension values ({n}, 1, {ends}, {nominal}, 0, 0, true)")
        rows += [f"fitting values ({n}, {kind}, {slot})" for slot, kind in enumerate(stack, 1)]
    rows += [f"gap values (default, 1, {n}, 1, {MAX_FACES}, {size}, {size})"
             for n, size in enumerate(gaps, 1)]
    sql("".join(f"delete from {table};\n" for table in TABLES) +
        "alter sequence gap_id_seq restart;\n" + SMALL_MOLD +
        "".join(f"insert into {row};\n" for row in rows) +
        "update shim set owned = on_hand + (select count(*) from fitting where shim_id = shim.id)")


def random_stacks(thickest, last_is_forward):
    """Returns the kinds' sizes, which are all even, the seats and the chain's length. Each seat holds
    three shims, but for the last, which is empty so that it can be measured."""
    rng = random.Random(1)
    sizes = dict(enumerate(rng.sample(range(2, thickest, 2), MAX_KINDS), 1))
    seats, span = [], 0
    for _ in range(LAST_SEAT - 1):
        stack = rng.sample(list(sizes), 3)
        seats.append((span < 0, 0, stack))
        span += (1 if span < 0 else -1) * sum(sizes[kind] for kind in stack)
    return sizes, seats + [(last_is_forward, 0, [])], span


@contextlib.contextmanager
def colleague_measuring():
    """Measures SMALL_MOLD five times a second, and gives a list of how long each one took."""
    colleague, waits, is_over = hire("inspector"), [], threading.Event()

    def work():
        while not is_over.wait(0.2):
            path = "/molds/2/dimensions/2001/measurements"
            _, seconds = reply_and_seconds(colleague, "POST", path, {"measured_um": 20010})
            waits.append(seconds)

    with ThreadPoolExecutor(1) as pool:
        working = pool.submit(work)
        try:
            yield waits
        finally:
            is_over.set()
        working.result()

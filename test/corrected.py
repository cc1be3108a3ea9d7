#!/usr/bin/env python3
"""Times the slowest corrections of a face. One part has every face of the largest mold, in one
chain, so each closes a loop. Every name is as long as it can be."""
import sys

sys.dont_write_bytecode = True
from harness import MAX_FACES, serve_with_psql, sql, timed

# Each of these ligatures is 18 characters when names are compared.
LONG = "\ufdfa" * 96


def corrected(designer, _inspector):
    sql(f"""
        insert into mold values (1, 'corrected');
        insert into face select n, 1, '{LONG}', '{LONG}' || n from generate_series(1, {MAX_FACES}) n;
        insert into dimension
        select n, 1, n, n + 1, 9, 0, 0, false from generate_series(1, {MAX_FACES - 1}) n""")
    for body in [{"name": LONG}, {"part": "pin"}, {"part": LONG}]:
        assert body.items() <= timed(designer, "PATCH", "/molds/1/faces/5", body).items()


serve_with_psql(corrected)

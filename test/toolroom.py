#!/usr/bin/env python3
"""Runs two copies of the built server on one database. It races them against each other, and then
takes the largest and slowest molds that the limits allow through the routes."""
import sys
from concurrent.futures import ThreadPoolExecutor

sys.dont_write_bytecode = True
from harness import MAX_FACES, MAX_GAPS, MAX_KINDS, call, must, serve, timed


def new_mold(designer, name, face_count, part_of=lambda n: n):
    mold = f"/molds/{must(designer, 'POST', '/molds', {'name': name})['id']}"
    bodies = [{"part": f"plate {part_of(n)}", "name": f"face {n}"} for n in range(face_count)]
    return mold, [must(designer, "POST", f"{mold}/faces", body)["id"] for body in bodies]


def seat(from_face, to_face, nominal):
    return {"from_face": from_face, "to_face": to_face, "takes_shim": True,
            "nominal_um": nominal, "lower_um": 0, "upper_um": 0}


def is_too_many(token, path, body):
    status, reply = call(token, "POST", path, body)
    return status == 409 and reply["code"] == "too_many"


def race(designer, inspector):
    """Every pair of 8 faces is dimensioned at once. Just 7 can be, and they join all 8."""
    mold, faces = new_mold(designer, "raced", 8)
    pairs = [(a, b) for a in faces for b in faces if a < b]

    def send(n):
        status, reply = call(designer, "POST", f"{mold}/dimensions", seat(*pairs[n], 10), n % 2)
        return status, reply.get("code")

    with ThreadPoolExecutor(len(pairs)) as pool:
        outcomes = list(pool.map(send, range(len(pairs))))
    assert outcomes.count((201, None)) == 7, outcomes
    assert outcomes.count((409, "second_chain")) == len(pairs) - 7, outcomes
    for face in faces[1:]:
        must(designer, "GET", f"{mold}/chain?from_face={faces[0]}&to_face={face}")

    # Then each is measured 8 times at once. None is lost, and the latest counts.
    ids = [each["id"] for each in must(inspector, "GET", f"{mold}/dimensions")["items"]]

    def measure(n):
        path = f"{mold}/dimensions/{ids[n % 7]}/measurements"
        return call(inspector, "POST", path, {"measured_um": n}, n % 2)[0]

    with ThreadPoolExecutor(28) as pool:
        assert list(pool.map(measure, range(56))) == [201] * 56
    for each in must(inspector, "GET", f"{mold}/dimensions")["items"]:
        history = must(inspector, "GET", f"{mold}/dimensions/{each['id']}/measurements")["items"]
        assert len(history) == 8 and each["measured_um"] == history[0]["measured_um"]


def race_for_name(designer, _inspector):
    """12 faces are corrected to spellings of one name, while 12 more are added under them."""
    mold, faces = new_mold(designer, "renamed", 12)

    def send(n):
        body = {"part": "insert", "name": ["top", "Top", "TOP", "ｔop", "t op"][n % 5]}
        method, path = ("PATCH", f"faces/{faces[n]}") if n < len(faces) else ("POST", "faces")
        status, reply = call(designer, method, f"{mold}/{path}", body, n % 2)
        return "ok" if status < 300 else reply.get("code")

    with ThreadPoolExecutor(24) as pool:
        outcomes = list(pool.map(send, range(24)))
    assert outcomes.count("ok") == 1 and outcomes.count("name_taken") == 23, outcomes
    listed = must(designer, "GET", f"{mold}/faces")["items"]
    assert sum(each["part"] == "insert" for each in listed) == 1


def largest(designer, inspector):
    """Every gap crosses every dimension, each is a seat, and every shim would mend every gap."""
    mold, faces = new_mold(designer, "largest", MAX_FACES)
    assert is_too_many(designer, f"{mold}/faces", {"part": "one more", "name": "top"})

    # The gaps go in while nothing joins their faces, which is quickest.
    span = (MAX_FACES - 1) * 9_000
    gap = {"from_face": faces[0], "to_face": faces[-1], "min_um": span + 1, "max_um": span + 299}
    gaps = [must(designer, "POST", f"{mold}/gaps", {"name": f"gap {n}", **gap})["id"]
            for n in range(MAX_GAPS - 1)]
    seats = [must(designer, "POST", f"{mold}/dimensions", seat(a, b, 9_000))["id"]
             for a, b in zip(faces, faces[1:])]

    shim = {"tolerance_um": 0, "on_hand": 1}
    shims = {n: must(inspector, "POST", "/shims", {"name": f"{n}", "thickness_um": n, **shim})["id"]
             for n in range(1, MAX_KINDS + 1)}
    assert is_too_many(inspector, "/shims", {"name": "one more", "thickness_um": 1, **shim})

    last = timed(designer, "POST", f"{mold}/gaps", {"name": "last", **gap})
    assert len(last["chain"]) == MAX_FACES - 1 and last["range"] == {"min_um": span, "max_um": span}
    assert is_too_many(designer, f"{mold}/gaps", {"name": "one more", **gap})
    assert len(timed(designer, "GET", f"{mold}/faces")["items"]) == MAX_FACES
    assert len(timed(designer, "GET", f"{mold}/dimensions")["items"]) == MAX_FACES - 1
    timed(designer, "GET", f"{mold}/chain?from_face={faces[-1]}&to_face={faces[0]}")
    timed(designer, "GET", f"{mold}/gaps/{gaps[0]}")
    timed(designer, "PATCH", f"{mold}/gaps/{gaps[0]}", {"min_um": span + 1})

    listed = timed(designer, "GET", f"{mold}/gaps")["items"]
    assert [each["suggestion"]["shim_id"] for each in listed] == [shims[150]] * MAX_GAPS

    path = f"{mold}/dimensions/{seats[500]}/measurements"
    narrowed = timed(inspector, "POST", path, {"measured_um": 8_990})["gaps"]
    assert [each["suggestion"]["shim_id"] for each in narrowed] == [shims[160]] * MAX_GAPS

    choice = {"dimension_id": seats[0], "shim_id": shims[160]}
    mended = timed(inspector, "POST", f"{mold}/gaps/{gaps[0]}/shim", choice)["gaps"]
    assert [each["verdict"] for each in mended] == ["within"] * MAX_GAPS

    # A shim in any seat would now move the other gaps out.
    must(designer, "PATCH", f"{mold}/gaps/{gaps[0]}", {"min_um": span + 300, "max_um": span + 400})
    listed = timed(designer, "GET", f"{mold}/gaps")["items"]
    assert listed[0]["why_no_shim"] == "would_harm_other_gaps"

    # Every seat is searched for three shims, and then for more than any three come to.
    for extra, reason in [(590, "would_harm_other_gaps"), (700, "nothing_in_stock_fits")]:
        limits = {"min_um": span + 150 + extra, "max_um": span + 150 + extra}
        assert timed(designer, "PATCH", f"{mold}/gaps/{gaps[0]}", limits)["why_no_shim"] == reason

    # The seat that was measured at 8,990 may now have been remade at 9,020.
    revised = timed(designer, "PATCH", f"{mold}/dimensions/{seats[500]}", {"nominal_um": 9_020})
    assert revised["needs_measuring"]
    listed = timed(designer, "GET", f"{mold}/gaps")["items"]
    either = {"min_um": span + 150, "max_um": span + 180}
    assert [each["range"] for each in listed] == [either] * MAX_GAPS

    # Moving the last face to the first plate would bypass every seat, but a new part changes no gap.
    status, reply = call(designer, "PATCH", f"{mold}/faces/{faces[-1]}", {"part": "plate 0"})
    assert (status, reply["code"]) == (409, "seat_bypassed"), reply
    timed(designer, "PATCH", f"{mold}/faces/{faces[-1]}", {"part": "lid", "name": "top"})
    assert must(designer, "GET", f"{mold}/gaps")["items"] == listed


def folded(designer, _inspector):
    """The chain comes back through the parts it went out by, so each part closes a long loop."""
    mold, faces = new_mold(designer, "folded", MAX_FACES, lambda n: min(n, MAX_FACES - 1 - n))
    for a, b in zip(faces[1:], faces[2:]):
        must(designer, "POST", f"{mold}/dimensions", {**seat(a, b, 10), "takes_shim": False})

    last = seat(faces[0], faces[1], 10)
    status, reply = call(designer, "POST", f"{mold}/dimensions", last)
    assert (status, reply["code"]) == (409, "seat_bypassed"), reply
    timed(designer, "POST", f"{mold}/dimensions", {**last, "takes_shim": False})
    assert timed(designer, "GET", f"{mold}/gaps")["bypassed_seats"] == []


serve(race, race_for_name, largest, folded)

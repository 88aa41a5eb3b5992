#!/usr/bin/env python3
"""Takes back a set that has many repairs, and one set many times, through the built server."""
import time

from support.built_server import TODAY, call, signed_in

COUNT = 1000
MONTH = f"{TODAY:%Y-%m}"
REASON = "誤" * 200
DETAILS = {"ticket": "1", "customer": "佐" * 60, "design": "桜" * 200, "price": 1_000_000, "done_on": str(TODAY)}


def quickly(name, **arguments):
    began = time.monotonic()
    reply = call(name, **arguments)
    taken = time.monotonic() - began
    assert taken < 3, f"{name} took {taken:.1f} s"
    return reply


def accept_all():
    queue = quickly("review/queue")
    for kind in ["set", "repair"]:
        for entry in queue[f"{kind}s"]:
            quickly(f"review/accept_{kind}", seen=entry)


def take_back(entry_id):
    quickly("take_backs/confirm", seen=quickly("take_backs/preview", id=entry_id), reason=REASON)


def check_pay(set_count, line_count):
    statement = quickly("earnings/statement", artist_id=None, chosen=MONTH)
    [row] = quickly("payroll/for_month", chosen=MONTH)["rows"]
    assert len(statement["lines"]) == line_count
    assert all(line.get("reason") == (REASON if line["yen"] < 0 else None) for line in statement["lines"])
    for totals in [statement["totals"], row["totals"]]:
        assert (totals["set_count"], totals["total"]) == (set_count, set_count * 400_000), totals


with signed_in():
    set_id = call("sets/hand_in", details=DETAILS)
    for _ in range(COUNT):
        repair = {"fingers": ["left_ring"], "done_on": str(TODAY), "note": ""}
        repair_id = call("repairs/hand_in", set_id=set_id, details=repair)
    accept_all()
    take_back(repair_id)
    take_back(set_id)
    assert len(quickly("review/queue")["repairs"]) == COUNT - 1
    check_pay(set_count=0, line_count=2)

with signed_in():
    set_id = call("sets/hand_in", details=DETAILS)
    for _ in range(COUNT):
        accept_all()
        take_back(set_id)
        call("sets/correct", id=set_id, change={"was": DETAILS, "now": DETAILS})
    accept_all()
    check_pay(set_count=1, line_count=2 * COUNT + 1)

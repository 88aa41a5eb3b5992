#!/usr/bin/env python3
"""Takes back a set that has many repairs, and one set many times, through the built server."""
from support.built_server import MONTH, Timer, call, signed_in
from support.steps import LARGEST, hand_in, redo, set_details

COUNT = 1000
REASON = "誤" * 200
DETAILS = set_details(1, **LARGEST)


def quickly(name, **arguments):
    with Timer(name, limit=3):
        return call(name, **arguments)


def accept_all():
    queue = quickly("review/queue")
    for kind in ["set", "repair"]:
        for entry in queue[f"{kind}s"]:
            quickly(f"review/accept_{kind}", seen=entry)


def take_back(entry_id):
    quickly("take_backs/confirm", seen=quickly("take_backs/preview", id=entry_id), reason=REASON)


def check_pay(set_count, line_count):
    statement = quickly("earnings/statement", artist_id=None, chosen=MONTH)
    [row] = quickly("payroll/for_month", chosen=MONTH)["rows"]
    assert len(statement["lines"]) == line_count
    assert all(line.get("reason") == (REASON if line["yen"] < 0 else None) for line in statement["lines"])
    for totals in [statement["totals"], row["totals"]]:
        assert (totals["set_count"], totals["total"]) == (set_count, set_count * 400_000), totals


with signed_in():
    set_id = hand_in(1, **LARGEST)
    for _ in range(COUNT):
        repair_id = redo(set_id)
    accept_all()
    take_back(repair_id)
    take_back(set_id)
    assert len(quickly("review/queue")["repairs"]) == COUNT - 1
    check_pay(set_count=0, line_count=2)

with signed_in():
    set_id = hand_in(1, **LARGEST)
    for _ in range(COUNT):
        accept_all()
        take_back(set_id)
        call("sets/correct", id=set_id, change={"was": DETAILS, "now": DETAILS})
    accept_all()
    check_pay(set_count=1, line_count=2 * COUNT + 1)

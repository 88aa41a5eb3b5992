#!/usr/bin/env python3
"""Starts the built server on an earlier release's data, which has a posting of every kind.

Aoi's ¥10,000 set of January 2, 2027 and Mio's repair of two fingers were accepted. The repair was
taken back, corrected to one finger and accepted. The set was then taken back and corrected to
¥12,000, and both were accepted. turns.json has that release's answers, less what depends on today.
"""
import json
import pathlib

from support.built_server import call, download, sign_in, signed_in

SUPPORT = pathlib.Path(__file__).parent / "support"
BEFORE = json.loads((SUPPORT / "turns.json").read_text())


def january_of(name):
    sign_in(name)
    statement = call("earnings/statement", artist_id=None, chosen="2027-01")
    del statement["has_ended"]
    return statement


def pay_after_taking_back(entry_id):
    sign_in("owner")
    call("take_backs/confirm", seen=call("take_backs/preview", id=entry_id), reason="My mistake.")
    return [january_of(name)["totals"]["total"] for name in ["aoi", "mio"]]


with signed_in(SUPPORT / "turns.zip"):
    [repair] = BEFORE["ticket"]["repairs"]
    ticket = call("tickets/one", id=repair["set_id"])
    del ticket["today"]
    assert ticket == BEFORE["ticket"], ticket
    assert download("/downloads/payroll/2027-01") == BEFORE["download"]

    for name, total, line_count in [("aoi", 4_320, 10), ("mio", 480, 7)]:
        statement = january_of(name)
        assert statement == BEFORE[name], statement
        assert (statement["totals"]["total"], len(statement["lines"])) == (total, line_count)

    assert pay_after_taking_back(repair["id"]) == [4_800, 0]
    assert pay_after_taking_back(repair["set_id"]) == [0, 0]

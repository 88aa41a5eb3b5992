#!/usr/bin/env python3
"""Starts the built server on data that was saved while U+2800 still made a number or a name different.

In it, Aoi's ¥10,000 sets 142 and 142 with U+2800 were both accepted for January 5, 2027. Rin then
went by Aoi with U+2800, and Mio by U+202E and ioA.
"""
import pathlib
import urllib.error

from support.built_server import MONTH, call, sign_in, signed_in
from support.steps import hand_in

DATA = pathlib.Path(__file__).parent / "support" / "lookalikes.zip"


def check_aois_january():
    sign_in("aoi")
    statement = call("earnings/statement", artist_id=None, chosen="2027-01")
    assert [line["ticket"] for line in statement["lines"]] == ["142", "142\u2800"], statement
    assert statement["totals"]["total"] == 8_000, statement


with signed_in(DATA):
    check_aois_january()
    for name, lookalike in [("Rin", "Aoi\u2800"), ("Mio", "\u202eioA")]:
        sign_in(name.lower())
        hand_in(f"{name}-1")
        sign_in("owner")
        [entry] = call("review/queue")["sets"]
        call("review/accept_set", seen=entry)

        sign_in(name.lower())
        assert call("earnings/statement", artist_id=None, chosen=MONTH)["totals"]["total"] == 4_000
        assert call("account/rename", name={"was": lookalike, "now": name}) == name

    try:
        hand_in("142\u2800")
        raise AssertionError("ticket 142 was handed in a third time")
    except urllib.error.HTTPError as refusal:
        assert b"has already been handed in" in refusal.read()

    check_aois_january()

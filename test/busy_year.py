#!/usr/bin/env python3
"""Puts a busy year's sets through the built server, at the highest price, and reads them back."""
import collections
import datetime

from support.built_server import TODAY, call, signed_in
from support.steps import LARGEST, hand_in, search_for

SETS_A_PAD = 20

# A set can't be dated more than 90 days back, so five days' pads of tickets are used each day.
DAYS = [TODAY - datetime.timedelta(pad // 5) for pad in reversed(range(365))]


def use_one_pad(pad, day):
    for number in range(SETS_A_PAD):
        hand_in(f"P{pad:03}-{number}", day=day, **LARGEST)
    for entry in call("review/queue")["sets"]:
        call("review/accept_set", seen=entry)


def check_a_year():
    for pad, day in enumerate(DAYS):
        use_one_pad(pad, day)

    for month, pads in collections.Counter(f"{day:%Y-%m}" for day in DAYS).items():
        [row] = call("payroll/for_month", chosen=month)["rows"]
        assert row["totals"]["total"] == pads * SETS_A_PAD * 400_000, row

    page = call("search/tickets", query=search_for("p067-1"))["page"]
    assert (page["total"], page["rows"][0]["number"]) == (11, "P067-1"), page


with signed_in():
    check_a_year()

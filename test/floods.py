#!/usr/bin/env python3
"""Checks that one person's cheap requests can't make the built server's answers slow."""
import datetime
import time
import urllib.error

from support.built_server import TODAY, call, signed_in

COUNT = 4000
MONTH = f"{TODAY:%Y-%m}"
DAY = str(TODAY)
SEARCH = {"search": "", "filter": "", "sort": "", "page": 1, "page_size": 25}


def seconds(name, **arguments):
    began = time.monotonic()
    call(name, **arguments)
    return time.monotonic() - began


def hand_in_set(number):
    details = {"ticket": str(number), "customer": "Yui", "design": "", "price": 10_000, "done_on": DAY}
    return call("sets/hand_in", details=details)


def hand_in_repair(set_id):
    details = {"fingers": ["left_ring"], "done_on": DAY, "note": ""}
    call("repairs/hand_in", set_id=set_id, details=details)


def time_screens(set_id):
    queries = {
        "account/me": {},
        "days/sheet": {"chosen": DAY},
        "earnings/statement": {"artist_id": None, "chosen": MONTH},
        "payroll/for_month": {"chosen": MONTH},
        "review/queue": {},
        "search/tickets": {"query": SEARCH},
        "tickets/one": {"id": set_id},
    }
    return {name: seconds(name, **arguments) for name, arguments in queries.items()}


def check_long_text(text):
    """Gives the text to each query, in each place that takes any."""
    queries = [
        ("earnings/statement", {"artist_id": text, "chosen": MONTH}),
        ("tickets/one", {"id": text}),
        *[("search/tickets", {"query": SEARCH | {part: text}}) for part in ("search", "filter", "sort")],
    ]
    for name, arguments in queries:
        began = time.monotonic()
        try:
            call(name, **arguments)
        except urllib.error.HTTPError as refusal:
            assert refusal.code == (400 if name == "search/tickets" else 404), (name, refusal)
        taken = time.monotonic() - began
        assert taken < 3, f"{name} took {taken:.1f} s on {text[:12]!r}…"


def check_no_slower(flooded, usual):
    # The margin is for a busy machine. Work that grows by the square is a hundred times slower.
    slow = {name: round(taken, 1) for name, taken in flooded.items() if taken > 10 * usual[name] + 2}
    assert not slow, f"these took too many seconds: {slow}"


with signed_in():
    for number in range(COUNT):
        set_id = hand_in_set(number)
        hand_in_repair(set_id)
    spread_out = time_screens(set_id)

    # Each is nearly as long as a request may be.
    for text in ["yui " * 400_000, "y" * 1_600_000, " ".join(map(str, range(200_000))), "\ufdfa" * 250_000]:
        check_long_text(text)

# The same repairs cost no more when they're all on one ticket.
with signed_in():
    set_id = hand_in_set(1)
    for _ in range(COUNT):
        hand_in_repair(set_id)
    on_one_ticket = time_screens(set_id)
    check_no_slower(on_one_ticket, spread_out)
    assert on_one_ticket["review/queue"] < 3, on_one_ticket

    # Nor when a correction shuts them all out.
    [entry] = call("review/queue")["sets"]
    long_ago = entry["details"] | {"done_on": str(TODAY - datetime.timedelta(90))}
    call("sets/correct", id=set_id, change={"was": entry["details"], "now": long_ago})
    check_no_slower(time_screens(set_id), spread_out)
    assert list(call("review/queue")["obstacles"].values()) == ["outside_guarantee"] * COUNT

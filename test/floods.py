#!/usr/bin/env python3
"""Checks that one person's cheap requests can't make the built server's answers slow."""
import datetime
import urllib.error

from support.built_server import MONTH, TODAY, Timer, call, signed_in
from support.steps import hand_in, redo, search_for

COUNT = 4000
SEARCH = search_for("")


def time_screens(set_id):
    queries = {
        "account/me": {},
        "days/sheet": {"chosen": str(TODAY)},
        "earnings/statement": {"artist_id": None, "chosen": MONTH},
        "payroll/for_month": {"chosen": MONTH},
        "review/queue": {},
        "search/tickets": {"query": SEARCH},
        "tickets/one": {"id": set_id},
    }
    seconds = {}
    for name, arguments in queries.items():
        with Timer(name) as timer:
            call(name, **arguments)
        seconds[name] = timer.seconds
    return seconds


def check_long_text(text):
    """Gives the text to each query, in each place that takes any."""
    queries = [
        ("earnings/statement", {"artist_id": text, "chosen": MONTH}),
        ("tickets/one", {"id": text}),
        *[("search/tickets", {"query": SEARCH | {part: text}}) for part in ("search", "filter", "sort")],
    ]
    for name, arguments in queries:
        try:
            with Timer(f"{name} on {text[:12]!r}…", limit=3):
                call(name, **arguments)
        except urllib.error.HTTPError as refusal:
            assert refusal.code == (400 if name == "search/tickets" else 404), (name, refusal)


def check_no_slower(flooded, usual):
    # The margin is for a busy machine. Work that grows by the square is a hundred times slower.
    slow = {name: round(taken, 1) for name, taken in flooded.items() if taken > 10 * usual[name] + 2}
    assert not slow, f"these took too many seconds: {slow}"


with signed_in():
    for number in range(COUNT):
        set_id = hand_in(number)
        redo(set_id)
    spread_out = time_screens(set_id)

    # Each is nearly as long as a request may be.
    for text in ["yui " * 400_000, "y" * 1_600_000, " ".join(map(str, range(200_000))), "\ufdfa" * 250_000]:
        check_long_text(text)

# The same repairs cost no more when they're all on one ticket.
with signed_in():
    set_id = hand_in(1)
    for _ in range(COUNT):
        redo(set_id)
    on_one_ticket = time_screens(set_id)
    check_no_slower(on_one_ticket, spread_out)
    assert on_one_ticket["review/queue"] < 3, on_one_ticket

    # Nor when a correction leaves them all outside the guarantee.
    [entry] = call("review/queue")["sets"]
    long_ago = entry["details"] | {"done_on": str(TODAY - datetime.timedelta(90))}
    call("sets/correct", id=set_id, change={"was": entry["details"], "now": long_ago})
    check_no_slower(time_screens(set_id), spread_out)
    assert list(call("review/queue")["obstacles"].values()) == ["outside_guarantee"] * COUNT
